#!/usr/bin/env python3
"""After the GPU process ends, every picture comes back by itself, and the work is as it was."""
from support.chromium import GPU_FLAGS, open_page
from support.player import end_gpu_process, expect_to_show, picture, wait_for_glass

with open_page(GPU_FLAGS) as page:
    wait_for_glass(page)
    page.click("Chapel")
    chapel = picture(page)
    page.click("See it at sunset")
    sunset = picture(page)
    page.click("Back to the bench")
    page.click("Abbey")
    in_rows = picture(page)
    page.press("e")
    turned = picture(page)
    assert turned["words"] != in_rows["words"]

    end_gpu_process(page)
    expect_to_show(page, "the abbey as it was", turned)
    page.click("Undo")
    expect_to_show(page, "A1 turned back", in_rows)
    assert page.run("document.querySelector('[aria-label=Undo]').disabled")

    page.click("Chapel")
    expect_to_show(page, "the chapel's glass", chapel)
    page.click("See it at sunset")
    expect_to_show(page, "a sunset that's opened afterward", sunset)
    end_gpu_process(page)
    expect_to_show(page, "the sunset that was open", sunset)
