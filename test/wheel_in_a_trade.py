#!/usr/bin/env python3
"""During a trade, the wheel turns no template and leaves the trade on. A page test's wheel is always
over the bench's middle, where no template can lie."""
from support.chromium import open_page, until
from support.player import differences, expect_to_show, picture


def mouse_on_a1(page, kind, **details):
    box = page.run("document.querySelector('#bench').getBoundingClientRect().toJSON()")
    pixels_per_mm = box["width"] / 1380
    spot = {"x": box["x"] + 790 * pixels_per_mm, "y": box["y"] + 172 * pixels_per_mm}
    page.send("Input.dispatchMouseEvent", {"type": kind, **spot, **details})


def turn_wheel(page):
    mouse_on_a1(page, "mouseWheel", deltaX=0, deltaY=120)


def can_undo(page):
    return not page.run("document.querySelector('[aria-label=Undo]').disabled")


with open_page([]) as page:
    in_rows = picture(page)
    for key in "tnm":
        page.press(key)

    trading = picture(page)
    assert "Press Enter to trade A1 with A2, or Escape to cancel." in trading["words"]
    turn_wheel(page)
    assert not differences(trading, picture(page))

    for kind in ["mousePressed", "mouseReleased"]:
        mouse_on_a1(page, kind, button="left", clickCount=1)

    expect_to_show(page, "the rows, with no trade and no toast", in_rows)
    assert not can_undo(page)

    turn_wheel(page)
    until("the same wheel turns A1 once the trade is off", lambda: can_undo(page))
