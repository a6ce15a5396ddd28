#!/usr/bin/env python3
"""Whenever the graphics restart, the page ends up as a reload would draw it. That covers every
canvas, on the page or not, without naming any."""
import sys
import time
from pathlib import Path

sys.path.insert(0, str(Path(__file__).parent.parent / "test"))
from support.chromium import GPU_FLAGS, open_page, until
from support.player import differences, end_gpu_process, picture, wait_for_glass


def check(disturb, set_up=lambda page: None, flags=GPU_FLAGS):
    """`set_up` does what a reload forgets, and `disturb` ends the GPU process."""
    with open_page(flags) as page:
        wait_for_glass(page)
        set_up(page)
        picture(page)
        disturb(page)
        after_restart = picture(page)

        page.load()
        wait_for_glass(page)
        set_up(page)
        wrong = differences(picture(page), after_restart)
        assert not wrong, f"Wrong after {disturb.__name__}: {', '.join(wrong)}"


def chalk_and_trade(page):
    for key in "htn":
        page.press(key)


def open_sunset(page):
    page.click("See it at sunset")


def restart_while_pouring(page):
    page.click("New glass")
    end_gpu_process(page)


def play_before_the_canvases_are_back(page):
    end_gpu_process(page)
    page.press("e")
    open_sunset(page)
    picture(page)
    for label in ["Back to the bench", "Undo", "Chapel"]:
        page.click(label)


def restart_while_hidden(page):
    page.browser.command("Target.createTarget", {"url": "about:blank"})
    until("the tab is hidden", lambda: page.run("document.hidden"))
    page.browser.command("Browser.crashGpuProcess")
    time.sleep(2)
    page.browser.command("Target.activateTarget", page.target)
    until("the tab shows", lambda: not page.run("document.hidden"))


def restart_until_chromium_gives_up_on_the_gpu(page):
    for _ in range(3):
        end_gpu_process(page)
        picture(page)


check(end_gpu_process, chalk_and_trade, flags=[])
check(restart_while_pouring)
check(play_before_the_canvases_are_back)
check(restart_while_hidden, open_sunset)
check(restart_until_chromium_gives_up_on_the_gpu, open_sunset)
