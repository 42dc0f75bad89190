#!/usr/bin/env python3
"""Swipes that a browser would take for Back, Forward or Reload.

A page test can't see that, since its tab has no such gestures.
"""
import time
from driven_tab import play

BARE = "Move the ladle over some dumplings"


def begin_between_pages(tab, address):
    """Begins a meal that has a page to go back to, and one to go forward to."""
    elsewhere = address.replace("?pot=7", "icon.svg")
    for page in [elsewhere, address, elsewhere]:
        tab.call("Page.navigate", url=page)
        tab.expect("document.readyState == 'complete' && location.href", page)
        tab.click(":root")  # Back skips a page that was never touched.
    tab.run("history.back()")
    tab.expect("location.href", address)
    tab.begin_meal(address)
    tab.run("window.isSame = true; onbeforeunload = () => { isSame = false }")


def expect_to_stay(tab, swipes):
    for swipe in swipes:
        tab.swipe(*swipe)
        assert tab.run("window.isSame"), f"the page was left by {swipe} or the swipe before it"
    time.sleep(0.5)
    assert tab.run("window.isSame"), "the page was left by the last swipe"


def every_swipe(width, height):
    """Goes across the window each way, along its edges and between them."""
    left, top, right, bottom = 4, 4, width - 16, height - 16
    for share in [0, 0.06, 0.5, 0.9, 1]:
        x, y = left + share * (right - left), top + share * (bottom - top)
        for fingers in [1, 2] if share in [0, 1] else [1]:
            yield (left + 56, y), (right, y), fingers
            yield (right - 56, y), (left, y), fingers
            yield (x, top + share * 100), (x, bottom), fingers


def expect_to_scroll(tab, dialog):
    tab.run(f"document.querySelector('{dialog}').scrollTop = 0")
    tab.swipe((330, 300), (330, 100))
    tab.expect(f"document.querySelector('{dialog}').scrollTop > 50", True)


def check(tab, address):
    tab.resize(667, 375, is_phone=True)
    begin_between_pages(tab, address)
    expect_to_stay(tab, [((x, y), (666, y)) for x, y in [(60, 325), (60, 360), (300, 20)]])
    tab.expect_hint(BARE)
    tab.expect("document.querySelector('.scoreboard').textContent", "Points0Bonus30Left96Burst0")

    def swipe_everywhere(dialog):
        for size in [(390, 800), (667, 375)]:
            tab.resize(*size, is_phone=True)
            expect_to_stay(tab, every_swipe(*size))
            tab.expect("document.querySelector('dialog')?.ariaLabel", dialog)

    swipe_everywhere(None)
    tab.click("[aria-label='Pause']")
    swipe_everywhere("Paused")
    tab.click("dialog .primary")
    tab.click("[aria-label='How to play']")
    swipe_everywhere("How to play")
    expect_to_scroll(tab, ".help")
    tab.key("Escape", "Down", "Up")
    tab.finish_meal()
    swipe_everywhere("The tally")
    expect_to_scroll(tab, ".tally")

    # With no meal to lose, Back is the browser's again. So the swipes above were real ones.
    tab.key("Escape", "Down", "Up")
    tab.expect("!!document.querySelector('.welcome')", True)
    tab.run("boil(2)")
    tab.swipe((60, 360), (666, 360))
    tab.expect("location.pathname", "/icon.svg")


play(check, flags=["--pull-to-refresh=1"])
