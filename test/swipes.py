#!/usr/bin/env python3
"""Swipes that a browser would take for Back.

A page test can't see that, since its tab has no such gesture.
"""
import time
from driven_tab import play

BARE = "Move the ladle over some dumplings"


def stays_after(tab, start, end):
    """Whether it's still the same page, once the browser has had time to act on the swipe."""
    tab.run("window.isSame = true")
    tab.swipe(start, end)
    time.sleep(0.3)
    return tab.run("window.isSame === true")


def come_from_elsewhere(tab, address):
    tab.call("Page.navigate", url=address.replace("?pot=7", "icon.svg"))
    tab.expect("location.pathname", "/icon.svg")
    tab.click("svg")  # Back skips a page that was never touched.
    tab.begin_meal(address)


def check(tab, address):
    tab.resize(667, 375, is_phone=True)
    come_from_elsewhere(tab, address)
    for x, y in [(60, 325), (60, 360), (300, 20)]:
        assert stays_after(tab, (x, y), (666, y)), f"a swipe from {x}, {y} left the page"
        tab.expect_hint(BARE)
        tab.expect("document.querySelector('.scoreboard').textContent", "Points0Bonus30Left96Burst0")

    tab.click("[aria-label='How to play']")
    tab.expect("document.querySelector('.help').scrollTop", 0)
    tab.swipe((330, 300), (330, 100))
    tab.expect("document.querySelector('.help').scrollTop > 100", True)


play(check)
