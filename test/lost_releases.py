#!/usr/bin/env python3
"""Presses that are let go in another window, so that the page never hears of it.

A page test can't do that, since its tab delivers every release. So this drives the built site
through Chromium's own protocol, and just leaves the release out.
"""
from driven_tab import play

IDLE, SCOOPED = "Press and let go to scoop 3, 6, 6", "Choose a bowl for 3, 6, 6"


def lose_release(tab, address, holder):
    """Dips the ladle over 3, 6, 6 and leaves the window. Returns the middle of the pot."""
    middle = tab.begin_meal(address)
    if holder == "mouse":
        tab.mouse(middle, "Moved", "Pressed")
    else:
        tab.key(" ", "Down")
    tab.expect_hint("Let go to scoop 3, 6, 6")
    tab.run("dispatchEvent(new Event('blur'))")
    tab.expect("!!document.querySelector('dialog[open]')", True)
    return middle


def check(tab, address):
    # The mouse comes back with its button up.
    middle = lose_release(tab, address, "mouse")
    tab.key("Escape", "Down", "Up")
    tab.expect("!document.querySelector('dialog')", True)
    tab.mouse({**middle, "x": middle["x"] + 1}, "Moved")
    tab.expect_hint(IDLE)
    tab.mouse(middle, "Pressed", "Released")
    tab.expect_hint(SCOOPED)

    # The same mouse ends the pause.
    lose_release(tab, address, "mouse")
    tab.click("dialog .primary")
    tab.expect_hint(IDLE)
    tab.key(" ", "Down", "Up")
    tab.expect_hint(SCOOPED)

    # Space is pressed afresh under the lid, and comes up once the lid is off.
    lose_release(tab, address, "space")
    tab.key(" ", "Down")
    tab.key("Escape", "Down", "Up")
    tab.expect_hint(IDLE)
    tab.key(" ", "Up")
    tab.expect_hint(IDLE)
    tab.key(" ", "Down", "Up")
    tab.expect_hint(SCOOPED)

    # Space is pressed afresh once the lid is off.
    lose_release(tab, address, "space")
    tab.click("dialog .primary")
    tab.expect("!document.querySelector('dialog')", True)
    tab.key(" ", "Down", "Up")
    tab.expect_hint(SCOOPED)


play(check)
