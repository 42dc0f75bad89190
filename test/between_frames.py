#!/usr/bin/env python3
"""A stir that's followed by something else before the next frame.

A page test can't do that, since its tab draws a frame after every step.
"""
from driven_tab import play

DIPPED, SCOOPED = "Let go to scoop 3, 6, 6", "Choose a bowl for 3, 6, 6"
BARE = "Move the ladle over some dumplings"


def dip_and_stir(tab, address, key="s"):
    tab.begin_meal(address)
    tab.key(" ", "Down")
    tab.expect_hint(DIPPED)
    tab.key(key, "Down", "Up")


def check(tab, address):
    # The three still glow on the canvas, so a release takes them. The rest dive.
    dip_and_stir(tab, address)
    tab.key(" ", "Up")
    tab.expect_hint(SCOOPED)
    tab.click("#fox")
    tab.mouse(tab.point("#play", across=510 / 1280, down=470 / 720), "Moved")
    tab.expect_hint(BARE)

    # One frame later they have gone, and it takes nothing. This S is typed with Caps Lock on.
    dip_and_stir(tab, address, key="S")
    tab.expect_hint(BARE)
    tab.key(" ", "Up")
    tab.expect_hint(BARE)

    # A stir that's made just before a pause isn't lost.
    dip_and_stir(tab, address)
    tab.key("Escape", "Down", "Up")
    tab.expect("!!document.querySelector('dialog[open]')", True)
    tab.run("boil(40)")
    tab.key("Escape", "Down", "Up")
    tab.expect_hint(BARE)


play(check)
