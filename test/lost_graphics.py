#!/usr/bin/env python3
"""The browser's graphics process ends, which wipes every canvas.

A page test can't do that, since its canvases aren't drawn by that process.
"""
from driven_tab import play

WITH_GPU = ["--enable-gpu", "--use-angle=swiftshader", "--enable-unsafe-swiftshader",
            "--ignore-gpu-blocklist", "--enable-gpu-rasterization",
            "--disable-gpu-process-crash-limit"]


def restart_graphics(tab):
    tab.run("""window.restored = 0
        addEventListener('contextrestored', window.count ??= () => restored++, true)""")
    tab.call("Browser.crashGpuProcess")
    tab.expect("restored == document.querySelectorAll('canvas').length", True)


def check(tab, address):
    tab.begin_meal(address)
    tab.key("Escape", "Down", "Up")
    restart_graphics(tab)
    tab.click("dialog .primary")
    tab.expect_hint("Move the ladle over some dumplings")
    tab.expect("document.querySelector('.scoreboard').textContent", "Points0Bonus30Left96Burst0")
    tab.expect("document.querySelector('#panda .slip').textContent", "55526s")

    # The cloth is a dark green, and has less red than any of these.
    rim, broth = (tab.point("#play", across=x / 1280) for x in [33, 60])
    mats = [tab.point(guest, across=0.97) for guest in ["#panda", "#fox", "#frog"]]
    colors = tab.pixels([rim, broth, *mats])
    assert all(red > 60 for red, _, _ in colors), f"the pot and the placemats are {colors}"


play(check, flags=WITH_GPU)
