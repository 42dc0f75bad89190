#!/usr/bin/env python3
"""The browser's graphics process ends, which wipes every canvas.

A page test can't do that, since its canvases aren't drawn by that process.
"""
from driven_tab import play

WITH_GPU = ["--enable-gpu", "--use-angle=swiftshader", "--enable-unsafe-swiftshader",
            "--ignore-gpu-blocklist", "--enable-gpu-rasterization",
            "--disable-gpu-process-crash-limit"]


def restart_graphics(tab):
    tab.run("""window.restored = 0
        addEventListener('contextrestored', window.count ??= () => restored++, true)""")
    tab.call("Browser.crashGpuProcess")
    tab.expect("restored == document.querySelectorAll('canvas').length", True)


def look(tab):
    """Draws a frame in which no time passes. Returns the page's words, and a grid of colors."""
    tab.run("boil(1, 0)")
    tab.expect("document.getAnimations().length", 0)
    grid = [{"x": x, "y": y} for x in range(0, 900, 12) for y in range(0, 600, 12)]
    return tab.run("document.body.textContent"), tab.pixels(grid)


def expect_to_come_back(tab, screen):
    words, colors = look(tab)
    restart_graphics(tab)
    words_after, colors_after = look(tab)
    changed = sum(before != after for before, after in zip(colors, colors_after))
    assert changed == 0, f"{changed} of {len(colors)} points have changed {screen}"
    assert words_after == words


def check(tab, address):
    tab.visit(address)
    expect_to_come_back(tab, "on the welcome card")
    tab.begin_meal(address)
    expect_to_come_back(tab, "in play")
    tab.key("Escape", "Down", "Up")
    expect_to_come_back(tab, "in a pause")
    tab.click("dialog .primary")
    tab.expect_hint("Move the ladle over some dumplings")
    tab.expect("document.querySelector('.scoreboard').textContent", "Points0Bonus30Left96Burst0")
    tab.expect("document.querySelector('#panda .slip').textContent", "55526s")

    # The cloth is a dark green, and has less red than any of these.
    rim, broth = (tab.point("#play", across=x / 1280) for x in [33, 60])
    mats = [tab.point(guest, across=0.05, down=0.9) for guest in ["#panda", "#fox", "#frog"]]
    colors = tab.pixels([rim, broth, *mats])
    assert all(red > 60 for red, _, _ in colors), f"the pot and the placemats are {colors}"


play(check, flags=WITH_GPU)
