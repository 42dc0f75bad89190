#!/usr/bin/env python3
"""The page in the system's light and dark high-contrast themes.

A page test can't do that, since its tab has no such setting.
"""
from collections import Counter
from driven_tab import play

# Each piece of text that's in sight, with the points that it covers.
TEXTS = """(selector => {
  const root = document.querySelector(selector), found = []
  const walker = document.createTreeWalker(root, NodeFilter.SHOW_TEXT)
  for (let node; node = walker.nextNode();) {
    const range = new Range()
    range.selectNodeContents(node)
    const box = range.getClientRects()[0]
    if (!box || !node.data.trim() || node.parentElement.closest(".sr-only")) continue
    if (box.bottom < root.getBoundingClientRect().bottom) found.push([node.data, box.toJSON()])
  }
  return found
})"""


def contrast(*colors):
    """As the Web Content Accessibility Guidelines have it, from 1 to 21."""
    def luminance(color):
        red, green, blue = (
            it / 3294.6 if it <= 10 else ((it / 255 + 0.055) / 1.055) ** 2.4 for it in color)
        return 0.2126 * red + 0.7152 * green + 0.0722 * blue
    darker, lighter = sorted(map(luminance, colors))
    return (lighter + 0.05) / (darker + 0.05)


def legible_words(tab, selector):
    """Returns the words in an element, having checked that each stands out from what's behind it."""
    tab.expect("document.getAnimations().length", 0)
    texts = tab.run(f"{TEXTS}({selector!r})")
    areas = [[{"x": box["x"] + x, "y": box["y"] + y}
              for x in range(1, min(int(box["width"]), 60)) for y in range(1, int(box["height"]))]
             for _, box in texts]
    pixels = iter(tab.pixels([point for area in areas for point in area]))
    for (words, _), area in zip(texts, areas):
        colors = Counter(tuple(next(pixels)) for _ in area)
        [(ground, _)] = colors.most_common(1)
        best = max(contrast(ground, color) for color in colors)
        assert best >= 4.5, f"{words!r} has a contrast of {best:.1f}"
    return [words for words, _ in texts]


def each_theme(tab):
    for scheme in ["light", "dark"]:
        tab.call("Emulation.setEmulatedMedia", features=[
            {"name": "forced-colors", "value": "active"},
            {"name": "prefers-color-scheme", "value": scheme}])
        yield


def check_heats(tab, address, wording):
    """Each is read beneath the pointer and away from it, and has the same mark when it's chosen."""
    for _ in each_theme(tab):
        tab.visit(address)
        spots = [tab.point(heat, across=0.08) for heat in wording]
        chosen, plain, _ = tab.pixels(spots)
        for heat, words in wording.items():
            assert legible_words(tab, heat) == words
            tab.click(heat)
            assert legible_words(tab, heat) == words
            assert tab.pixels(spots) == [chosen if it == heat else plain for it in wording]
        assert contrast(chosen, plain) >= 3, f"the chosen heat is {chosen}, and another is {plain}"


def check_screen(tab, selector, some_words):
    for _ in each_theme(tab):
        assert some_words in legible_words(tab, selector)


def check(tab, address):
    wording = {"#simmer": ["Simmer", "Time to think"], "#boil": ["Boil", "Think fast"],
               "#furious": ["Furious", "Don't blink"]}
    check_heats(tab, address, wording)
    records = {"best_by_heat": {heat[1:]: 2312 for heat in wording}}
    tab.run(f"localStorage.setItem('records', JSON.stringify({records}))")
    check_heats(tab, address, {heat: [*words, "Best 2,312"] for heat, words in wording.items()})

    check_screen(tab, "main", "Start cooking")
    tab.begin_meal(address)
    check_screen(tab, "main", "0 of 6")
    for button, words in [("Pause", "Keep cooking"), ("How to play", "Got it")]:
        tab.click(f"[aria-label='{button}']")
        check_screen(tab, "dialog", words)
        tab.click("dialog .primary")
    tab.finish_meal()
    check_screen(tab, "dialog", "Cook another")


play(check)
