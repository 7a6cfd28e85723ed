#!/usr/bin/env python3
"""A row of thin shapes doesn't hold the page up."""
from browser import drawing, expect, open_tab, oval, within

PLAYING = {"prefers-reduced-motion": "no-preference"}


def reeds(count, left, top, bottom):
    return [[oval(left + 5 * i, top, left + 5 * i + 3, bottom)] for i in range(count)]


def expect_all_listed(tab, count):
    expect(len(tab.texts("#warnings .flag")), 8 * count, "Each reed is flagged on every frame.")
    expect(tab.texts("#warnings li:last-child b"), ["Gaps"], "The gaps are listed.")
    expect(len(tab.texts("#warnings .hatched")), 8, "The gaps are hatched on every frame.")


def change_58_reeds(tab):
    tab.open(drawing(reeds(58, 3, 60, 208), page=(297, 210)))
    tab.stroke((4.5, 134))
    within(3, "58 reeds, Frames to 8", lambda: tab.slide("Frames", 8))
    expect_all_listed(tab, 58)
    before = tab.on_stage()
    within(3, "58 reeds, an arrow key", lambda: tab.press("ArrowRight"))
    moved = tab.on_stage()
    expect([i for i in range(58) if moved[i] != before[i]], [0], "The key moves the first reed.")
    within(3, "58 reeds, Strip width to 1.0 mm", lambda: tab.slide("Strip width", 10))
    within(3, "58 reeds, reloading", tab.load)
    expect(tab.on_stage(), moved, "The drawing is kept.")
    expect_all_listed(tab, 58)


def drag_one_of_30_reeds(tab):
    tab.open(drawing(reeds(30, 5, 40, 118), frames=8, strip=10))
    tab.hold((76.5, 80))
    for step in range(1, 6):
        before = tab.on_stage()
        place = (76.5 + 2 * step, 80 - 3 * step)
        within(0.5, "30 reeds, a move of the pointer", lambda: tab.mouse("Moved", place))
        expect(tab.on_stage() != before, True, "The reed follows the pointer.")
    within(3, "30 reeds, letting go", lambda: tab.mouse("Released", place))


with open_tab() as tab:
    tab.set_media(PLAYING)
    change_58_reeds(tab)
    drag_one_of_30_reeds(tab)
