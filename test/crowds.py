#!/usr/bin/env python3
"""Thin details don't hold the page up, however they're crowded together."""
import random

from browser import drawing, open_tab, oval, shape, within

PAGE = (297, 210)

# The slowest takes about 2 s on four cores, and this leaves room for a slower machine.
SECONDS = 6


def blades(rng, lean, width, pitch):
    """58 leaning blades of grass. Each sways, so no two frames are alike."""
    def blade(left):
        tip = left + lean * rng.uniform(0.9, 1.1)
        top = rng.uniform(55, 65)
        return shape([(left, 208), (tip, top), (tip + width, top), (left + width, 208)])

    return [[blade(3 + pitch * i), blade(3 + pitch * i)] for i in range(58)]


def comb(rng):
    """One shape with 58 teeth."""
    teeth = [(x + dx, y) for x in range(3, 293, 5) for dx, y in [(0, 200), (2, rng.uniform(55, 65))]]
    return [[shape(teeth + [(293, 200), (293, 208), (3, 208)])]]


def rain(rng):
    """150 short drops, which overlap here and there."""
    corners = [(rng.uniform(0, 290), rng.uniform(0, 100)) for _ in range(150)]
    return [[oval(x, y, x + rng.uniform(0.5, 3), y + rng.uniform(0.5, 30))] for x, y in corners]


def net(rng):
    """Two rows of strings that cross, and leave hundreds of little gaps."""
    return blades(rng, 100, 1, 5)[:29] + blades(rng, -100, 1, 5)[29:]


CROWDS = {
    "grass": lambda rng: blades(rng, rng.uniform(-20, 20), rng.uniform(1, 3), 5),
    "close bristles": lambda rng: blades(rng, rng.uniform(0, 5), 0.5, 1),
    "slanting hairlines": lambda rng: blades(rng, rng.uniform(200, 400), 0.2, 2),
    "a comb": comb,
    "rain": rain,
    "a net": net,
}

with open_tab() as tab:
    rng = random.Random(1)
    for name, crowd in CROWDS.items():
        tab.open(drawing(crowd(rng), page=PAGE, frames=2))
        within(SECONDS, f"{name}, Frames to 8", lambda: tab.slide("Frames", 8))
        within(SECONDS, f"{name}, Strip width to 1.5 mm", lambda: tab.slide("Strip width", 15))
