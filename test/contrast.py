#!/usr/bin/env python3
"""In a high-contrast theme, dark or light, she can still see her work."""
from browser import expect, open_tab

WHITE = [255, 255, 255]


def boxes(tab, selector, margin=0):
    """The left, top, right and bottom of each match, in whole pixels of the window."""
    return tab.run("""(selector, margin) => [...document.querySelectorAll(selector)]
      .map(element => element.getBoundingClientRect())
      .map(it => [it.left - margin, it.top - margin, it.right + margin, it.bottom + margin])
      .map(sides => sides.map(Math.round))""", selector, margin)


def pixels(tab, areas):
    """The colours on the screen in each area, row by row. A large one is sampled."""
    tab.settle()
    return tab.run("""async (png, areas) => {
      const bytes = Uint8Array.from(atob(png), letter => letter.charCodeAt(0));
      const picture = await createImageBitmap(new Blob([bytes]));
      const pen = new OffscreenCanvas(picture.width, picture.height).getContext("2d");
      pen.drawImage(picture, 0, 0);
      const all = pen.getImageData(0, 0, picture.width, picture.height).data;
      return areas.map(([left, top, right, bottom]) => {
        const [found, step] = [[], right - left > 200 ? 7 : 1];
        for (let y = top; y < bottom; y += step) for (let x = left; x < right; x += step) {
          const at = 4 * (y * picture.width + x);
          found.push([...all.slice(at, at + 3)]);
        }
        return found;
      });
    }""", tab.call("Page.captureScreenshot")["data"], areas)


def spot(x, y):
    return [int(x), int(y), int(x) + 1, int(y) + 1]


def middles(tab, selector):
    spots = [spot((l + r) / 2, (t + b) / 2) for l, t, r, b in boxes(tab, selector)]
    return [found[0] for found in pixels(tab, spots)]


def contrast(a, b):
    """The ratio of WCAG, by which a mark needs 3."""
    def light(colour):
        shares = [level / 255 for level in colour]
        linear = [it / 12.92 if it <= 0.04045 else ((it + 0.055) / 1.055) ** 2.4 for it in shares]
        return 0.2126 * linear[0] + 0.7152 * linear[1] + 0.0722 * linear[2] + 0.05

    return max(light(a), light(b)) / min(light(a), light(b))


def plain_pixels(tab, selector, margin=2):
    """For each match, how many pixels it changes enough to be plain to see."""
    areas = boxes(tab, selector, margin)
    hide = "(s, how) => document.querySelectorAll(s).forEach(it => it.style.visibility = how)"
    shown = pixels(tab, areas)
    tab.run(hide, selector, "hidden")
    behind = pixels(tab, areas)
    tab.run(hide, selector, "")
    return [sum(contrast(a, b) >= 3 for a, b in zip(*pair)) for pair in zip(shown, behind)]


def set_theme(tab, scheme, is_forced):
    tab.set_media({"prefers-color-scheme": scheme, "forced-colors": "active" if is_forced else "none"})

    # The buttons fade from one colour to the next.
    tab.settle()
    tab.run("() => document.getAnimations().forEach(it => it.finish())")


def look_at_the_hornbill(tab, scheme):
    set_theme(tab, scheme, False)
    colours = middles(tab, ".ink, .dot")
    set_theme(tab, scheme, True)
    expect(pixels(tab, [spot(**tab.on_screen((20, 50)))]), [[WHITE]], f"{scheme}: the paper")
    expect(middles(tab, ".ink, .dot"), colours, f"{scheme}: the inks and dots")

    # The chosen ink has a ring, which stands clear of it.
    above = [[(l + r) // 2, t, (l + r) // 2 + 1, t + 3] for l, t, r, _ in boxes(tab, ".ink", 5)]
    is_ringed = [any(contrast(it, ring[0]) >= 3 for it in ring) for ring in pixels(tab, above)]
    expect(is_ringed, [i == 5 for i in range(9)], f"{scheme}: orange is marked as chosen")

    # A key is the largest mark, and a hidden frame's is a line.
    [key], [hidden], [between] = (
        plain_pixels(tab, f".shape-row.selected .cell:nth-child({frame}) .mark") for frame in [1, 2, 4]
    )
    expect(key > 2 * between > 0 and key > 2 * hidden > 0, True, f"{scheme}: {key, between, hidden}")
    expect([it > 0 for it in plain_pixels(tab, ".note .mark")], [True, True], f"{scheme}: the legend")
    for sample in pixels(tab, boxes(tab, ".hatch-sample")):
        expect([212, 20, 140] in sample and WHITE in sample, True, f"{scheme}: a sample of hatching")


def find_painted(tab, within):
    """Tags each picture, and each thing that's seen by nothing but its background."""
    tab.run("""within => {
      document.querySelectorAll("[data-painted]").forEach(it => delete it.dataset.painted);
      for (const element of document.querySelectorAll(`${within} *`)) {
        const [style, size] = [getComputedStyle(element), element.getBoundingClientRect()];
        const has_background =
          style.backgroundColor != "rgba(0, 0, 0, 0)" || style.backgroundImage != "none";
        if (element.matches("svg, canvas")) {
          if (size.width > 50) element.dataset.painted = "picture";
        } else if (element.matches(":empty:not(input)") && has_background && size.width > 0) {
          element.dataset.painted = "mark";
        }
      }
    }""", within)


def names(tab, selector):
    return tab.run("""s => [...document.querySelectorAll(s)]
      .map(it => it.ariaLabel ?? it.getAttribute("class") ?? it.localName)""", selector)


def look_at_all_thats_painted(tab, scheme, within):
    """A theme replaces backgrounds, which mustn't change a picture or rub out a mark."""
    picture, mark = "[data-painted=picture]", "[data-painted=mark]"

    def averages():
        return [
            [sum(levels) / len(found) for levels in zip(*found)]
            for found in pixels(tab, boxes(tab, picture))
        ]

    set_theme(tab, scheme, False)
    find_painted(tab, within)
    usual = averages()
    expect(len(usual) >= 2, True, f"There are pictures in {within}.")
    set_theme(tab, scheme, True)

    # Buttons and flags lie over a corner of some, and do take the theme's colours.
    changed = [
        name for name, a, b in zip(names(tab, picture), usual, averages())
        if any(abs(x - y) > 16 for x, y in zip(a, b))
    ]
    unseen = [name for name, count in zip(names(tab, mark), plain_pixels(tab, mark)) if count < 8]
    expect(sorted(set(changed + unseen)), [], f"{scheme}: what's changed or can't be seen")


with open_tab() as tab:
    tab.load()

    # The sun is orange, and then has a key, a hidden frame, a key and an in-between frame.
    tab.stroke((20, 20))
    for label in ["Frame 2", "Hide", "Frame 1"]:
        tab.click(f'[aria-label="{label}"]')

    for scheme in ["dark", "light"]:
        look_at_all_thats_painted(tab, scheme, "body")
        look_at_the_hornbill(tab, scheme)

    tab.click(".actions .primary")
    for scheme in ["dark", "light"]:
        look_at_all_thats_painted(tab, scheme, "dialog")
