#!/usr/bin/env python3
"""A drag whose release never reaches the page is over once no button is down."""
from browser import box, drawing, expect, open_tab

BOX = drawing([[box(40, 40, 100, 90)]])
CORNERS = [(40, 40), (100, 40), (100, 90), (40, 90)]


def open_box(tab, tool):
    tab.open(BOX)
    tab.click(".shape-name")
    tab.click(f'[aria-label="{tool} tool"]')


def points(tab):
    """The shape's points, by their handles."""
    places = tab.run("""() => [...document.querySelectorAll("#stage g:has(> .handle[r='12'])")]
      .map(handle => handle.transform.baseVal[0].matrix).map(it => [it.e, it.f])""")
    return [(round(x) / 10, round(y) / 10) for x, y in places]


def drag_a_new_point_twice(tab, dot, first, second, index):
    def with_point(place):
        return CORNERS[:index] + [place] + CORNERS[index:]

    open_box(tab, "Reshape")
    tab.hold(dot, first)
    tab.mouse("Moved", (first[0] + 1, first[1] - 1), button="none")
    expect(points(tab), with_point(first), "The new point stays where she last held it.")
    tab.stroke(first, second)
    expect(points(tab), with_point(second), "The next drag moves that point alone.")
    expect("Something went wrong" in tab.texts("body")[0], False, "Nothing panics.")


with open_tab() as tab:
    drag_a_new_point_twice(tab, (70, 40), (70, 25), (63, 18), index=1)
    drag_a_new_point_twice(tab, (40, 65), (30, 65), (20, 60), index=4)
