#!/usr/bin/env python3
"""A drag whose release never reaches the page is over once no button is down."""
from browser import box, drawing, expect, open_tab

BOX = drawing([[box(40, 40, 100, 90)]])
CORNERS = [(40, 40), (100, 40), (100, 90), (40, 90)]


def pick(tab, tool):
    tab.click(".shape-name")
    tab.click(f'[aria-label="{tool} tool"]')


def points(tab):
    """The shape's points, by their handles."""
    places = tab.run("""() => [...document.querySelectorAll("#stage g:has(> .handle[r='12'])")]
      .map(handle => handle.transform.baseVal[0].matrix).map(it => [it.e, it.f])""")
    return [(round(x) / 10, round(y) / 10) for x, y in places]


def drag_a_new_point_twice(tab, dot, first, second, index):
    def with_point(place):
        return CORNERS[:index] + [place] + CORNERS[index:]

    tab.open(BOX)
    pick(tab, "Reshape")
    tab.hold(dot, first)
    tab.mouse("Moved", (first[0] + 1, first[1] - 1), button="none")
    expect(points(tab), with_point(first), "The new point stays where she last held it.")
    tab.stroke(first, second)
    expect(points(tab), with_point(second), "The next drag moves that point alone.")
    expect("Something went wrong" in tab.texts("body")[0], False, "Nothing panics.")


# A drag with each tool, and with each kind of handle.
DRAGS = [
    ("Move", [(50, 50), (60, 70)]),
    ("Move", [(103, 93), (120, 100)]),
    ("Move", [(70, 31), (110, 50)]),
    ("Reshape", [(70, 65), (60, 60)]),
    ("Reshape", [(100, 40), (120, 30)]),
    ("Reshape", [(40, 65), (30, 65)]),
    ("Reshape", [(70, 40)]),
    ("Oval", [(10, 10), (30, 30)]),
    ("Box", [(10, 10), (30, 30)]),
    ("Freehand", [(10, 10), (30, 10), (30, 30), (10, 30)]),
]


def hover(tab, place):
    tab.mouse("Moved", (place[0] + 5, place[1] + 5), button="none")


def leave_for_frame_2(tab, _):
    tab.mouse("Moved", (80, 150), button="none")
    tab.click('[aria-label="Frame 2"]')


def drag_again(tab, place):
    tab.stroke(place, (place[0] + 8, place[1] + 4))


def drag_with_the_right_button(tab, place):
    for kind, to in [("Pressed", place), ("Moved", (5, 5)), ("Released", (5, 5))]:
        tab.mouse(kind, to, button="right")


def drag_by_finger(tab, place):
    tab.swipe(place, (place[0] + 8, place[1] + 4))


def outcome(tab):
    """What's shown, and all that Undo goes back through. It leaves the box as it was opened."""
    shown = [tab.on_stage(), tab.texts(".shape-row.selected, .hint")]
    saved = tab.run("""async () => {
      const saved = [];
      while (document.querySelector(".title").value == "Sample") {
        saved.push(localStorage[Object.keys(localStorage).find(key => key.endsWith("/project"))]);
        document.querySelector("[aria-label=Undo]").click();
        await new Promise(resolve => setTimeout(resolve));
      }
      document.querySelector("[aria-label=Redo]").click();
      document.querySelector("[aria-label='Frame 1']").click();
      return saved;
    }""")
    return shown, saved


def expect_alike(tab, tool, what, *ways):
    outcomes = []
    for way in ways:
        pick(tab, tool)
        way()
        outcomes.append(outcome(tab))
    expect(*outcomes, f"{tool}: {what}")


def lose_each_release(tab):
    """Whatever she does next, it's just as if the page had heard the release."""
    tab.open(BOX)
    for number, (tool, places) in enumerate(DRAGS):
        last = places[-1]

        # The dot on an edge has the most to go wrong, and the others take turns.
        sequels = [hover, leave_for_frame_2, drag_again, drag_with_the_right_button, drag_by_finger]
        if places[0] != (40, 65):
            sequels = [hover, sequels[1 + number % 4]]
        for sequel in sequels:
            expect_alike(
                tab, tool, f"a release at {last} is lost, and then {sequel.__name__}",
                lambda: (tab.hold(*places), sequel(tab, last)),
                lambda: (tab.stroke(*places), sequel(tab, last)),
            )


def lose_a_fingers_release(tab):
    def swipe_twice(is_lost):
        if is_lost:
            tab.run("""() => addEventListener(
              "pointerup", event => event.stopImmediatePropagation(), { capture: true, once: true })""")
        tab.swipe((40, 65), (30, 65))
        tab.swipe((30, 65), (20, 60))

    expect_alike(
        tab, "Reshape", "a finger's release is lost",
        lambda: swipe_twice(True), lambda: swipe_twice(False),
    )


def rest_a_hand_beside_the_pen(tab):
    def draw(is_resting):
        tab.hold((10, 10), (20, 20), pointer="pen")
        if is_resting:
            tab.swipe((120, 100))
        for kind in ["Moved", "Released"]:
            tab.mouse(kind, (30, 30), pointer="pen")

    expect_alike(tab, "Box", "a hand touches beside the pen", lambda: draw(True), lambda: draw(False))


with open_tab() as tab:
    lose_each_release(tab)
    lose_a_fingers_release(tab)
    rest_a_hand_beside_the_pen(tab)
    drag_a_new_point_twice(tab, (70, 40), (70, 25), (63, 18), index=1)
    drag_a_new_point_twice(tab, (40, 65), (30, 65), (20, 60), index=4)
