import test_tabs { css }
import ../rules/project { Project }
import ../rules/samples { box, named, project_of }
import ../views/steps { hold, listed, on_every_frame, open_with }

with test_tabs

test "a flagged post isn't listed as hatched, though Print counts the frames that it's hatched on" {
  post = named([("Post", :black, box(5, 200, 10, 400))])
  tab = open_with(Project { ..post, bleed_mm: 3, reflects_edges: each(false, true) })
  expect listed(tab) == [
    [
      "Post",
      "Frame 1: 1.0 mm, not printed",
      "Frame 2: 1.0 mm",
      "Frame 3: 1.0 mm",
      "Frame 4: 1.0 mm, not printed",
    ],
  ]
  expect listed(tab, panel: "#short") == [on_every_frame("Post", "left")]
  tab.click("Print")
  expect tab.texts(css(".caution")) == [
    "1 shape is narrower than one repeat, and could vanish.",
    "4 frames have hatched details, which could vanish.",
    "1 shape is short of the bleed, and could leave a white line.",
  ]
}

test "a sun isn't hatched on the one frame where the hill in front of it is hidden" {
  (sun, hill) = (box(90, 100, 300, 100), box(100, 100, 300, 100))
  tab = open_with(named([("Sun", :red, sun), ("Hill", :black, hill)]))
  for button in ["Hill", "Frame 3", "Hide", "Frame 1"] { tab.click(button) }
  expect listed(tab) == [["Sun", "Frame 1: hatched", "Frame 2: hatched", "Frame 4: hatched"]]
  tab.click("Print")
  expect tab.texts(css(".caution")) == ["3 frames have hatched details, which could vanish."]
}

test "hatching that a drag makes is listed before she lets go" {
  tab = open_with(named([
    ("Sun", :red, box(100, 100, 300, 100)),
    ("Hill", :black, box(600, 100, 300, 100)),
  ]))
  hold(tab, [(700, 150), (210, 150)])
  expect listed(tab) == [["Sun", "Frame 1: hatched"]]
  tab.pointer_up()
  expect listed(tab) == [on_every_frame("Sun", "hatched")]
}

test "a narrow shape leaves the list as soon as a drag has brought enough of it in" {
  tab = open_with(project_of([(:black, box(-285, 100, 300, 100))]))
  expect tab.count(css(".flag")) == 4
  hold(tab, [(8, 120), (508, 120)])
  expect listed(tab) == []
}

test "a shape leaves the list as soon as a drag has taken it across the bleed" {
  tab = open_with(Project { ..project_of([(:red, box(-20, 200, 320, 200))]), bleed_mm: 3 })
  expect tab.count(css("#short button")) == 4
  hold(tab, [(200, 300), (150, 300)])
  expect tab.texts(css("#short p"))
    == ["Nothing. Every shape at the page's edge goes on to the bleed's."]
  tab.pointer_up()
  tab.click("Print")
  expect tab.is_visible("Two sheets make the page move") and tab.count(css(".caution")) == 0
}

test "a sliver that a drag gets flagged on every frame isn't listed as hatched on any" {
  (sun, hill) = (box(90, 100, 300, 100), box(100, 50, 400, 100))
  tab = open_with(named([("Sun", :red, sun), ("Hill", :black, hill)]))
  expect listed(tab) == [on_every_frame("Sun", "hatched")]
  hold(tab, [(380, 180), (5, 180)])
  expect tab.count(css(".flag")) == 4 and tab.count(css(".hatched")) == 0
}
