import test_tabs { css }
import ../rules/project { Project }
import ../rules/samples { box, named }
import ../views/steps { listed, open_with }

with test_tabs

test "a flagged post isn't listed as hatched, though Print counts the frames that it's hatched on" {
  post = named([("Post", :black, box(5, 200, 10, 400))])
  tab = open_with(Project { ..post, bleed_mm: 3, reflects_edges: each(false, true) })
  expect listed(tab) == [
    [
      "Post",
      "Frame 1: 1.0 mm, not printed",
      "Frame 2: 1.0 mm",
      "Frame 3: 1.0 mm",
      "Frame 4: 1.0 mm, not printed",
    ],
  ]
  expect listed(tab, panel: "#short")
    == [["Post", "Frame 1: left", "Frame 2: left", "Frame 3: left", "Frame 4: left"]]
  tab.click("Print")
  expect tab.texts(css(".caution")) == [
    "1 shape is narrower than one repeat, and could vanish.",
    "4 frames have hatched details, which could vanish.",
    "1 shape is short of the bleed, and could leave a white line.",
  ]
}

test "a sun isn't hatched on the one frame where the hill in front of it is hidden" {
  (sun, hill) = (box(90, 100, 300, 100), box(100, 100, 300, 100))
  tab = open_with(named([("Sun", :red, sun), ("Hill", :black, hill)]))
  for button in ["Hill", "Frame 3", "Hide", "Frame 1"] { tab.click(button) }
  expect listed(tab) == [["Sun", "Frame 1: hatched", "Frame 2: hatched", "Frame 4: hatched"]]
  tab.click("Print")
  expect tab.texts(css(".caution")) == ["3 frames have hatched details, which could vanish."]
}
