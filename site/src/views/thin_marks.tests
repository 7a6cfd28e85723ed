import test_tabs { css }
import ../rules/ink { Ink }
import ../rules/samples { box, foot, named, project_of, vine }
import ./steps { listed, on_every_frame, open_with }

with test_tabs

test "a sliver of a wide shape is hatched on the frames where it shows" {
  var project = project_of([(:red, box(90, 100, 300, 8)), (:black, box(100, 0, 300, 200))])
  for index in [2, 3] {
    project.shapes[0].track.change(:set_hidden(true), project.frame(index), :this_frame)
  }

  tab = open_with(project)
  expect tab.attribute(css("#hatching"), "d") == "M90 100H100v4H90ZM90 104H100v4H90Z"
  expect tab.texts(css("#warnings button")) == ["Frame 1: hatched", "Frame 2: hatched"]
  tab.click("Frame 3")
  expect tab.attribute(css("#hatching"), "d") == ""
}

test "a claw of 1 by 3.6 mm is hatched and mentioned before printing, and its foot isn't flagged" {
  tab = open_with(named([("Foot", :black, foot(10, 36))]))
  expect tab.attribute(css("#hatching"), "d")
    == List.filled_by(9, row => "M200 {200 + 4 * row}H210v4H200Z").join("")
  expect listed(tab) == [on_every_frame("Foot", "hatched")]
  expect tab.count(css(".flag")) == 0
  tab.click("Print")
  expect tab.texts(css(".caution")) == ["4 frames have hatched details, which could vanish."]
}

test "paper between a tree and the picture's side isn't hatched, or mentioned before printing" {
  tab = open_with(named([("Tree", :green, box(each(10, 1290), 100, 300, 600))]))
  expect tab.attribute(css("#hatching"), "d") == ""
  expect listed(tab) == []
  tab.click("Print")
  expect tab.is_visible("Two sheets make the page move") and tab.count(css(".caution")) == 0
}

test "a sliver of sky between a tree and the picture's side is hatched" {
  (sky, tree) = (box(0, 0, 1600, 1200), box(10, 100, 300, 600))
  tab = open_with(named([("Sky", :sky, sky), ("Tree", :green, tree)]))
  expect tab.attribute(css("#hatching"), "d")
    == List.filled_by(150, row => "M0 {100 + 4 * row}H10v4H0Z").join("")
  expect listed(tab) == [on_every_frame("Sky", "hatched")]
}

test "the halo goes round each stack of hatched rows as one box" {
  slivers = [box(200, 100, 10, 40), box(300, 120, 6, 100)]
  tab = open_with(project_of(slivers.map(pose => (Ink.black, pose))))
  expect tab.attribute(css(".halo"), "d") == "M200 100H210v40H200ZM300 120H306v100H300Z"
}

test "a vine's ring goes round the vine, and not the branch that's off the picture" {
  tab = open_with(project_of([(:green, vine())]))
  expect ["x", "y", "width", "height"].map(name => tab.attribute(css(".ring"), name) else "")
    == ["483", "-22", "54", "644"]
}
