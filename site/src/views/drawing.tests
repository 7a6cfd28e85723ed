import test_tabs { BrowserTab, css }
import ../rules/samples { project_of }
import ./steps { hold, on_paper, on_stage, open_with, stroke }

with test_tabs

fn open_with_tool(tool: Str) -> BrowserTab {
  tab = open_with(project_of([]))
  tab.click(tool)
  tab
}

test "a box is checked while it's being drawn, and is then ready to move" {
  tab = open_with_tool("Box tool")
  hold(tab, [(400, 100), (415, 500)])
  expect tab.texts(css(".ring-label")) == ["Too thin: 1.5 mm"]
  tab.pointer_up()
  stroke(tab, [(407, 200), (607, 200)])
  expect on_stage(tab) == ["M600 100L615 100L615 500L600 500Z"]
}

test "an oval and a freehand shape are printed where they were drawn" {
  tab = open_with_tool("Oval tool")
  stroke(tab, [(600, 600), (200, 200)])
  tab.click("Freehand tool")
  stroke(tab, [(900, 200), (1300, 200), (1100, 600)])
  expect tab.texts(css(".shape-name")) == ["Freehand", "Oval"]
  expect [222, 402, 802, 1102].map(x => on_paper(tab, x, 220) != "#ffffff")
    == [false, true, false, true]
}

test "a click or a straight line draws nothing" {
  tab = open_with_tool("Freehand tool")
  stroke(tab, [(300, 300)])
  stroke(tab, [(300, 300), (400, 400), (500, 500)])
  expect on_stage(tab).is_empty() and tab.is_disabled("Undo")
}

test "a polygon closes at its first corner, once it has three" {
  tab = open_with_tool("Polygon tool")
  for place in [(100, 100), (500, 100), (100, 100), (300, 400), (104, 98)] { stroke(tab, [place]) }
  expect on_stage(tab) == ["M100 100L500 100L300 400Z"]
}

test "a polygon that's left open goes when the tool is put down" {
  tab = open_with_tool("Polygon tool")
  for place in [(100, 100), (500, 100)] { stroke(tab, [place]) }
  expect tab.count(css("#stage .handle")) == 2
  tab.click("Undo")
  expect tab.count(css("#stage .handle")) == 1
  tab.click("Oval tool")
  expect tab.count(css("#stage .handle")) == 0 and on_stage(tab).is_empty()
}

test "Undo takes back a polygon's last corner, and not the shape that was drawn before it" {
  tab = open_with_tool("Box tool")
  stroke(tab, [(800, 300), (900, 500)])
  tab.click("Polygon tool")
  for place in [(100, 100), (500, 100), (700, 700)] { stroke(tab, [place]) }
  tab.press("ctrl+z")
  for place in [(300, 400), (100, 100)] { stroke(tab, [place]) }
  expect on_stage(tab) == ["M800 300L900 300L900 500L800 500Z", "M100 100L500 100L300 400Z"]
}
