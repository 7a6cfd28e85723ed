import test_tabs { BrowserTab, css }
import ../rules/samples { box, project_of }
import ./steps { on_paper, on_stage, open_with }

with test_tabs

fn open_triangle() -> BrowserTab {
  tab = open_with(project_of([(:red, box(200, 200, 400, 200).changed(:remove_node(0)))]))
  expect tab.is_disabled("Delete")
  tab.click("Box")
  tab
}

test "a shape is renamed, copied, recoloured and deleted" {
  tab = open_triangle()
  tab.type("Shape name", "Fin")
  for button in ["Duplicate", "Green"] { tab.click(button) }
  expect tab.texts(css(".shape-name")) == ["Fin 2", "Fin"]
  expect on_paper(tab, 582, 230) == "#d92b21" and on_paper(tab, 582, 390) == "#0c8a4d"
  tab.click("Delete")
  expect tab.texts(css(".shape-name")) == ["Fin"] and tab.is_disabled("Delete")
}

test "removing a key takes its change away, and the only key can't be removed" {
  tab = open_triangle()
  expect tab.is_disabled("Remove this key")
  for button in ["Frame 3", "Mirror"] { tab.click(button) }
  expect on_stage(tab) == ["M200 200L200 400L600 400Z"]
  tab.click("Remove this key")
  expect on_stage(tab) == ["M600 200L600 400L200 400Z"]
}

test "a shape is hidden from one key to the next" {
  tab = open_triangle()
  for button in ["Frame 2", "Hide", "Frame 4", "Show", "Frame 3"] { tab.click(button) }
  expect on_stage(tab).is_empty()
  expect tab.is_visible("Box, frame 2: hidden") and tab.is_visible("Box, frame 4: key")
}
