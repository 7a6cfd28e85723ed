import test_tabs
import ./steps { open_paused }

with test_tabs

test "typing a title is one step to undo, and so is sliding a slider" {
  tab = open_paused()
  tab.type("Title", "Àkàlà")
  for width in ["6", "7"] { tab.type("Strip width", width) }
  tab.click("Undo")
  expect tab.value("Strip width") == "5" and tab.value("Title") == "Àkàlà"
  tab.click("Undo")
  expect tab.value("Title") == "The hornbill flies home" and tab.is_disabled("Undo")
  tab.click("Redo")
  tab.reload()
  expect tab.value("Title") == "Àkàlà"
}

test "Undo can't erase another tab's work" {
  (first, second) = (open_paused(), open_paused())
  first.type("Frames", "5")
  second.type("Frames", "6")
  expect first.value("Frames") == "6" and first.is_disabled("Undo")
}

test "work goes on when the browser has no room to save it" {
  tab = open_paused()
  tab.set_storage_full(true)
  tab.type("Frames", "5")
  expect tab.is_visible("Frame 5")
}
