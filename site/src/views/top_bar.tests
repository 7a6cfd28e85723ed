import test_tabs { css, role }
import ./steps { on_stage, open_paused }

with test_tabs

test "typing a title is one step to undo, and so is sliding a slider" {
  tab = open_paused()
  tab.type("Title", "Àkàlà")
  for width in ["6", "7"] { tab.type("Strip width", width) }
  tab.click("Undo")
  expect tab.value("Strip width") == "5" and tab.value("Title") == "Àkàlà"
  tab.click("Undo")
  expect tab.value("Title") == "The hornbill flies home" and tab.is_disabled("Undo")
  tab.click("Redo")
  tab.reload()
  expect tab.value("Title") == "Àkàlà"
}

test "Undo can't erase another tab's work" {
  (first, second) = (open_paused(), open_paused())
  first.type("Frames", "5")
  second.type("Frames", "6")
  expect first.value("Frames") == "6" and first.is_disabled("Undo")
}

test "work goes on when the browser has no room to save it" {
  tab = open_paused()
  tab.set_storage_full(true)
  tab.type("Frames", "5")
  expect tab.is_visible("Frame 5")
}

test "a drawing that's saved as a file opens as it was" {
  tab = open_paused()
  before = on_stage(tab)
  for button in ["Save", "New", "Blank page"] { tab.click(button) }
  expect on_stage(tab).is_empty()
  tab.add_file("bird.json", "application/json", tab.downloads()[0].body)
  tab.type("Open", "bird.json")
  expect on_stage(tab) == before
}

test "a file that isn't a drawing is refused" {
  tab = open_paused()
  tab.add_file("book.json", "application/json", `{"title":"A book"}`)
  tab.type("Open", "book.json")
  expect tab.is_visible("book.json isn't a drawing that was saved here.")
  expect tab.is_disabled("Undo")
}

test "work isn't replaced without asking" {
  tab = open_paused()
  for button in ["Sun", "Delete", "New", "Blank page", "Cancel"] { tab.click(button) }
  expect tab.count(css(".shape-row")) == 11
  for button in ["New", "The hornbill", "Replace"] { tab.click(button) }
  expect tab.count(css(".shape-row")) == 12
}

test "the page says so if what it kept has been damaged" {
  tab = open_paused()
  tab.store(:unsent, "project", "[1,")
  expect tab.has_text(role(:alert), "couldn't be read")
}
