import test_tabs { css }
import ../rules/samples { box, project_of }
import ./steps { on_paper, open_paused, open_with }

with test_tabs

test "the overlay follows the number of frames and the strip width" {
  tab = open_with(project_of([(:red, box(0, 0, 400, 400))]))
  tab.type("Frames", "3")
  tab.type("Strip width", "12")
  expect tab.texts(css("#spacing"))
    == ["The overlay has 1.2 mm slits between 2.4 mm bars, and repeats every 3.6 mm."]
  expect tab.texts(css("#cross-section text")).join("") == "1231231231231231"
  expect [35, 36, 47, 48, 71, 72].map(x => on_paper(tab, x, 99) == "#d92b21")
    == [false, true, true, false, false, true]
}

test "shortening the loop while on its last frame moves to the new last frame" {
  tab = open_paused()
  tab.click("Frame 4")
  tab.type("Frames", "2")
  expect tab.count(css(".thumbnail")) == 2
  expect tab.texts(css("#slid")) == ["Slid 0.50 mm: frame 2"]
}

test "the enlarged strips have a slit over each of the frame that shows" {
  tab = open_paused()
  tab.click("Frame 3")
  strip = tab.bounding_boxes(css("#cross-section .strip"))[6]
  expect tab.bounding_boxes(css("#cross-section .current"))[1] == strip

  bars = tab.bounding_boxes(css("#cross-section g rect"))
  expect bars.any(bar => (bar.x + bar.width).is_near(strip.x, 1.0))
  expect bars.any(bar => bar.x.is_near(strip.x + strip.width, 1.0))
}
