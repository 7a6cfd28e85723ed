import test_tabs { css }
import ./steps { open_paused }

with test_tabs

test "every download is made with the latest settings" {
  tab = open_paused()
  for button in ["Print", "Close"] { tab.click(button) }
  tab.type("Title", " Àkàlà ")
  tab.type("Frames", "5")
  tab.type("Strip width", "8")
  tab.click("Print")
  for what in ["the picture as SVG", "the overlay as SVG", "both as a PDF"] {
    tab.click("Download {what}")
  }

  files = tab.downloads()
  expect files.map(file => file.name) == ["Àkàlà - picture.svg", "Àkàlà - overlay.svg", "Àkàlà.pdf"]
  expect files[0].text().contains(`id="frame-5"><path d="M32 0H40V1200H32ZM72 `)
  expect files[1].text().contains(`<rect x="48" y="-60" width="32" height="1320"/>`)
  expect files[2].text().contains("\n72 0 8 1200 re\n")
    and files[2].text().contains("\n48 -60 32 1320 re f\n")
}

test "a shape that could vanish is mentioned before printing" {
  tab = open_paused()
  tab.click("Print")
  expect tab.texts(css(".caution")) == ["1 shape is narrower than one repeat, and could vanish."]
  for button in ["Close", "Loose feather", "Delete", "Print"] { tab.click(button) }
  expect tab.count(css(".caution")) == 0
}
