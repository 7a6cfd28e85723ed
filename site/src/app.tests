import test_tabs { css, open_tab }
import ./rules/page { default_page }
import ./rules/pdf_reader { read_pdf }
import ./views/steps { listed, open_paused }

with test_tabs

test "the page opens on a hornbill whose wing beats while its body stays still" {
  tab = open_tab("/")
  (body, wing) = (css("#stage .figures :nth-child(7)"), css("#stage .figures :nth-child(10)"))
  (body_before, wing_before) = (tab.attribute(body, "d"), tab.attribute(wing, "d"))
  expect tab.count(css(".thumbnail")) == 4

  tab.click("Frame 4")
  expect tab.attribute(body, "d") == body_before
  expect tab.attribute(wing, "d") != wing_before
}

test "README.md's example mends the feather, and downloads the PDF" {
  tab = open_tab("/")
  expect listed(tab)[0] == ["Loose feather", "Frame 1: 1.8 mm", "Frame 3: 1.8 mm"]
  for button in ["Frame 1: 1.8 mm", "All frames"] { tab.click(button) }
  expect tab.count(css(".ring")) == 1
  for key in ["h", "h", "h", "h", "shift+right"] { tab.press(key) }
  expect tab.count(css(".ring")) == 0 and listed(tab).map(row => row[0]) == ["Body", "Far wing"]

  for button in ["Print", "Download both as a PDF"] { tab.click(button) }
  expect tab.texts(css(".caution")) == ["3 frames have hatched details, which could vanish."]
  expect tab.texts(css("#sheet-size")) == ["A4 on its side"]
  expect tab.downloads().map(file => file.name) == ["The hornbill flies home.pdf"]
  sheets = read_pdf(tab.downloads()[0].text(), default_page)
  expect sheets.map(sheet => sheet.words[1].text.cut(',').0) == ["PICTURE", "OVERLAY"]
}

test "the page fits a phone, even with eight frames and a bleed" {
  tab = open_tab("/")
  tab.resize(360, 760)
  tab.type("Frames", "8")
  tab.type("Bleed, mm", "3")
  tab.press("enter")
  expect not tab.overflows_horizontally(css("html"))
  tab.click("Print")
  expect not tab.overflows_horizontally(css("dialog"))
}

test "no run of clicks and keys breaks the page" {
  set_time_limit(3m)
  open_paused().run_random_steps(60)
}
