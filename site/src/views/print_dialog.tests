import test_tabs { css }
import ../rules/geometry { vec }
import ../rules/grating { Grating }
import ../rules/page { Page, default_page }
import ../rules/pdf_reader { read_pdf }
import ../rules/printout { Printout, expect_overlay, expect_picture }
import ../rules/project { Project }
import ../rules/samples { box, busy_page, project_of, show_only_on }
import ../rules/svg_reader { read_svg }
import ./steps { open_paused, open_with, print_and_download }

with test_tabs

test "every download is made with the latest settings" {
  tab = open_paused()
  for button in ["Print", "Close"] { tab.click(button) }
  tab.type("Title", " Àkàlà ")
  tab.type("Frames", "5")
  tab.type("Strip width", "8")
  files = print_and_download(tab)
  expect [files.picture.name, files.overlay.name, files.pdf.name]
    == ["Àkàlà - picture.svg", "Àkàlà - overlay.svg", "Àkàlà.pdf"]
  expect files.picture.text().contains(`id="frame-5"><path d="M32 0H40V1200H32ZM72 `)
  expect files.overlay.text().contains(`<rect x="48" y="-60" width="32" height="1320"/>`)
  expect files.pdf.text().contains("\n72 0 8 1200 re\n")
    and files.pdf.text().contains("\n48 -60 32 1320 re f\n")
}

test "the downloads hold the whole drawing, whatever the preview is showing" {
  set_time_limit(2m)
  grating = each(Grating { frames: 2, strip: 2 }, Grating { frames: 8, strip: 15 })
  (page, bleed_mm, paper) = each(
    (default_page, 0, "A4 on its side"),
    (Page { width_mm: 210, height_mm: 297 }, 3, "A3 upright"),
  )
  project = busy_page(grating, page: page, bleed_mm: bleed_mm)
  tab = open_with(project)
  for button in ["Copier", "Frame 2"] { tab.click(button) }
  files = print_and_download(tab)
  printed = read_pdf(files.pdf.text(), page)
  expect tab.texts(css("#sheet-size")) == [paper]
  expect (printed[0].trim_box is none) == (bleed_mm == 0)
  expect printed.map(sheet => Printout { ..sheet, trim_box: none, bleed_box: none })
    == [files.picture, files.overlay].map(file => read_svg(file.text(), page))
  expect_picture(printed[0], project)
  expect_overlay(printed[1], project)
}

test "once the edges are reflected, the downloads and the small picture have the reflection" {
  tab = open_with(Project { ..project_of([(:red, box(0, 200, 100, 200))]), bleed_mm: 3 })
  tab.click("Reflect the edges")
  files = print_and_download(tab)
  for sheet in [
    read_svg(files.picture.text(), default_page),
    read_pdf(files.pdf.text(), default_page)[0],
  ] {
    expect [-30.5, -29.5].map(x => sheet.color_at(vec(x, 300.0))) == ["#ffffff", "#d92b21"]
  }

  small = `[aria-label="The picture"]`
  expect tab.count(css("{small} g")) == 2
  expect tab.attribute(css("{small} #tile1-piece0 path"), "d") == "M-30 0H0V1200H-30Z"
  expect tab.attribute(css("{small} #tile1-piece0 + g path"), "transform") == "matrix(-1 0 0 1 0 0)"
}

test "a shape that could vanish is mentioned before printing" {
  tab = open_paused()
  tab.click("Print")
  expect tab.texts(css(".caution")) == [
    "1 shape is narrower than one repeat, and could vanish.",
    "4 frames have hatched details, which could vanish.",
  ]
  for button in ["Close", "Loose feather", "Delete", "Print"] { tab.click(button) }
  expect tab.texts(css(".caution")) == ["3 frames have hatched details, which could vanish."]
}

test "a wide shape that's covered but for a sliver is mentioned before printing" {
  tab = open_with(project_of([(:red, box(90, 100, 300, 100)), (:black, box(100, 50, 400, 200))]))
  tab.click("Print")
  expect tab.texts(css(".caution")) == ["4 frames have hatched details, which could vanish."]
}

test "Print has a caution just when the editor warns of something, on any frame" {
  (is_narrow, is_sliver) = (each(false, true), each(false, true))
  var project = project_of([
    (:red, box(200, 100, if is_narrow { 10 } else { 100 }, 100)),
    (:green, box(if is_sliver { 90 } else { 50 }, 100, 300, 100)),
    (:black, box(100, 50, 400, 200)),
  ])

  // They show on the last frame alone, which isn't the one that's open.
  for id in 1..=3 { show_only_on(edit project, id, frame: 3) }

  tab = open_with(project)
  warnings = tab.count(css("#warnings li"))
  expect warnings == [is_narrow, is_sliver].count(it => it)
  tab.click("Print")
  expect tab.count(css(".caution")) == warnings
}

test "the hornbill's two headings don't touch when its sheets are laid together" {
  tab = open_paused()
  expect tab.texts(css(".flag")).map(text => text.cut(',').0)
    == ["Frame 1: 1.8 mm", "Frame 3: 1.8 mm"]
  files = print_and_download(tab)
  as_svg = [files.picture, files.overlay].map(file => read_svg(file.text(), default_page))
  for sheets in [read_pdf(files.pdf.text(), default_page), as_svg] {
    (upper, lower) = (sheets[0].words[1], sheets[1].words[1])
    expect upper.text.starts_with("PICTURE") and lower.text.starts_with("OVERLAY")
    expect lower.at.y - upper.at.y >= lower.height + upper.height / 4
  }
}

test "upright sheets don't push the cautions out of sight" {
  page = Page { width_mm: 210, height_mm: 297 }
  tab = open_with(busy_page(Grating { frames: 4, strip: 5 }, page: page, bleed_mm: 3))
  tab.resize(1280, 720)
  tab.click("Print")
  expect tab.bounding_boxes(css(".caution"))[0].y > tab.bounding_box(css("dialog")).y
}
