import codec
import sha256
import ./geometry { vec }
import ./grating { Grating }
import ./hornbill { hornbill }
import ./page { Bleed, Page }
import ./pdf_reader { read_pdf }
import ./pose { Change }
import ./printout { Rect, expect_overlay, expect_picture }
import ./project { Project }
import ./samples { blinking, box, busy_page, project_of, show_only_on }

fn expect_reads_back(project: Project) {
  pages = read_pdf(
    write([sheets.picture(project), sheets.overlay(project.page, project.grating)]),
    project.page,
  )
  expect pages.size == 2
  expect_picture(pages[0], project)
  expect_overlay(pages[1], project)

  (width, height, past) = (project.page.width(), project.page.height(), 10 * project.bleed_mm)
  trim = Rect { left: 0, top: 0, right: width, bottom: height }
  bleed = Rect { left: -past, top: -past, right: width + past, bottom: height + past }
  expect pages.map(it => [it.trim_box, it.bleed_box].filter_map(found => found))
    == [if past > 0 { [trim, bleed] } else { [] }, []]
}

test "both pages print all that they should and nothing else, at every setting" {
  expect_reads_back(
    busy_page(Grating { frames: each(2..=8), strip: each(2..=15) }, bleed_mm: each(0, 5))
  )
}

test "both pages print all that they should and nothing else, at any size and bleed" (
  page: Page,
  bleed_mm: Bleed,
  grating: Grating,
) {
  expect_reads_back(busy_page(grating, page: page, bleed_mm: bleed_mm))
}

test "a blank page prints its guides" { expect_reads_back(Project("")) }

fn both_sheets() -> Text {
  write([sheets.picture(blinking()), sheets.overlay(blinking().page, blinking().grating)])
}

test "each page is A4, with the picture 68.5 mm from its left and 36 mm from its top" {
  expect both_sheets().contains("/MediaBox [0 0 841.88976378 595.27559055]")
  expect both_sheets().lines().count(line => {
    line == "0.28346457 0 0 -0.28346457 194.17322835 493.22834646 cm"
  }) == 2
}

test "a moving shape is cut to its frame's strips, and a still one to the picture" {
  file = both_sheets()
  expect file.contains(
    "q\n0 0 1600 1200 re W n\n0.047 0.541 0.302 rg 0 0 m 90 0 l 90 90 l 0 90 l f"
  )
  expect file.contains("q\n5 0 5 1200 re\n25 0 5 1200 re\n")
  expect file.contains("1585 0 5 1200 re W n\n0.851 0.169 0.129 rg 10 20 m 40 20 l 40 60 l")
}

test "the overlay's bars leave the first frame's strips clear" {
  expect both_sheets().contains("\n5 -60 15 1320 re f\n25 -60 15 1320 re f\n")
}

test "the index leads to every object" {
  file = both_sheets()
  lines = file.lines()
  index = file[(lines[lines.size - 2].to_int() else panic("no index"))..].lines()
  expect index[..2] == ["xref", "0 8"]
  for number in 1..8 {
    at = index[2 + number][..10].to_int() else panic("no offset")
    expect file[at..].starts_with("{number} 0 obj\n")
  }
}

test "a shape of any size that a file can hold is still printed as a plain polygon" {
  huge = Change.stretch(vec(0.0, 0.0), vec(each(1e6, 1e306), 1e306))
  expect_reads_back(project_of([(:red, box(0, 0, 300, 300).changed(huge).changed(:turn(30.0)))]))
}

test "the hornbill's PDF is pinned byte for byte" {
  file = write([sheets.picture(hornbill()), sheets.overlay(hornbill().page, hornbill().grating)])
  expect codec.hex(sha256.sha256(file))
    == "a64a47e17a80e017e91efd18517f91d4c470beeaf7c2cf7032323633f8bd99a4"
}

test "the PDF of a busy page, with a bleed that isn't reflected, is pinned byte for byte" {
  project = busy_page(Grating { frames: 5, strip: 7 }, bleed_mm: 3)
  file = write([sheets.picture(project), sheets.overlay(project.page, project.grating)])
  expect codec.hex(sha256.sha256(file))
    == "98bf90da74f67a8e7c4fad5c06fd99a7b7049c339ad8a9f7aa9297a55d85eb9c"
}

test "the last frame's strips carry on into a bleed of 3 mm, which has trim marks and boxes" {
  var project = project_of([(:red, box(-100, -100, 1800, 1400))])
  (project.grating.strip, project.bleed_mm) = (7, 3)
  show_only_on(edit project, id: 1, frame: 3)

  file = write([sheets.picture(project)])
  sheet = read_pdf(file, project.page)[0]
  red = sheet.marks.flat_map(mark => mark.clip else [])
  expect red.filter(it => it.left < 0 or it.right > 1600).map(it => (it.left, it.right))
    == [(-30, -28), (-7, 0), (1617, 1624)]
  expect red.all(it => (it.top, it.bottom) == (-30, 1230))

  marks = sheet.marks.map(mark => Rect.through(mark.corners))
  expect marks.has(Rect { left: -90, top: -1, right: -60, bottom: 1 })
  expect marks.has(Rect { left: -1, top: -90, right: 1, bottom: -60 })
  expect file.contains("/TrimBox [194.17322835 153.07086614 647.71653543 493.22834646]")
  expect file.contains("/BleedBox [185.66929134 144.56692913 656.22047244 501.73228346]")
}
