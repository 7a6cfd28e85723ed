import codec
import sha256
import ./grating { Grating }
import ./hornbill { hornbill }
import ./page { Bleed, Page, default_page }
import ./printout { expect_overlay, expect_picture }
import ./project { Project }
import ./samples { blinking, busy_page }
import ./svg_reader { read_svg }

fn expect_reads_back(project: Project) {
  page = project.page
  expect_picture(read_svg(write(sheets.picture(project)), page), project)
  expect_overlay(read_svg(write(sheets.overlay(page, project.grating)), page), project)
}

test "both files print all that they should and nothing else, at every setting" {
  expect_reads_back(
    busy_page(Grating { frames: each(2..=8), strip: each(2..=15) }, bleed_mm: each(0, 5))
  )
}

test "both files print all that they should and nothing else, at any size and bleed" (
  page: Page,
  bleed_mm: Bleed,
  grating: Grating,
) {
  expect_reads_back(busy_page(grating, page: page, bleed_mm: bleed_mm))
}

test "a blank page prints its guides" { expect_reads_back(Project("")) }

test "the picture is at its true size, with a moving shape cut to its frame's strips" {
  file = write(sheets.picture(blinking()))
  expect file.contains(`width="297mm" height="210mm"`) and file.contains(`"-685 -360 2970 2100"`)
  expect file.contains(`<clipPath id="frame-2"><path d="M5 0H10V1200H5ZM25 0H30V1200H25ZM45 `)
  expect file.lines().filter(line => line.contains("fill=")) == [
    `<g clip-path="url(#frame-0)"><path fill="#0c8a4d" d="M0 0L90 0L90 90L0 90Z"/></g>`,
    `<g clip-path="url(#frame-2)"><path fill="#d92b21" d="M10 20L40 20L40 60L10 60Z"/></g>`,
  ]
}

test "the overlay has a bar for each repeat, and says what it was made for" {
  file = write(sheets.overlay(default_page, Grating { frames: 5, strip: 8 }))
  bars = file.lines().filter(line => line.contains(`height="1320"`))
  expect bars.size == 48
  for i, bar in bars {
    expect bar == "<rect x=\"{-152 + 40 * i}\" y=\"-60\" width=\"32\" height=\"1320\"/>"
  }

  expect file.contains("OVERLAY, for clear film: 5 frames, 0.8 mm strips, 4.0 mm repeat.")
}

test "the hornbill's SVG files are pinned byte for byte" {
  both = [sheets.picture(hornbill()), sheets.overlay(hornbill().page, hornbill().grating)]
  expect both.map(sheet => codec.hex(sha256.sha256(write(sheet)))) == [
    "92a7b7d0ea81071e93ab44588ebb846f66c3a85da2a5d0073df0c4689abb4b17",
    "68481d41ac9bbf1c20a09b5f35c73876acd5b3b12baefe0af77eb648dba52cb1",
  ]
}

test "the SVG files of a busy page, with a bleed that isn't reflected, are pinned byte for byte" {
  project = busy_page(Grating { frames: 5, strip: 7 }, bleed_mm: 3)
  both = [sheets.picture(project), sheets.overlay(project.page, project.grating)]
  expect both.map(sheet => codec.hex(sha256.sha256(write(sheet)))) == [
    "4e800739d97747551fc2b0bb1dfe3e0d14fc5181b4aa7689ba5446bda1fffbe1",
    "d7ee570412e0a4103927d682a17373e4cdb6c7b5239e05625b575e446e00e401",
  ]
}
