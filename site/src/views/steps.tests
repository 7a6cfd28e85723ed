// Steps and questions that the page tests share.
import json
import test_tabs { BrowserTab, TestFile, css, open_blank_tab }
import ../rules/page { Page, default_page }
import ../rules/project { Project }
import ../rules/samples { box, project_of }

// The loop doesn't play by itself for someone who has asked for less motion. The printing is
// perfect, so that each pixel has an exact answer.
pub fn open_paused() -> BrowserTab {
  tab = open_blank_tab()
  tab.set_reduced_motion(true)
  tab.visit("/")
  tab.click("Perfect")
  tab
}

pub fn open_with(project: Project) -> BrowserTab {
  tab = open_paused()
  tab.store(:unsent, "project", json.encode(project))
  tab
}

// One red box, whose path on the stage is `at_rest` until it's changed.
pub fn open_box() -> BrowserTab { open_with(project_of([(:red, box(200, 200, 400, 200))])) }

pub const at_rest = "M200 200L600 200L600 400L200 400Z"

// The colour of the preview at a place on the picture, such as "#ffffff". It's looked at on a
// screen that's fine enough to have a pixel for each tenth of a millimetre.
pub fn on_paper(tab: BrowserTab, x: Int, y: Int, page: Page = default_page) -> Text {
  tab.resize(1280, 800, pixel_ratio: if page == default_page { 3.0 } else { 5.0 })
  canvas = css("#printed-page")
  scale = tab.bounding_box(canvas).width / page.size().x
  color = tab.color_at(canvas, (F64(x) + 0.5) * scale, (F64(y) + 0.5) * scale)
  "#{color.r.hex(2)}{color.g.hex(2)}{color.b.hex(2)}"
}

// The path of each shape on the stage, from back to front.
pub fn on_stage(tab: BrowserTab) -> List<Text> {
  List.filled_by(tab.count(css("#stage .figures path")), i => {
    tab.attribute(css("#stage .figures :nth-child({i + 1})"), "d") else panic("a path has no data")
  })
}

// Each row of a list of warnings, as its name and then its buttons.
pub fn listed(tab: BrowserTab, panel: Str = "#warnings") -> List<List<Text>> {
  List.filled_by(tab.count(css("{panel} li")), i => {
    tab.texts(css("{panel} li:nth-child({i + 1}) :is(b, button)"))
  })
}

// The row that `listed` gives for something that has the same warning on every frame.
pub fn on_every_frame(name: Str, warning: Str, frames: Int = 4) -> List<Text> {
  var row: List<Text> = [name]
  for frame in 1..=frames { row.push("Frame {frame}: {warning}") }
  row
}

pub fn point(tab: BrowserTab, x: Int, y: Int) { tab.point_at(css("#stage"), F64(x), F64(y)) }

// Presses at the first place and drags through the others, without letting go.
pub fn hold(tab: BrowserTab, places: [(Int, Int)]) {
  for i, (x, y) in places {
    point(tab, x, y)
    if i == 0 { tab.pointer_down() }
  }
}

pub fn stroke(tab: BrowserTab, places: [(Int, Int)]) {
  hold(tab, places)
  tab.pointer_up()
}

// The two sheets as SVG files, and both as a PDF.
pub data Downloads { picture: TestFile, overlay: TestFile, pdf: TestFile }

// It leaves Print open.
pub fn print_and_download(tab: BrowserTab) -> Downloads {
  tab.click("Print")
  for what in ["the picture as SVG", "the overlay as SVG", "both as a PDF"] {
    tab.click("Download {what}")
  }

  [picture, overlay, pdf] = tab.downloads() else panic("there should be just three downloads")
  Downloads { picture, overlay, pdf }
}
