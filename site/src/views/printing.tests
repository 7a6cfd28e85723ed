import test_tabs { BrowserTab, css }
import ../rules/samples { box, project_of, show_only_on }
import ./steps { on_paper, open_with }

with test_tabs

const red = "#d92b21"
const paper = "#ffffff"

// Only the second frame is red, so any red that's seen on the first is a ghost.
fn open_flash() -> BrowserTab {
  var project = project_of([(:red, box(0, 0, 1600, 1200))])
  show_only_on(edit project, id: 1, frame: 1)
  open_with(project)
}

// Across the first frame's strip that begins at `left`.
fn strip(tab: BrowserTab, left: Int, y: Int) -> Text {
  colors = List.filled_by(5, i => on_paper(tab, left + i, y))
  colors.map(it => if it == red { "R" } else if it == paper { "." } else { "?" }).join("")
}

test "spreading ink shows at the edge of a slit" {
  tab = open_flash()
  expect strip(tab, 800, 600) == "....."
  expect tab.texts(css("#sharpness b")) == ["100% sharp."]
  tab.type("Ink spread", "20")
  expect strip(tab, 800, 600) == "...RR"
  expect tab.texts(css("#sharpness b")) == ["20% sharp."]
  tab.type("Strip width", "10")
  expect tab.texts(css("#sharpness b")) == ["60% sharp."]
}

test "an overlay that's 1% too large is a whole strip out, 50 mm from the middle" {
  tab = open_flash()
  tab.type("Overlay size error", "100")
  expect on_paper(tab, 802, 600) == paper and on_paper(tab, 1307, 600) == red
}

test "an overlay that's half a degree crooked is a whole strip out near the top" {
  tab = open_flash()
  tab.type("Crooked overlay", "50")
  tab.reload()
  expect on_paper(tab, 802, 600) == paper and on_paper(tab, 807, 27) == red
}

test "choosing a printer sets all three flaws" {
  tab = open_flash()
  tab.click("Copier")
  expect tab.texts(css(`[aria-label="Print flaws"] .slider b`)) == ["0.10 mm", "0.25°", "-0.50%"]
}

test "from afar the ghosts are in the same places, and not on the other side" {
  tab = open_flash()
  tab.click("From afar")
  tab.type("Overlay size error", "100")
  expect [302, 802, 1307].map(x => is_red(tab, x, 600)) == [false, false, true]
  tab.click("Perfect")
  tab.type("Crooked overlay", "50")
  expect [27, 600, 1173].map(y => is_red(tab, 807, y)) == [true, false, false]
}

// Red has hardly any green in it, and paper is full of it.
fn is_red(tab: BrowserTab, x: Int, y: Int) -> Bool { on_paper(tab, x, y)[3..5] < "50" }
