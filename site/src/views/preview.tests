import test_tabs { BrowserTab, css, open_tab, wait }
import ../rules/grating { Grating }
import ../rules/ink { Ink }
import ../rules/page { Page }
import ../rules/project { Project }
import ../rules/samples { box, project_of, show_only_on }
import ../rules/track { Track }
import ./steps { on_paper, open_paused, open_with }

with test_tabs

const bar = "#000000"
const paper = "#ffffff"
const wing = "#26348c"

// The middles of the four strips in one repeat, where the wing reaches only on the first frame.
fn by_the_wing_tip(tab: BrowserTab) -> List<Text> {
  [682, 687, 692, 697].map(x => on_paper(tab, x, 260))
}

test "the overlay shows one frame's strip, and the playhead slides it to the next" {
  tab = open_paused()
  expect by_the_wing_tip(tab) == [wing, bar, bar, bar]
  tab.type("Playhead", "10")
  expect by_the_wing_tip(tab) == [bar, paper, bar, bar]
  expect tab.texts(css("#slid")) == ["Slid 0.50 mm: frame 2"]
  expect tab.attribute("Frame 2", "aria-pressed") == "true"
}

test "with the overlay off the frames lie side by side, and from afar one fills the repeat" {
  tab = open_paused()
  tab.click("Overlay off")
  expect by_the_wing_tip(tab) == [wing, paper, paper, paper]
  tab.click("From afar")
  expect by_the_wing_tip(tab) == [wing, wing, wing, wing]
  tab.click("Frame 3")
  expect by_the_wing_tip(tab) == [paper, paper, paper, paper]
}

test "between the last frame and the first, both show" {
  tab = open_paused()
  tab.type("Playhead", "36")
  expect tab.texts(css("#slid")) == ["Slid 1.80 mm: frames 4 and 1"]
  expect [676, 679, 681, 684].map(x => on_paper(tab, x, 260)) == [bar, paper, wing, bar]
  expect tab.attribute("Frame 1", "aria-pressed") == "true"
}

test "the loop plays at the chosen speed, and pauses on a whole frame" {
  tab = open_tab("/")
  tab.set_frame_rate(10)
  tab.type("Speed", "2")
  wait(1.1s)
  tab.click("Pause")
  wait(1s)
  expect tab.texts(css("#slid")) == ["Slid 1.00 mm: frame 3"]
}

test "while the loop plays, the playhead names the frame that shows most" {
  tab = open_paused()
  tab.set_frame_rate(10)
  tab.type("Speed", "2")
  tab.click("Play")
  for _ in 0..22 {
    wait(100ms)
    reading = tab.texts(css("#slid"))[0].words().list()
    slid = reading[1].to_float() else panic("no distance")
    expect (slid, reading[4].to_int()) == (slid, (slid / 0.5).round().to_int_clamped() % 4 + 1)
  }
}

// Each frame is all of one ink, in the order that the inks are listed.
fn flashing(grating: Grating) -> Project {
  var project = Project { title: "Flashing", grating, shapes: [] }
  for own in 0..grating.frames {
    id = project.add("Flash", Ink.all[own], Track(project.frame(own), box(0, 0, 3000, 3000)))
    show_only_on(edit project, id, frame: own)
  }

  project
}

test "the strips and the overlay are still in step at the picture's far corner" {
  set_time_limit(2m)
  grating = each(Grating { frames: 2, strip: 2 }, Grating { frames: 8, strip: 15 })
  tab = open_with(flashing(grating))
  last_strips = List.filled_by(grating.frames, i => 1599 - i * grating.strip)
  owners = last_strips.map(x => x / grating.strip % grating.frames)
  for frame in 0..grating.frames {
    tab.click("Frame {frame + 1}")
    expect last_strips.map(x => on_paper(tab, x, 1199))
      == owners.map(owner => if owner == frame { "{Ink.all[owner].color}" } else { "{bar}" })
    expect (on_paper(tab, 0, 5) == bar) == (frame != 0)
  }

  tab.click("Overlay off")
  expect last_strips.map(x => on_paper(tab, x, 1199)) == owners.map(it => "{Ink.all[it].color}")
}

test "the preview takes the page's shape, and shows one frame right to its far corner" {
  set_time_limit(2m)
  page = each(Page { width_mm: 100, height_mm: 150 }, Page { width_mm: 200, height_mm: 80 })
  tab = open_with(Project { ..flashing(Grating { frames: 4, strip: 5 }), page })
  size = tab.bounding_box(css("#printed-page"))
  expect (size.width / size.height).is_near(page.size().x / page.size().y, 0.01)

  tab.click("Frame 4")
  (right, bottom) = (page.width(), page.height())
  expect [3, 8, 18, 23].map(back => on_paper(tab, right - back, bottom - 1, page: page))
    == ["{Ink.green.color}", bar, bar, "{Ink.green.color}"]
}

// How light a stretch of the preview is, from 0 to 1, going by the middles of the screen's pixels.
fn lightness(tab: BrowserTab, left: Int, pixels: Int) -> F64 {
  levels =
    List.filled_by(pixels, i => tab.color_at(css("#printed-page"), F64(left + i) + 0.5, 9.5).r)
  F64(levels.sum(level => Int(level))) / F64(255 * pixels)
}

test "on a small laptop, a blank page under a fine overlay has no dark bands" {
  tab = open_with(Project { ..project_of([]), grating: Grating { frames: 3, strip: 2 } })
  tab.resize(1280, 720)
  for left in 0..60 by 12 { expect lightness(tab, left, 12).is_near(1.0 / 3.0, 0.03) }
}

test "in any window, every part of the preview lets through a slit's share of the light" {
  set_time_limit(3m)
  (width, height) = each((1280, 720), (1440, 1000), (446, 2000), (366, 2000))
  tab = open_with(project_of([]))
  tab.resize(width, height)
  across = tab.bounding_box(css("#printed-page")).width
  for (frames, strip) in [(2, 2), (5, 2), (3, 4)] {
    tab.type("Frames", "{frames}")
    tab.type("Strip width", "{strip}")

    // Each stretch is 6 mm, which is a whole number of each of these repeats.
    pixels = (60.0 * across / 1600.0).round().to_int_clamped()
    for left in [0, pixels, 5 * pixels] {
      expect lightness(tab, left, pixels).is_near(1.0 / F64(frames), 0.03)
    }
  }
}

test "zooming in brings back a pixel for each tenth of a millimetre" {
  tab = open_paused()
  expect tab.attribute(css("#printed-page"), "width") != "1600"
  for _ in 0..2 { tab.click("Zoom in") }
  expect tab.attribute(css("#printed-page"), "width") == "1600"
}

// The least and the most red in the preview, at both sides and across more than a repeat between.
fn range_of_red(tab: BrowserTab) -> (Int, Int) {
  canvas = css("#printed-page")
  size = tab.bounding_box(canvas)
  var levels = List<Int>()
  for x in [0.5, size.width.floor() - 1.5][..] + List.filled_by(14, i => F64(40 + 3 * i) + 0.5) {
    for y in [3.5, size.height / 3.0] { levels.push(tab.color_at(canvas, x, y).r) }
  }

  levels.sort()
  (levels[0], levels[levels.size - 1])
}

test "from afar a blank page is an even white, with any printer and wherever the overlay is" {
  set_time_limit(3m)
  tab = open_with(project_of([]))
  tab.click("From afar")
  for (printer, frames, strip, playhead) in [
    ("Copier", 4, 5, 0),
    ("Office", 4, 5, 0),
    ("Copier", 3, 2, 13),
    ("Copier", 8, 15, 79),
  ] {
    tab.click(printer)
    for (slider, to) in [("Frames", frames), ("Strip width", strip), ("Playhead", playhead)] {
      tab.type(slider, "{to}")
    }

    expect (printer, frames, range_of_red(tab)) == (printer, frames, (255, 255))
  }
}

test "from afar a page that's all one colour has no streaks either" {
  tab = open_with(project_of([(:indigo, box(0, 0, 1600, 1200))]))
  for button in ["Copier", "From afar"] { tab.click(button) }
  for x in 300..320 { expect (x, on_paper(tab, x, 200)) == (x, wing) }
}

test "the preview fills its paper again when a narrow page is made wide" {
  tab = open_paused()
  tab.resize(1280, 800)
  before = tab.bounding_box(css("#printed-page")).width
  for size in ["148 by 210", "200 by 200", "297 by 210"] {
    tab.click(size)
    frame = tab.bounding_box(css(".preview .paper"))
    expect tab.bounding_box(css("#printed-page")).width.is_near(frame.width, 1.0)
  }

  expect tab.bounding_box(css("#printed-page")).width == before
}
