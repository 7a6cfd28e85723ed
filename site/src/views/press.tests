// The view from afar.
import test_tabs { BrowserTab, TestColor, css }
import ../rules/geometry { Vec, vec }
import ../rules/ink { Ink }
import ../rules/page { default_page }
import ../rules/project { Project }
import ../rules/samples { box, project_of }
import ../rules/track { Track }
import ./steps { open_with }

with test_tabs

// How far a level of red, green or blue may be from the right one, out of 255.
const leeway = 8

const usual = Grating { frames: 4, strip: 5 }

// Each ink covers the whole page on its own frame, and is hidden on the others.
fn washed(washes: [(Int, Ink)], page: Page = default_page, grating: Grating = usual) -> Project {
  var project = Project { title: "Washes", grating, page, shapes: [] }
  for (own, ink) in washes {
    var track = Track(project.frame(own), box(0, 0, page.width(), page.height()))
    for index in 0..grating.frames {
      track.change(:set_hidden(index != own), project.frame(index), :this_frame)
    }

    project.add("Wash", ink, track)
  }

  project
}

// It's black on the second frame, and bare on the others.
fn dark(page: Page = default_page, grating: Grating = usual) -> Project {
  washed([(1, :black)], page: page, grating: grating)
}

// The playhead is in tenths of a strip.
fn open_from_afar(project: Project, playhead: Int = 0) -> BrowserTab {
  tab = open_with(project)
  tab.resize(1440, 900)
  tab.click("From afar")
  tab.type("Playhead", "{playhead}")
  tab
}

fn colors_at(tab: BrowserTab, page: Page, places: [Vec]) -> List<TestColor> {
  canvas = css("#printed-page")
  shown = tab.bounding_box(canvas)
  scale = vec(shown.width, shown.height) / page.size()
  places.map(place => tab.color_at(canvas, place.x * scale.x, place.y * scale.y))
}

// They run from corner to corner, at a pace that keeps step with no repeat.
fn places_between(low: Vec, high: Vec) -> List<Vec> {
  List.filled_by(140, i => low + (high - low) * vec(F64(i), F64(i * 37 % 140)) / 139.0)
}

fn all_over(tab: BrowserTab, project: Project) -> List<TestColor> {
  margin = 2.0 * F64(project.grating.repeat())
  colors_at(tab, project.page, places_between(vec(margin, margin), project.page.size() - margin))
}

// The levels that are too far from the right one.
fn strays(levels: [Int], right: Int) -> List<Int> {
  Set.of(levels.filter(level => (level - right).abs() > leeway)).keys().sorted()
}

fn reds(colors: [TestColor]) -> List<Int> { colors.map(color => color.r) }

test "halfway to a black frame is one grey, at any size, on a phone and zoomed in" {
  set_time_limit(2m)
  (width_mm, height_mm) = each((297, 210), (160, 120), (200, 200))
  project = dark(page: Page { width_mm, height_mm })
  tab = open_from_afar(project, playhead: 5)
  expect strays(reds(all_over(tab, project)), 139) == []
  tab.resize(390, 800, pixel_ratio: 3.0)
  expect strays(reds(all_over(tab, project)), 139) == []
  tab.resize(1440, 900)
  for _ in 0..2 {
    tab.click("Zoom in")
    expect strays(reds(all_over(tab, project)), 139) == []
  }
}

test "the grey deepens with the black frame's share of the slit" {
  set_time_limit(2m)
  tab = open_from_afar(dark())
  for (playhead, level) in [(0, 255), (2, 209), (8, 69), (10, 23)] {
    tab.type("Playhead", "{playhead}")
    expect (playhead, strays(reds(all_over(tab, dark())), level)) == (playhead, [])
  }
}

test "ink that spreads into the slits is an even tint" {
  tab = open_from_afar(dark())
  tab.type("Ink spread", "10")
  expect strays(reds(all_over(tab, dark())), 209) == []
}

test "the widest strips and the finest give the same grey" {
  set_time_limit(2m)
  project = each(
    dark(grating: Grating { frames: 4, strip: 15 }),
    dark(page: Page { width_mm: 300, height_mm: 300 }, grating: Grating { frames: 8, strip: 2 }),
  )

  expect strays(reds(all_over(open_from_afar(project, playhead: 5), project)), 139) == []
}

test "an overlay that's too large darkens the page smoothly, right of the middle" {
  tab = open_from_afar(dark())
  tab.type("Overlay size error", "50")
  for (x, level) in [(200.0, 255), (600.0, 255), (1000.0, 208), (1200.0, 162), (1400.0, 116)] {
    column = places_between(vec(x, 40.0), vec(x, 1160.0))
    expect (x, strays(reds(colors_at(tab, default_page, column)), level)) == (x, [])
  }

  row = reds(colors_at(tab, default_page, places_between(vec(800.0, 600.0), vec(1560.0, 600.0))))
  for i in 1..row.size { expect 0 <= row[i - 1] - row[i] <= leeway }
}

test "red and sky blue mix by the plain average of their levels" {
  project = washed([(0, :red), (1, :sky)])
  colors = all_over(open_from_afar(project, playhead: 5), project)
  expect strays(reds(colors), 148) == []
  expect strays(colors.map(color => color.g), 112) == []
  expect strays(colors.map(color => color.b), 132) == []
}

test "a box between two slits can't be seen, and a wide one keeps its place and its black" {
  set_time_limit(2m)
  tab = open_from_afar(project_of([
    (:black, box(406, 200, 13, 400)), (:black, box(800, 400, 400, 400)),
  ]))

  for (low, high, level) in [
    (vec(370.0, 170.0), vec(450.0, 630.0), 255),
    (vec(830.0, 430.0), vec(1170.0, 770.0), 23),
    (vec(40.0, 40.0), vec(770.0, 1160.0), 255),
    (vec(1230.0, 40.0), vec(1560.0, 1160.0), 255),
    (vec(770.0, 40.0), vec(1230.0, 370.0), 255),
    (vec(770.0, 830.0), vec(1230.0, 1160.0), 255),
  ] {
    colors = colors_at(tab, default_page, places_between(low, high))
    expect (low, strays(reds(colors), level)) == (low, [])
  }
}
