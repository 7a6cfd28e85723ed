// The view from afar.
import json
import random
import test_tabs { BrowserTab, TestColor, css }
import ../rules/geometry { Vec, turned, vec }
import ../rules/ink { Ink }
import ../rules/page { Area, default_page }
import ../rules/project { Project }
import ../rules/samples { box, project_of, show_only_on }
import ../rules/track { Track }
import ./steps { open_with }

with test_tabs

// How far a level of red, green or blue may be from the right one, out of 255.
const leeway = 8

const usual = Grating { frames: 4, strip: 5 }

// An upright box that shows on one frame, and is hidden on the others.
data Patch { frame: Int, ink: Ink, area: Area }

fn patched(patches: [Patch], page: Page, grating: Grating) -> Project {
  var project = Project { title: "Patches", grating, page, shapes: [] }
  for patch in patches {
    Area { left, top, right, bottom } = patch.area
    track = Track(project.frame(patch.frame), box(left, top, right - left, bottom - top))
    id = project.add("Patch", patch.ink, track)
    show_only_on(edit project, id, frame: patch.frame)
  }

  project
}

// Each ink covers the whole page on its own frame.
fn washed(washes: [(Int, Ink)], page: Page = default_page, grating: Grating = usual) -> Project {
  patches = washes.map(((frame, ink)) => Patch { frame, ink, area: page.trimmed() })
  patched(patches, page, grating)
}

// It's black on the second frame, and bare on the others.
fn dark(page: Page = default_page, grating: Grating = usual) -> Project {
  washed([(1, :black)], page: page, grating: grating)
}

// The playhead is in tenths of a strip.
fn open_from_afar(project: Project, playhead: Int = 0) -> BrowserTab {
  tab = open_with(project)
  tab.resize(1440, 900)
  tab.click("From afar")
  tab.type("Playhead", "{playhead}")
  tab
}

fn colors_at(tab: BrowserTab, page: Page, places: [Vec]) -> List<TestColor> {
  canvas = css("#printed-page")
  shown = tab.bounding_box(canvas)
  scale = vec(shown.width, shown.height) / page.size()
  places.map(place => tab.color_at(canvas, place.x * scale.x, place.y * scale.y))
}

// They run from corner to corner, at a pace that keeps step with no repeat.
fn places_between(low: Vec, high: Vec, count: Int = 140) -> List<Vec> {
  List.filled_by(count, i => low + (high - low) * vec(F64(i), F64(i * 37 % count)) / F64(count - 1))
}

fn all_over(tab: BrowserTab, project: Project) -> List<TestColor> {
  margin = 2.0 * F64(project.grating.repeat())
  colors_at(tab, project.page, places_between(vec(margin, margin), project.page.size() - margin))
}

// The levels that are too far from the right one.
fn strays(levels: [Int], right: Int) -> List<Int> {
  Set.of(levels.filter(level => (level - right).abs() > leeway)).keys().sorted()
}

fn reds(colors: [TestColor]) -> List<Int> { colors.map(color => color.r) }

test "halfway to a black frame is one grey, at any size, on a phone and zoomed in" {
  set_time_limit(2m)
  (width_mm, height_mm) = each((297, 210), (160, 120), (200, 200))
  project = dark(page: Page { width_mm, height_mm })
  tab = open_from_afar(project, playhead: 5)
  expect strays(reds(all_over(tab, project)), 139) == []
  tab.resize(390, 800, pixel_ratio: 3.0)
  expect strays(reds(all_over(tab, project)), 139) == []
  tab.resize(1440, 900)
  for _ in 0..2 {
    tab.click("Zoom in")
    expect strays(reds(all_over(tab, project)), 139) == []
  }
}

test "the grey deepens with the black frame's share of the slit" {
  set_time_limit(2m)
  tab = open_from_afar(dark())
  for (playhead, level) in [(0, 255), (2, 209), (8, 69), (10, 23)] {
    tab.type("Playhead", "{playhead}")
    expect (playhead, strays(reds(all_over(tab, dark())), level)) == (playhead, [])
  }
}

test "ink that spreads into the slits is an even tint" {
  tab = open_from_afar(dark())
  tab.type("Ink spread", "10")
  expect strays(reds(all_over(tab, dark())), 209) == []
}

test "the widest strips and the finest give the same grey" {
  set_time_limit(2m)
  project = each(
    dark(grating: Grating { frames: 4, strip: 15 }),
    dark(page: Page { width_mm: 300, height_mm: 300 }, grating: Grating { frames: 8, strip: 2 }),
  )

  expect strays(reds(all_over(open_from_afar(project, playhead: 5), project)), 139) == []
}

test "an overlay that's too large darkens the page smoothly, right of the middle" {
  tab = open_from_afar(dark())
  tab.type("Overlay size error", "50")
  for (x, level) in [(200.0, 255), (600.0, 255), (1000.0, 208), (1200.0, 162), (1400.0, 116)] {
    column = places_between(vec(x, 40.0), vec(x, 1160.0))
    expect (x, strays(reds(colors_at(tab, default_page, column)), level)) == (x, [])
  }

  row = reds(colors_at(tab, default_page, places_between(vec(800.0, 600.0), vec(1560.0, 600.0))))
  for i in 1..row.size { expect 0 <= row[i - 1] - row[i] <= leeway }
}

test "red and sky blue mix by the plain average of their levels" {
  project = washed([(0, :red), (1, :sky)])
  colors = all_over(open_from_afar(project, playhead: 5), project)
  expect strays(reds(colors), 148) == []
  expect strays(colors.map(color => color.g), 112) == []
  expect strays(colors.map(color => color.b), 132) == []
}

test "a box between two slits can't be seen, and a wide one keeps its place and its black" {
  set_time_limit(2m)
  tab = open_from_afar(project_of([
    (:black, box(406, 200, 13, 400)), (:black, box(800, 400, 400, 400)),
  ]))

  for (low, high, level) in [
    (vec(370.0, 170.0), vec(450.0, 630.0), 255),
    (vec(830.0, 430.0), vec(1170.0, 770.0), 23),
    (vec(40.0, 40.0), vec(770.0, 1160.0), 255),
    (vec(1230.0, 40.0), vec(1560.0, 1160.0), 255),
    (vec(770.0, 40.0), vec(1230.0, 370.0), 255),
    (vec(770.0, 830.0), vec(1230.0, 1160.0), 255),
  ] {
    colors = colors_at(tab, default_page, places_between(low, high))
    expect (low, strays(reds(colors), level)) == (low, [])
  }
}

fn levels_of(color: TestColor) -> List<Int> { [color.r, color.g, color.b] }

fn levels_of_ink(ink: Ink) -> List<Int> {
  [1, 3, 5].map(at => "{ink.color}"[at..at + 2].parse_digits(16) else panic("not a colour"))
}

test "at every setting of the strips, slits that are alike give one colour, and bars hide the rest" {
  set_time_limit(3m)
  frames = each(2..=8)
  tab = open_from_afar(dark())
  inks = [Ink.red, :paper, :black, :sky, :yellow, :indigo, :orange, :green]
  page = Page { width_mm: 71 + 13 * frames, height_mm: 80 }
  washes = List.filled_by(frames, frame => (frame, inks[frame]))
  for strip in 2..=15 {
    project = washed(washes, page: page, grating: Grating { frames, strip })
    tab.store(:unsent, "project", json.encode(project))
    margin = 2.0 * F64(frames * strip)
    places = places_between(vec(margin, margin), page.size() - margin, count: 20)
    (frame, tenths) = (strip % frames, 1 + strip * frames % 9)
    (own, next) = (levels_of_ink(inks[frame]), levels_of_ink(inks[(frame + 1) % frames]))

    tab.type("Playhead", "{10 * frame}")
    expect (strip, Set.of(colors_at(tab, page, places).map(levels_of)).keys()) == (strip, [own])

    tab.type("Playhead", "{10 * frame + tenths}")
    seen = Set.of(colors_at(tab, page, places).map(levels_of)).keys()
    expect (strip, seen) == (strip, [seen[0]])
    for i, level in seen[0] {
      expect (strip, strays([level], ((10 - tenths) * own[i] + tenths * next[i]) / 10))
        == (strip, [])
    }
  }
}

test "ink that spreads by any amount tints the page by its share of the slit" {
  set_time_limit(2m)
  tab = open_from_afar(dark())
  for spread in 1..=30 {
    tab.type("Ink spread", "{spread}")
    places = places_between(vec(40.0, 40.0), vec(1560.0, 1160.0), count: 20)
    levels = reds(colors_at(tab, default_page, places))
    expect (spread, strays(levels, 255 - 232 * spread / 50)) == (spread, [])
  }
}

// A slow, plain model of the paper and the overlay. Its ink spreads by whole tenths of a
// millimetre, since the print has nothing finer.
data Scene { page: Page, grating: Grating, flaws: Flaws, playhead: Int, patches: List<Patch> }

fn Scene.printed(self, x: Int, y: Int) -> List<Int> {
  if not (0 <= x < @page.width() and 0 <= y < @page.height()) { return levels_of_ink(:paper) }
  front = @patches.last_where(patch => {
    patch.frame == x / @grating.strip % @grating.frames
      and patch.area.left <= x < patch.area.right
      and patch.area.top <= y < patch.area.bottom
  })

  levels_of_ink(front?.ink else :paper)
}

fn Scene.once_spread(self, x: Int, y: Int) -> List<Int> {
  var darkest = @printed(x, y)
  for near in x - @flaws.spread / 10..=x + @flaws.spread / 10 {
    for i, level in @printed(near, y) { darkest[i] = min(darkest[i], level) }
  }

  darkest
}

// The average of the colours across the slit that's nearest to a place, each by its share.
fn Scene.from_afar(self, place: Vec) -> List<F64> {
  (strip, repeat) = (F64(@grating.strip), F64(@grating.frames * @grating.strip))
  (degrees, scale) = (F64(@flaws.tilt) / 100.0, 1.0 + F64(@flaws.misfit) / 10_000.0)

  // The overlay is lined up at the middle of the page, and is measured from there.
  middle = @page.size() / 2.0
  on_overlay = turned(place - middle, -degrees) / scale
  first_slit = (F64(@playhead) / 10.0 + 0.5) * strip - middle.x
  slit = first_slit + ((on_overlay.x - first_slit) / repeat).round() * repeat
  [left, right] = [slit - strip / 2.0, slit + strip / 2.0].map(
    edge => middle + turned(vec(edge, on_overlay.y), degrees) * scale
  ) else panic("two edges")

  var mean = [0.0, 0.0, 0.0]
  for x in left.x.floor().to_int_clamped()..right.x.ceil().to_int_clamped() {
    share = (min(F64(x + 1), right.x) - max(F64(x), left.x)) / (right.x - left.x)
    for i, level in @once_spread(x, left.y.floor().to_int_clamped()) {
      mean[i] += share * F64(level)
    }
  }

  mean
}

// Half of its patches are broad, and half are no wider than a few repeats.
fn draw_scene(edit rng: random.Rng) -> Scene {
  page = Page { width_mm: 80 + rng.below(221), height_mm: 80 + rng.below(221) }
  grating = Grating { frames: 2 + rng.below(7), strip: 2 + rng.below(14) }
  flaws = Flaws {
    spread: 10 * rng.below(4) * rng.below(2),
    tilt: rng.below(101) * rng.below(2),
    misfit: (rng.below(201) - 100) * rng.below(2),
  }

  var patches = List<Patch>()
  for i in 0..6 * grating.frames {
    is_broad = i < 3 * grating.frames
    middle = (rng.below(page.width()), rng.below(page.height()))
    across = 1 + rng.below(if is_broad { page.width() } else { grating.repeat() })
    down = 50 + rng.below(page.height())
    area = Area {
      left: middle.0 - across,
      top: middle.1 - down,
      right: middle.0 + across,
      bottom: middle.1 + down,
    }

    patches.push(Patch { frame: i % grating.frames, ink: Ink.all[rng.below(9)], area })
  }

  Scene { page, grating, flaws, playhead: rng.below(10 * grating.frames), patches }
}

test "every place has the average across its slit, whatever the page, strips, flaws and window" {
  set_time_limit(3m)
  var rng = random.new(each(0..24))
  scene = draw_scene(edit rng)
  project = patched(scene.patches, scene.page, scene.grating)
  tab = open_from_afar(project, playhead: scene.playhead)
  tab.type("Ink spread", "{scene.flaws.spread}")
  tab.type("Crooked overlay", "{scene.flaws.tilt}")
  tab.type("Overlay size error", "{scene.flaws.misfit}")
  tab.resize(360 + rng.below(1300), 900, pixel_ratio: [1.0, 1.25, 2.0][rng.below(3)])
  for _ in 0..rng.below(3) { tab.click("Zoom in") }

  pixels = tab.attribute(css("#printed-page"), "width")?.to_int() else panic("it has no width")
  pixel = scene.page.size().x / F64(pixels)
  margin = 2.0 * F64(scene.grating.repeat())
  places = places_between(vec(margin, margin), scene.page.size() - margin)
  for at, color in colors_at(tab, scene.page, places) {
    // A pixel that lies on an edge may have the colour of either side, or one between them.
    reach = vec(pixel + 1.0, 2.0 * pixel + 1.0)
    nearby = [-1.0, -0.5, 0.0, 0.5, 1.0].flat_map(x => {
      [-1.0, 0.0, 1.0].map(y => scene.from_afar(places[at] + reach * vec(x, y)))
    })

    for i, level in levels_of(color) {
      right = nearby.map(levels => levels[i].round().to_int_clamped()).sorted()
      expect right[0] - leeway <= level <= right[right.size - 1] + leeway
    }
  }
}
