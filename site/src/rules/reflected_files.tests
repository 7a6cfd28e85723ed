// What the PDF and the picture's SVG print when the edges are reflected. The answers are worked out
// from the rule in README.md, and use none of the code that lays out the tiles.
import ./geometry { Vec, vec }
import ./grating { Grating }
import ./hornbill { hornbill }
import ./ink { Ink }
import ./narrow
import ./page { Bleed, Page }
import ./pdf
import ./pdf_reader { read_pdf }
import ./pose { Change, Pose }
import ./printout { Mark, Printout }
import ./project { Project }
import ./samples { box, busy_page, polygon, project_of, show_only_on }
import ./sheets
import ./svg
import ./svg_reader { read_svg }
import ./track { Track }

fn ticked_with_bleed_of_3(project: Project) -> Project {
  Project { ..project, bleed_mm: 3, reflects_edges: true }
}

fn unticked(project: Project) -> Project { Project { ..project, reflects_edges: false } }

// The PDF, the picture's SVG and the overlay's.
fn files(project: Project) -> List<Text> {
  both = [sheets.picture(project), sheets.overlay(project.page, project.grating)]
  [pdf.write(both), svg.write(both[0]), svg.write(both[1])]
}

// The picture's sheet, which has to be the same in both files.
fn printed(project: Project) -> Printout {
  written = files(project)
  sheet = read_pdf(written[0], project.page)[0]
  expect Printout { ..sheet, trim_box: none, bleed_box: none } == read_svg(written[1], project.page)
  sheet
}

fn ink_at(sheet: Printout, x: F64, y: F64) -> Ink {
  color = sheet.color_at(vec(x, y))
  Ink.all.first_where(ink => ink.color == color) else panic("{color} isn't an ink")
}

// The stretches of a row or column that have this ink, from 5 mm before the page to 5 mm after it.
fn stretches(size: Int, is_inked: fn(F64) -> Bool) -> List<(Int, Int)> {
  var found = List<(Int, Int)>()
  for at in -50..size + 50 {
    if not is_inked(F64(at) + 0.5) { continue }
    if found.last()?.1 == at { found[found.size - 1].1 += 1 } else { found.push((at, at + 1)) }
  }

  found
}

fn across(sheet: Printout, y: Int, ink: Ink) -> List<(Int, Int)> {
  stretches(1600, x => sheet.color_at(vec(x, F64(y) + 0.5)) == ink.color)
}

fn down(sheet: Printout, x: Int, ink: Ink) -> List<(Int, Int)> {
  stretches(1200, y => sheet.color_at(vec(F64(x) + 0.5, y)) == ink.color)
}

test "a box at the left edge is printed right across the bleed, and no further" {
  project = ticked_with_bleed_of_3(project_of([(:red, box(0, 200, 100, 200))]))
  expect across(printed(project), 300, :red) == [(-30, 100)]
  expect down(printed(project), -30, :red) == [(200, 400)]
  expect across(printed(unticked(project)), 300, :red) == [(0, 100)]
}

test "the bare paper between a box and the edge is reflected too" {
  sheet = printed(ticked_with_bleed_of_3(project_of([(:indigo, box(1500, 500, 90, 200))])))
  expect across(sheet, 600, :indigo) == [(1500, 1590), (1610, 1630)]
  expect across(sheet, 600, :paper) == [(-50, 1500), (1590, 1610), (1630, 1650)]
}

test "past a corner the page is reflected in both edges" {
  sheet = printed(ticked_with_bleed_of_3(project_of([(:green, box(0, 0, 20, 10))])))
  for y in -10..10 { expect across(sheet, y, :green) == [(-20, 20)] }
  for x in -20..20 { expect down(sheet, x, :green) == [(-10, 10)] }
  expect [ink_at(sheet, -25.0, -5.0), ink_at(sheet, -10.0, -15.0)] == [:paper, :paper]
}

test "a triangle whose tip touches the edge widens again beyond it" {
  sheet = printed(ticked_with_bleed_of_3(project_of([
    (:black, polygon([(400, 1000), (800, 1000), (600, 1200)])),
  ])))
  expect [578.0, 582.0, 600.0, 618.0, 622.0].map(x => ink_at(sheet, x, 1220.0))
    == [:paper, :black, :black, :black, :paper]
}

test "what she drew in the bleed is left out, and is still off the picture" {
  project = ticked_with_bleed_of_3(project_of([(:black, box(-30, 800, 20, 200))]))
  expect across(printed(project), 900, :black) == []
  expect narrow.flags(project.page, project.grating, 0, project.figures(0)).map(it => it.cause)
    == [:off_picture]
  expect across(printed(unticked(project)), 900, :black) == [(-30, -10)]
}

fn on_second_frame(pose: Pose) -> Project {
  var project = ticked_with_bleed_of_3(project_of([(:black, pose)]))
  show_only_on(edit project, id: 1, frame: 1)
  project
}

test "above the page, a shape that's on one frame is reflected in that frame's strips" {
  expect across(printed(on_second_frame(box(400, 0, 200, 100))), -20, :black)
    == List.filled_by(10, i => (405 + 20 * i, 410 + 20 * i))
}

// The print's own mirror image would have these at -30, -10 and 1610.
test "beside the page, the frames' strips go on in their order, and aren't reflected" {
  sheet = printed(on_second_frame(box(0, 0, 1600, 100)))
  expect across(sheet, each(-20, 50), :black)
    == List.filled_by(83, i => (-15 + 20 * i, -10 + 20 * i))
}

test "the hornbill's treetops fill the bottom bleed, and its overlay doesn't change" {
  project = ticked_with_bleed_of_3(hornbill())
  sheet = printed(project)
  for y in [1200, 1215, 1229] { expect across(sheet, y, :green) == [(-30, 1630)] }
  for y in [-30, -15, -1] { expect across(sheet, y, :paper) == [(-50, 1650)] }
  expect files(project)[2] == files(unticked(project))[2]
}

test "with no bleed, the tick changes none of the hornbill's three files" {
  expect files(Project { ..hornbill(), reflects_edges: true }) == files(hornbill())
}

fn is_in_bleed(mark: Mark, page: Page) -> Bool {
  clip = mark.clip else return false
  clip.all(
    it => it.right <= 0 or it.left >= page.width() or it.bottom <= 0 or it.top >= page.height()
  )
}

// The guides, trim marks, boxes and captions.
fn without_shapes(sheet: Printout) -> Printout {
  Printout { ..sheet, marks: sheet.marks.filter(mark => mark.clip is none) }
}

fn expect_only_the_bleed_changes(project: Project) {
  (sheet, plain) = (printed(project), printed(unticked(project)))
  trimmed = printed(Project { ..unticked(project), bleed_mm: 0 })
  expect sheet.marks.filter(it => it.clip is not none and not is_in_bleed(it, project.page))
    == trimmed.marks.filter(it => it.clip is not none)
  expect without_shapes(sheet) == without_shapes(plain)
}

// A place's own frame has this ink, as far inside the page as the place is outside it.
fn expect_reflected(sheet: Printout, project: Project, places: [Vec]) {
  (size, past, drawings) = (project.page.size(), F64(10 * project.bleed_mm), project.drawings())
  for place in places {
    inside = size - (size - place.abs()).abs()
    strip = (place.x / F64(project.grating.strip)).floor().to_int_clamped()
    shown = drawings[strip.floor_mod(drawings.size)].last_where(it => it.outline.contains(inside))
    is_printed = -past < place.x < size.x + past and -past < place.y < size.y + past
    ink = if is_printed { shown?.ink else Ink.paper } else { Ink.paper }
    expect (place, sheet.color_at(place)) == (place, "{ink.color}")
  }
}

// They're off the middles of their squares, so that none is right on an outline.
fn places_round(x: Int, y: Int, every_nth: Int) -> List<Vec> {
  List.filled_by(110 * 110 / every_nth, i => {
    vec(F64(x - 55 + i * every_nth % 110) + 0.3719, F64(y - 55 + i * every_nth / 110) + 0.6143)
  })
}

test "at every setting, each strip of the bleed has the reflection of its own frame" {
  set_time_limit(2m)
  grating = Grating { frames: each(2..=8), strip: each(2..=15) }
  var project = busy_page(grating, page: Page { width_mm: 80, height_mm: 81 }, bleed_mm: each(1, 5))
  project.reflects_edges = true
  expect_only_the_bleed_changes(project)
  expect_reflected(printed(project), project, places_round(0, 810, 37) + places_round(800, 0, 37))
}

type Nearby = Int where -70 <= it <= 70
type Corner = (Nearby, Nearby)
type Triangles = List<(Corner, Corner, Corner)> where 1 <= it.size <= 8

test "at any size, shapes that move about a corner are reflected, each behind the next" (
  page: Page,
  bleed_mm: Bleed,
  grating: Grating,
  triangles: Triangles,
  is_right: Bool,
  is_bottom: Bool,
) {
  set_time_limit(2m)
  (x, y) = (if is_right { page.width() } else { 0 }, if is_bottom { page.height() } else { 0 })
  poses = triangles.map(((a, b, c)) => polygon([a, b, c].map(it => (x + it.0, y + it.1))))
  var project = Project { ..Project(""), page, bleed_mm, grating, reflects_edges: true }
  project.add("Still", :yellow, Track(project.frame(0), poses[0]))
  for first, ink in [Ink.red, :paper, :indigo] {
    var track = Track(project.frame(0), poses[first % poses.size])
    for index in 1..grating.frames {
      track.set_key(project.frame(index), poses[(first + index) % poses.size])
    }

    project.add("Moving", ink, track)
  }

  expect_only_the_bleed_changes(project)
  expect_reflected(printed(project), project, places_round(x, y, 13))
}

test "a shape of any size that a file can hold is reflected" {
  huge = Change.stretch(vec(0.0, 0.0), vec(each(1e6, 1e306), 1e306))
  project = ticked_with_bleed_of_3(project_of([(:red, box(-150, -150, 300, 300).changed(huge))]))
  expect across(printed(project), each(-30, 1229), :red) == [(-30, 1630)]
}
