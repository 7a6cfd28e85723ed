import ./geometry { vec }
import ./hornbill { hornbill }
import ./page { default_page }
import ./pose { Pose }
import ./samples { box, polygon, project_of }

fn sides_of(
  pose: Pose,
  bleed_mm: Bleed,
  page: Page = default_page,
  is_ticked: Bool = false,
) -> List<Side> {
  shortfalls(page, bleed_mm, is_ticked, project_of([(:red, pose)]).figures(0))
    .flat_map(it => it.sides)
}

test "of the hornbill's shapes, just the treetops are short, and none is once it's reflected" {
  figures = hornbill().figures(each(0..4))
  expect shortfalls(default_page, 3, true, figures) == []
  expect shortfalls(default_page, 3, false, figures)
    == [Shortfall { shape: 2, sides: [:left, :right, :bottom] }]
}

test "a box that's 2 mm past the edge is short of a wider bleed, and one that's 1 mm inside never is" {
  bleed_mm: Bleed = each(0..=5)
  expect sides_of(box(-20, 200, 320, 200), bleed_mm) == if bleed_mm > 2 { [:left] } else { [] }
  expect sides_of(box(10, 200, 290, 200), bleed_mm) == []
}

test "each side is judged to a tenth of a millimetre, inside the page, at its edge and at the bleed's" {
  (side, past) = (each(Side.all), each(-10, -9, -1, 0, 29, 30))
  pose = match side {
    :left => box(-past, 200, 100, 100)
    :right => box(900 + past, 200, 100, 100)
    :top => box(200, -past, 100, 100)
    :bottom => box(200, 1400 + past, 100, 100)
  }

  page = Page { width_mm: 100, height_mm: 150 }
  expect sides_of(pose, 3, page: page) == if past is -9 | -1 | 0 | 29 { [side] } else { [] }
  expect sides_of(pose, 3, page: page, is_ticked: true) == if past is -9 | -1 { [side] } else { [] }
}

test "a shape is short though another fills the bleed behind it" {
  project = project_of([(:sky, box(-50, -50, 1700, 1300)), (:red, box(0, 0, 100, 100))])
  expect shortfalls(default_page, 3, false, project.figures(0))
    == [Shortfall { shape: 2, sides: [:left, :top] }]
}

test "ink in the bleed's corner isn't on the page's edge, but is on the bleed's" {
  expect sides_of(box(-10, -20, 100, 20), 3) == []
  expect sides_of(polygon([(-40, -25), (50, -25), (50, 90), (0, 90), (0, -5), (-40, -5)]), 3)
    == [:top]
}

type Nearby = Int where -20 <= it <= 20
type Corners = List<(Nearby, Nearby)> where 3 <= it.size <= 7

// The shape is near one corner of the page. `contains` looks along a row in floats, and is asked
// about a place a hair below each square's middle, since that's how a tie is settled.
test "the sides are those that a look at each square finds" (corners: Corners, is_far: Bool) {
  (dx, dy) = if is_far { (1600, 1200) } else { (0, 0) }
  pose = polygon(corners.map(((x, y)) => (dx + x, dy + y)))
  outline = pose.outline()
  var near = Set<Side>(), on_page = Set<Side>(), on_bleed = Set<Side>()
  for x in dx - 20..dx + 20 {
    for y in dy - 20..dy + 20 {
      if not outline.contains(vec(F64(x) + 0.5, F64(y) + 0.5001)) { continue }
      gaps = [x, 1599 - x, y, 1199 - y]
      for i, side in Side.all {
        if gaps[i] < 10 and gaps.all(gap => gap >= 0) { near.add(side) }
        if gaps[i] == 0 and gaps.all(gap => gap >= 0) { on_page.add(side) }
        if gaps[i] == -10 and gaps.all(gap => gap >= -10) { on_bleed.add(side) }
      }
    }
  }

  expect sides_of(pose, 1) == Side.all.filter(side => near.has(side) and not on_bleed.has(side))
  expect sides_of(pose, 1, is_ticked: true)
    == Side.all.filter(side => near.has(side) and not on_page.has(side))
}

// How far a hand can miss by, in tenths of a millimetre inside the page's side.
type Miss = Int where -60 <= it <= 9

// The harm is bare paper anywhere that the knife could go, beside a background that's unlisted.
test "a background that isn't listed leaves no white line" (
  misses: (Miss, Miss, Miss, Miss),
  bleed_mm: Bleed,
  reflects_edges: Bool,
) {
  (left, right, top, bottom) = misses
  project = project_of([(:sky, box(left, top, 1600 - left - right, 1200 - top - bottom))])
  outline = project.figures(0)[0].outline
  listed =
    shortfalls(default_page, bleed_mm, reflects_edges, project.figures(0)).flat_map(it => it.sides)
  for side in Side.all {
    has_white = List.filled_by(10 * bleed_mm, past => F64(past) + 0.5).any(past => {
      // A reflection prints what's as far inside the trim line.
      out = if reflects_edges { -past } else { past }
      not outline.contains(match side {
        :left => vec(-out, 600.0)
        :right => vec(1600.0 + out, 600.0)
        :top => vec(800.0, -out)
        :bottom => vec(800.0, 1200.0 + out)
      })
    })

    expect listed.has(side) == has_white
  }
}
