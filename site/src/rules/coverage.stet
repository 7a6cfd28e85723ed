// Which columns of the picture an outline puts ink in. The picture is a grid of squares a tenth of
// a millimetre wide, and one has ink if its middle is inside the outline. It's all in whole
// numbers, so an outline that doubles back on itself cancels out exactly.
import ./grating { Band }
import ./outline { Outline, Point }
import ./page { Area, Page }

// This is the nonzero rule, by which SVG, PDF and a canvas all fill a path.
pub spec fn has_ink(outline: Outline, x: Int, y: Int) -> Bool {
  range_list(0, outline.points.size).sum(i => winding_after(outline.points, i, x, y)) != 0
}

pub spec fn has_ink_in_column(outline: Outline, page: Page, x: Int) -> Bool {
  any y in 0..page.height() { has_ink(outline, x, y) }
}

data Edge { from: Point, to: Point }

// An edge counts 1 if it passes over the square's middle going right, and -1 going left.
spec fn Edge.winding(self, x: Int, y: Int) -> Int {
  if passes_over(@from, @to, x, y) { return 1 }
  if passes_over(@to, @from, x, y) { -1 } else { 0 }
}

// The last point is joined to the first.
spec fn winding_after(points: [Point], index: Int, x: Int, y: Int) -> Int {
  from = points.get(index) else return 0
  Edge { from, to: points.get(index + 1) else points[0] }.winding(x, y)
}

spec fn passes_over(left: Point, right: Point, x: Int, y: Int) -> Bool {
  left.x <= x < right.x
    and (2 * (x - left.x) + 1) * (right.y - left.y) <= (2 * (y - left.y) + 1) * (right.x - left.x)
}

// Whether each of a band's columns has ink, from left to right.
pub fn inked_columns(outline: Outline, page: Page, band: Band) -> List<Bool> {
  require 0 <= band.left <= band.right <= page.width()
  claim result.size == band.right - band.left
  claim every x in band.left..band.right {
    result[x - band.left] == has_ink_in_column(outline, page, x)
  }

  edges = edges_in(outline.points, band)
  List.filled_by(band.width(), i => encloses_a_row(cuts(edges, band.left + i), 0, page.height()))
}

pub fn inks_any_of(outline: Outline, area: Area) -> Bool {
  require area.top < area.bottom
  claim result == any x in area.left..area.right {
    any y in area.top..area.bottom { has_ink(outline, x, y) }
  }

  prove every x in area.left..area.right {
    every y in area.top..area.bottom {
      if has_ink(outline, x, y) { is_among(outline.points, x, y) }
    }
  } by {
    ink_is_among_points(outline, x, y)
  }

  // This is asked at each move of the pointer, and most shapes are nowhere near.
  points = outline.points
  if points.all(it => it.y <= area.top) or points.all(it => it.y >= area.bottom) { return false }
  left = max(area.left, points.map(it => it.x).min() else return false)
  right = min(area.right, points.map(it => it.x).max() else return false)

  edges = edges_in(points, Band { left, right })
  for x in left..right {
    if encloses_a_row(cuts(edges, x), area.top, area.bottom) { return true }
  }

  false
}

fn edges_in(points: [Point], band: Band) -> List<Edge> {
  claim every x in band.left..band.right {
    every y: Int {
      result.sum(edge => edge.winding(x, y))
        == range_list(0, points.size).sum(i => winding_after(points, i, x, y))
    }
  }

  var found = List<Edge>()
  for done, from in points {
    invariant every x in band.left..band.right {
      every y: Int {
        found.sum(edge => edge.winding(x, y))
          == range_list(0, done).sum(i => winding_after(points, i, x, y))
      }
    }

    to = points.get(done + 1) else points[0]
    if min(from.x, to.x) < band.right and max(from.x, to.x) > band.left {
      found.push(Edge { from, to })
    }
  }

  found
}

// An edge that cuts across a column passes over every square from `row` down.
data Cut { row: Int, winding: Int } where -1 <= winding <= 1

fn cuts(edges: [Edge], x: Int) -> List<Cut> {
  claim every y: Int { winding(result, y) == edges.sum(edge => edge.winding(x, y)) }

  var found = List<Cut>()
  for done, edge in edges {
    invariant every y: Int {
      winding(found, y) == edges[..done].sum(seen => seen.winding(x, y))
    }

    (from, to) = (edge.from, edge.to)
    if from.x <= x < to.x {
      found.push(Cut { row: first_row_under(from, to, x), winding: 1 })
    }

    if to.x <= x < from.x {
      found.push(Cut { row: first_row_under(to, from, x), winding: -1 })
    }
  }

  found
}

fn first_row_under(left: Point, right: Point, x: Int) -> Int {
  require left.x <= x < right.x
  claim every y: Int { (result <= y) == passes_over(left, right, x, y) }

  (run, fall) = (right.x - left.x, right.y - left.y)
  left.y + ((2 * (x - left.x) + 1) * fall - run).ceil_div(2 * run)
}

fn winding(cuts: [Cut], y: Int) -> Int {
  cuts.sum(cut => if cut.row <= y { cut.winding } else { 0 })
}

// Ink can begin only at the top, or just under an edge.
fn encloses_a_row(cuts: [Cut], top: Int, bottom: Int) -> Bool {
  require top < bottom
  claim result == any y in top..bottom { winding(cuts, y) != 0 }

  winding(cuts, top) != 0 or cuts.any(cut => top < cut.row < bottom and winding(cuts, cut.row) != 0)
}

// There's a point on every side of the square.
pub spec fn is_among(points: [Point], x: Int, y: Int) -> Bool {
  points.any(it => it.x <= x)
    and points.any(it => it.x > x)
    and points.any(it => it.y <= y)
    and points.any(it => it.y > y)
}

// So a shape's ink is never wider or taller than its outline.
pub proof fn ink_is_among_points(outline: Outline, x: Int, y: Int) {
  claim if has_ink(outline, x, y) { is_among(outline.points, x, y) }

  spec points = outline.points
  if points.size > 0 and (points.all(it => it.y <= y) or points.all(it => it.y > y)) {
    edges_cancel(points, points.size, x, y)
  }
}

// Above an outline no edge passes over a square. Below it, each one that crosses the column does,
// so the count says only which side of the column the outline has got to.
proof fn edges_cancel(points: [Point], count: Int, x: Int, y: Int) {
  require 0 <= count <= points.size and points.size > 0
  require points.all(it => it.y <= y) or points.all(it => it.y > y)

  spec reached = points.get(count) else points[0]
  claim range_list(0, count).sum(i => winding_after(points, i, x, y))
    == passed(reached, x, y) - passed(points[0], x, y)

  if count > 0 { edges_cancel(points, count - 1, x, y) }
}

spec fn passed(point: Point, x: Int, y: Int) -> Int {
  if point.y <= y and point.x > x { 1 } else { 0 }
}
