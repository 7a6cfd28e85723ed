import ./geometry { vec }
import ./page { default_page }

fn outline_of(places: [(Int, Int)]) -> Outline {
  Outline { points: places.map(((x, y)) => Point { x, y }) }
}

fn inked(places: [(Int, Int)]) -> List<Int> {
  columns = inked_columns(outline_of(places), default_page, Band { left: 0, right: 1600 })
  List.filled_by(1600, x => x).filter(x => columns[x])
}

test inked {
  [(5, 0), (8, 0), (8, 1), (5, 1)]                    => [5, 6, 7]
  [(5, 1199), (5, 1300), (8, 1300), (8, 1199)]        => [5, 6, 7]
  [(5, -900), (8, -900), (8, 9000), (5, 9000)]        => [5, 6, 7]
  [(5, -9), (8, -9), (8, 0), (5, 0)]                  => []
  [(5, 1200), (8, 1200), (8, 1209), (5, 1209)]        => []
  [(0, 0), (900, 300), (300, 100)]                    => []
  [(-100_000, -100_000), (2, -100_000), (2, 100_000)] => [0, 1]
}

test "going round twice leaves ink, and going round and back again doesn't" {
  round: List<(Int, Int)> = [(5, 0), (8, 0), (8, 9), (5, 9)]
  expect inked(round + round) == [5, 6, 7]
  expect inked(round + round.reversed()) == []
}

type Nearby = Int where -12 <= it <= 12

// `contains` looks along a row, in floats. It's asked about a place a hair below each square's
// middle, since that's how a tie is settled here.
test "the ink is where a click would find the shape" (places: List<(Nearby, Nearby)>) {
  outline = outline_of(places.map(((x, y)) => (Int(x), Int(y))))
  for x in 0..13 {
    middles = List.filled_by(13, y => vec(F64(x) + 0.5, F64(y) + 0.5001))
    expect inked_columns(outline, default_page, Band { left: x, right: x + 1 })
      == [middles.any(middle => outline.contains(middle))]
  }
}
