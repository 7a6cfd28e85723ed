// Joins a scene's thin stretches, from row to row, into patches.
import graph { UnionFind }
import ./scene { Scene, Stretch, row_height }

// A patch with this many rows, which is 4 mm, is marked whatever else it joins.
const tall_rows = 10

// Thin stretches that are in one piece, listed from the top down. A tall piece may be split among
// several patches, each of which is tall too.
pub data Patch { stretches: List<Stretch> }

// The tops of its first row and its last.
pub fn Patch.first_top(self) -> Int { @stretches[0].top }

pub fn Patch.last_top(self) -> Int { @stretches[@stretches.size - 1].top }

pub fn Patch.rows(self) -> Int { rows_spanned(@first_top(), @last_top()) }

pub fn Patch.is_tall(self) -> Bool { @rows() >= tall_rows }

fn rows_spanned(first_top: Int, last_top: Int) -> Int { (last_top - first_top) / row_height + 1 }

// Each patch goes by the number of its first stretch. `are_joined` says whether two stretches that
// are near each other, but don't touch, are in one piece all the same.
pub fn patches(scene: Scene, are_joined: fn(Stretch, Stretch) -> Bool) -> Map<Int, Patch> {
  // `row_above` and `own_row` are the numbers that those two rows begin at.
  var joins = Joins {}, row_above = 0
  for row in scene.rows {
    own_row = joins.stretches.size
    joins.stretches += row.filter(stretch => scene.is_thin(stretch))
    for number in own_row..joins.stretches.size {
      (from, to) = scene.near(joins.stretches[number], joins.stretches[row_above..own_row])
      joins.join_up(number, row_above + from, row_above + to, are_joined)
    }

    row_above = own_row
  }

  joins.into_patches()
}

// The thin stretches so far, numbered from the top left, and which of them are in one piece.
data Joins { stretches: List<Stretch> = [], sets: UnionFind = UnionFind() }

// Joins a stretch to any that it's in one piece with, among its neighbours `from..to` above.
fn Joins.join_up(
  edit self,
  number: Int,
  from: Int,
  to: Int,
  are_joined: fn(Stretch, Stretch) -> Bool,
) {
  // Those that touch it cost nothing to find, so they come first, and often make its patch tall.
  var apart = List<Int>()
  for other in from..to {
    if @stretches[other].ink != @stretches[number].ink { continue }
    if @stretches[other].band.touches(@stretches[number].band) {
      _ = @sets.union(other, number)
    } else {
      apart.push(other)
    }
  }

  // Asking about the rest is slow, and changes no mark if both patches are tall already.
  for other in apart {
    if @is_tall_down_to(other) and @is_tall_down_to(number) { continue }
    if are_joined(@stretches[other], @stretches[number]) { _ = @sets.union(other, number) }
  }
}

fn Joins.is_tall_down_to(edit self, number: Int) -> Bool {
  first = @sets.find(number)
  rows_spanned(@stretches[first].top, @stretches[number].top) >= tall_rows
}

fn Joins.into_patches(take self) -> Map<Int, Patch> {
  var found = Map<Int, Patch>()
  for number, stretch in take @stretches {
    found.get_or_insert(@sets.find(number), Patch { stretches: [] }).stretches.push(stretch)
  }

  found
}
