// Places on the picture, in tenths of a millimetre from its top left corner.
import vectors { Vec2 }

pub type Vec = Vec2<F64>

pub fn vec(x: F64, y: F64) -> Vec { Vec2 { x, y } }

// Turns clockwise on the screen, about the origin.
pub fn turned(vector: Vec, degrees: F64) -> Vec {
  radians = degrees.to_radians()
  vector.rotate(vec(radians.cos(), radians.sin()))
}

// In degrees, clockwise from `a` to `b`.
pub fn angle_between(a: Vec, b: Vec) -> F64 { a.cross(b).atan2(a.dot(b)).to_degrees() }

// The same direction, from -180 up to 180 degrees.
pub fn shortest_turn(degrees: F64) -> F64 { (degrees + 180.0).floor_mod(360.0) - 180.0 }

pub data Bounds { low: Vec, high: Vec }

pub fn Bounds.around(places: [Vec]) -> Bounds {
  require places.size > 0

  var bounds = Bounds { low: places[0], high: places[0] }
  for place in places {
    bounds = Bounds { low: bounds.low.min(place), high: bounds.high.max(place) }
  }

  bounds
}

pub fn Bounds.size(self) -> Vec { @high - @low }

pub fn Bounds.middle(self) -> Vec { (@low + @high) / 2.0 }
