// The nodes of a new shape, as places on the picture.
import ./geometry { Bounds, Vec, turned, vec }
import ./outline { Node }

// `from` and `to` are opposite corners of the box round it.
pub fn oval(from: Vec, to: Vec) -> List<Node> {
  bounds = Bounds.around([from, to])
  List.filled_by(8, i => Node {
    at: bounds.middle() + turned(vec(0.5, 0.0), 45.0 * F64(i)) * bounds.size(),
  })
}
