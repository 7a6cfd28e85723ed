// Simple shapes for tests, whose measurements are easy to work out by hand.
import ./geometry { vec }
import ./outline { Node }
import ./pose { Pose }

// An upright box that turns about its middle.
pub fn box(left: Int, top: Int, width: Int, height: Int) -> Pose {
  low = vec(F64(left), F64(top))
  high = low + vec(F64(width), F64(height))
  corners = [low, vec(high.x, low.y), high, vec(low.x, high.y)]
  Pose.drawn(corners.map(at => Node { at, is_corner: true }), (low + high) / 2.0)
}
