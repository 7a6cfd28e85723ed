// Cuts a loop's shapes into pieces, each of which is printed in one frame's strips, or in them all.
import ./project { Figure }

// A figure that's printed only in one frame's strips, or whole if it has no frame.
pub data Piece { figure: Figure, frame: Int? }

pub spec fn Piece.is_on(self, frame: Int) -> Bool { @frame is none or @frame == frame }

pub spec fn figures_on(pieces: [Piece], frame: Int) -> [Figure] {
  pieces.filter(piece => piece.is_on(frame)).map(piece => piece.figure)
}

// Takes each frame's layers, and goes through them a shape at a time.
pub fn all_pieces(frames: [List<Figure?>], shapes: Int) -> List<Piece> {
  proved require frames.size > 0 and every layers in frames { layers.size == shapes }
  claim every piece in result { 0 <= (piece.frame else 0) < frames.size }
  claim every frame, layers in frames { figures_on(result, frame) == layers.filter_map(it => it) }

  var pieces = List<Piece>()
  for shape in 0..shapes {
    invariant every frame, layers in frames {
      figures_on(pieces, frame) == layers[..shape].filter_map(it => it)
    }

    pieces += pieces_of(frames.map(layers => layers[shape]))
  }

  pieces
}

// Takes one shape's figure on each frame. A shape that never moves is the same in every strip. It's
// left whole, so it can't show seams.
fn pieces_of(figures: [Figure?]) -> List<Piece> {
  require figures.size > 0
  claim every piece in result { 0 <= (piece.frame else 0) < figures.size }
  claim every frame, drawn in figures {
    figures_on(result, frame) == if drawn is some(figure) { [figure] } else { [] }
  }

  if figures[0] is some(figure) and figures.all(other => other == figure) {
    return [Piece { figure, frame: none }]
  }

  var pieces = List<Piece>()
  for frame, drawn in figures {
    invariant every other, seen in figures {
      figures_on(pieces, other)
        == if other < frame and seen is some(figure) { [figure] } else { [] }
    }

    if drawn is some(figure) { pieces.push(Piece { figure, frame }) }
  }

  pieces
}
