// Finds the shapes that are narrow enough to fall between their frame's strips.
import ./grating { Band, Grating, picture_width, prints_one_frame }
import ./outline { Outline }
import ./project { Figure }

// `is_lost` says that it has happened: where the shape stands now, none of it is printed.
pub data Flag { shape: Int, frame: Int, width: Int, is_lost: Bool }

// The columns of the picture that an outline reaches across. What's past either side doesn't count.
pub fn span(outline: Outline) -> Band {
  claim 0 <= result.left <= result.right <= picture_width
  claim every x in 0..picture_width {
    result.has(x)
      == (outline.points.any(point => point.x <= x) and outline.points.any(point => point.x > x))
  }

  var left = picture_width, right = 0
  for done, point in outline.points {
    invariant every x in 0..picture_width {
      (left <= x) == outline.points[..done].any(seen => seen.x <= x)
        and (x < right) == outline.points[..done].any(seen => seen.x > x)
    }

    left = min(left, max(point.x, 0))
    right = max(right, min(point.x, picture_width))
  }

  Band { left: min(left, right), right }
}

pub fn flags(grating: Grating, frame: Int, figures: [Figure]) -> List<Flag> {
  // Every shape that's narrower than a repeat is flagged on this frame, and no other is.
  claim every id: Int {
    result.any(flag => flag.shape == id) == figures.any(
      figure => figure.id == id and span(figure.outline).width() < grating.frames * grating.strip
    )
  }

  claim every flag in result { flag.frame == frame }

  var found = List<Flag>()
  for figure in figures {
    band = span(figure.outline)
    if band.width() < grating.repeat() {
      is_lost = not grating.bands_of(frame).any(strip => strip.meets(band))
      found.push(Flag { shape: figure.id, frame, width: band.width(), is_lost })
    }
  }

  found
}

// No shape falls between its frame's strips without a warning.
pub proof fn none_vanishes_unflagged(grating: Grating, frame: Int, figures: [Figure], index: Int) {
  require 0 <= frame < grating.frames and 0 <= index < figures.size

  spec band = span(figures[index].outline)
  claim flags(grating, frame, figures).any(flag => flag.shape == figures[index].id)
    or any x in band.left..band.right { grating.bands_of(frame).any(strip => strip.has(x)) }

  if band.width() >= grating.repeat() {
    // This is where the frame's next strip begins.
    spec start = band.left + (frame * grating.strip - band.left).floor_mod(grating.repeat())
    prove band.has(start) and start / grating.strip % grating.frames == frame
    prints_one_frame(grating, frame, start)
  }
}
