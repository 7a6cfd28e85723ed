// Finds the shapes whose ink is narrow enough to fall between their frame's strips.
import ./coverage { has_ink, has_ink_in_column, ink_is_among_points, inked_columns }
import ./grating { Band, FrameCount, Grating, StripWidth, millimetres, shows_one_frame }
import ./outline { Outline }
import ./page { Page, longest_side }
import ./project { Figure }

// A narrow shape has some ink on the picture, and the others have none.
pub table Cause | label: Str {
  narrow        | "too thin"
  flat          | "squashed flat"
  off_picture   | "off the picture"
}

// `is_lost` says that it has happened: where the shape stands now, none of it is printed.
pub data Flag { shape: Int, frame: Int, cause: Cause, width: Int, is_lost: Bool }

// The shape's width, or why it has none.
pub fn Flag.reading(self) -> Text {
  if @cause == :narrow { millimetres(@width) } else { @cause.label }
}

// The picture's edge can cut a shape into pieces, and each of those can miss the strips by itself.
// So a shape is only as wide as its longest unbroken stretch of inked columns.
pub spec fn is_as_wide_as(outline: Outline, page: Page, width: Int) -> Bool {
  width <= 0
    or any left in 0..=page.width() - width { is_inked_across(outline, page, left, left + width) }
}

spec fn is_inked_across(outline: Outline, page: Page, left: Int, right: Int) -> Bool {
  every x in left..right { has_ink_in_column(outline, page, x) }
}

// Some of its ink is in one of the frame's strips.
pub spec fn is_printed(outline: Outline, page: Page, grating: Grating, frame: Int) -> Bool {
  any x in 0..page.width() {
    x / grating.strip % grating.frames == frame and has_ink_in_column(outline, page, x)
  }
}

pub spec fn Flag.describes(self, figure: Figure, page: Page, grating: Grating) -> Bool {
  @shape == figure.id
    and is_as_wide_as(figure.outline, page, @width)
    and not is_as_wide_as(figure.outline, page, @width + 1)
    and @is_lost != is_printed(figure.outline, page, grating, @frame)
    and (@cause == :narrow)
      == (any x in 0..page.width() { has_ink_in_column(figure.outline, page, x) })
    and (@cause == :narrow or (@cause == :flat) == figure.outline.enters_picture(page))
}

pub fn flags(page: Page, grating: Grating, frame: Int, figures: [Figure]) -> List<Flag> {
  // Every shape that's narrower than a repeat is flagged on this frame, and no other is.
  claim every id: Int {
    result.any(flag => flag.shape == id) == figures.any(
      figure => figure.id == id
        and not is_as_wide_as(figure.outline, page, grating.frames * grating.strip)
    )
  }

  claim every flag in result {
    flag.frame == frame and figures.any(figure => flag.describes(figure, page, grating))
  }

  var found = List<Flag>()
  for figure in figures {
    if width_under(figure.outline, page, grating.repeat()) is some(width) {
      is_lost = not meets_a_strip(figure.outline, page, grating, frame)
      cause = cause_of(figure.outline, page, width)
      found.push(Flag { shape: figure.id, frame, cause, width, is_lost })
    }
  }

  found
}

fn cause_of(outline: Outline, page: Page, width: Int) -> Cause {
  if width > 0 { :narrow } else if outline.enters_picture(page) { :flat } else { :off_picture }
}

// Gives none for a shape that's as wide as the limit.
fn width_under(outline: Outline, page: Page, limit: Int) -> Int? {
  require limit > 0
  claim (result is none) == is_as_wide_as(outline, page, limit)
  claim if result is some(width) {
    is_as_wide_as(outline, page, width) and not is_as_wide_as(outline, page, width + 1)
  }

  band = span(outline, page)
  if has_solid_middle(outline, page, band, limit) { return none }

  columns = inked_columns(outline, page, band)
  var start = band.left, widest = 0
  for x in band.left..band.right {
    invariant band.left <= start <= x and x - start <= widest < limit
    invariant is_inked_across(outline, page, start, x) and is_as_wide_as(outline, page, widest)
    invariant start == 0 or not has_ink_in_column(outline, page, start - 1)
    invariant every left in 0..x - widest {
      not is_inked_across(outline, page, left, left + widest + 1)
    }

    if not columns[x - band.left] { start = x + 1 }
    widest = max(widest, x + 1 - start)
    if widest == limit { return none }
  }

  widest
}

// Flags are found at each move of the pointer, and this short look clears nearly every wide shape.
fn has_solid_middle(outline: Outline, page: Page, band: Band, width: Int) -> Bool {
  require width > 0 and 0 <= band.left <= band.right <= page.width()
  claim if result { is_as_wide_as(outline, page, width) }

  if band.width() < width { return false }
  left = band.left + (band.width() - width) / 2
  is_solid = not inked_columns(outline, page, Band { left, right: left + width }).has(false)
  prove if is_solid { is_inked_across(outline, page, left, left + width) }
  is_solid
}

fn meets_a_strip(outline: Outline, page: Page, grating: Grating, frame: Int) -> Bool {
  claim result == is_printed(outline, page, grating, frame)

  band = span(outline, page)
  columns = inked_columns(outline, page, band)
  for x in band.left..band.right {
    if x / grating.strip % grating.frames == frame and columns[x - band.left] { return true }
  }

  false
}

// The columns of the picture that an outline reaches across. What's past either side doesn't count.
fn span(outline: Outline, page: Page) -> Band {
  claim 0 <= result.left <= result.right <= page.width()
  claim every x in 0..page.width() {
    result.has(x)
      == (outline.points.any(point => point.x <= x) and outline.points.any(point => point.x > x))
  }

  claim every x in 0..page.width() {
    if has_ink_in_column(outline, page, x) { result.has(x) }
  }

  var left = page.width(), right = 0
  for done, point in outline.points {
    invariant every x in 0..page.width() {
      (left <= x) == outline.points[..done].any(seen => seen.x <= x)
        and (x < right) == outline.points[..done].any(seen => seen.x > x)
    }

    left = min(left, max(point.x, 0))
    right = max(right, min(point.x, page.width()))
  }

  prove every x in 0..page.width() {
    every y in 0..page.height() {
      if has_ink(outline, x, y) { left <= x < right }
    }
  } by {
    ink_is_among_points(outline, x, y)
  }

  Band { left: min(left, right), right }
}

// It has ink in a strip where the frame is printed, and no bar is over that once it's slid there.
spec fn shows_through(outline: Outline, page: Page, grating: Grating, frame: Int, x: Int) -> Bool {
  has_ink_in_column(outline, page, x)
    and grating.bands_of(page, frame).any(strip => strip.has(x))
    and not grating.bars(page).any(bar => bar.left <= x - frame * grating.strip < bar.right)
}

// No shape vanishes without a warning.
pub proof fn none_vanishes_unflagged(
  page: Page,
  grating: Grating,
  frame: Int,
  figures: [Figure],
  index: Int,
) {
  require 0 <= frame < grating.frames and 0 <= index < figures.size

  spec outline = figures[index].outline
  claim flags(page, grating, frame, figures).any(flag => flag.shape == figures[index].id)
    or any x in 0..page.width() { shows_through(outline, page, grating, frame, x) }

  spec repeat = grating.frames * grating.strip
  spec lefts = range_list(0, page.width() - repeat + 1)
  if lefts.first_where(it => is_inked_across(outline, page, it, it + repeat)) is some(left) {
    spec x = next_column_of(frame, grating.frames, grating.strip, left)
    shows_one_frame(page, grating, frame, x)
    prove has_ink_in_column(outline, page, x)
    prove grating.owner_of(x) == frame
  }
}

// Every frame has a column in any stretch that's a repeat wide.
spec fn next_column_of(frame: Int, frames: FrameCount, strip: StripWidth, left: Int) -> Int {
  opaque

  require 0 <= frame < frames and 0 <= left < 10 * longest_side
  claim left <= result < left + frames * strip and result / strip % frames == frame

  here = left / strip
  max(left, (here + (frame - here).floor_mod(frames)) * strip)
}

// A shape whose points all lie within less than a repeat is flagged, however it's filled.
pub proof fn narrow_outline_is_flagged(
  page: Page,
  grating: Grating,
  frame: Int,
  figures: [Figure],
  index: Int,
) {
  require 0 <= index < figures.size
  require span(figures[index].outline, page).width() < grating.frames * grating.strip
  claim flags(page, grating, frame, figures).any(flag => flag.shape == figures[index].id)
}
