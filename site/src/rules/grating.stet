// How the picture is cut into strips, and the striped overlay that shows one frame at a time.
// Lengths are whole tenths of a millimetre, so no rounding can build up across the page.
import json { Json }
import ./page { Bleed, Page, longest_side }

// The overlay reaches at least this far past each side of the picture, so that it can slide.
pub const overhang = 150

pub type FrameCount = Int where 2 <= it <= 8
pub type StripWidth = Int where 2 <= it <= 15

// An upright band of the page, from `left` up to but not including `right`.
pub data Band { left: Int, right: Int }

pub fn Band.width(self) -> Int { @right - @left }

pub fn Band.has(self, x: Int) -> Bool { @left <= x < @right }

// They overlap, or one begins where the other ends.
pub fn Band.touches(self, other: Band) -> Bool { @left <= other.right and other.left <= @right }

// Frames are counted from 0 in the code, and from 1 on the screen.
pub data Strip { band: Band, frame: Int }

// The overlay has no settings of its own, so it can't fall out of step with the picture.
pub data Grating { frames: FrameCount, strip: StripWidth }
pub Grating is Json

// The width of one strip from every frame.
pub fn Grating.repeat(self) -> Int { @frames * @strip }

pub const widest_repeat = 120

claim every frames: FrameCount {
  every strip: StripWidth { Grating { frames, strip }.repeat() <= widest_repeat }
}

// The frame that a column belongs to. The first frame's strip begins at the page's left edge.
pub spec fn Grating.owner_of(self, x: Int) -> Int {
  claim if x >= 0 { result == x / @strip % @frames }

  x.floor_div(@strip).floor_mod(@frames)
}

// The picture's strips, from left to right.
pub fn Grating.strips(self, page: Page, bleed_mm: Bleed = 0) -> List<Strip> {
  // They fill the page and its bleed, and each begins where the one before it ends.
  claim result.size > 0 and result[0].band.left == -10 * bleed_mm
  claim result[result.size - 1].band.right == page.width() + 10 * bleed_mm
  claim every i in 1..result.size { result[i].band.left == result[i - 1].band.right }

  // Only the outermost can be cut short, where the printing stops.
  claim every i in 1..result.size - 1 { result[i].band.width() == @strip }
  claim every strip in result { 0 < strip.band.width() <= @strip }

  // The frames take strict turns, both ways from a whole strip at the page's left edge.
  spec in_left_bleed = (10 * bleed_mm).ceil_div(@strip)
  claim result.get(in_left_bleed)?.band == Band { left: 0, right: @strip }
  claim every i in 0..result.size { result[i].frame == (i - in_left_bleed).floor_mod(@frames) }

  // So a column's place alone says which strip it's in.
  claim every i, strip in result {
    every x: Int {
      strip.band.has(x)
        == (-10 * bleed_mm <= x < page.width() + 10 * bleed_mm
          and x.floor_div(@strip) == i - in_left_bleed)
    }
  }

  area = page.with_bleed(bleed_mm)
  first = -(-area.left).ceil_div(@strip)
  List.filled_by(area.right.ceil_div(@strip) - first, i => Strip {
    band: Band {
      left: max((first + i) * @strip, area.left),
      right: min((first + i + 1) * @strip, area.right),
    },
    frame: (first + i).floor_mod(@frames),
  })
}

// The parts of the picture where this frame is printed.
pub fn Grating.bands_of(self, page: Page, frame: Int, bleed_mm: Bleed = 0) -> List<Band> {
  spec past = 10 * bleed_mm

  // No part of the page or its bleed is left out, and none is printed from two frames.
  claim every x: Int {
    result.any(band => band.has(x)) == (-past <= x < page.width() + past and frame == @owner_of(x))
  }

  strips = @strips(page, bleed_mm: bleed_mm)
  prove every x: Int {
    strips.any(strip => strip.frame == frame and strip.band.has(x))
      == (-past <= x < page.width() + past and frame == @owner_of(x))
  } by {
    if -past <= x < page.width() + past {
      spec own = x.floor_div(@strip) + past.ceil_div(@strip)
      prove 0 <= own < strips.size
      prove strips[own].band.has(x)
      prove strips[own].frame == @owner_of(x)
      prove every i in 0..strips.size { i == own or not strips[i].band.has(x) }
    } else {
      prove every i in 0..strips.size { not strips[i].band.has(x) }
    }
  }

  strips.filter(strip => strip.frame == frame).map(strip => strip.band)
}

// The overlay's black bars, from left to right, as they lie when it shows the first frame.
pub fn Grating.bars(self, page: Page) -> List<Band> {
  // A bar hides a strip of every frame but one, and a slit is one strip wide.
  claim every bar in result { bar.width() == (@frames - 1) * @strip }
  claim every i in 1..result.size { result[i].left - result[i - 1].right == @strip }

  spare = overhang.ceil_div(@repeat())
  count = page.width().ceil_div(@repeat()) + 2 * spare
  List.filled_by(count, i => Band {
    left: (i - spare) * @repeat() + @strip,
    right: (i - spare + 1) * @repeat(),
  })
}

// Slid along by a strip for each frame, the overlay shows all of that frame and none of any other.
pub proof fn shows_one_frame(page: Page, grating: Grating, frame: Int, x: Int) {
  require 0 <= x < page.width() and 0 <= frame < grating.frames

  spec is_covered = grating.bars(page).any(bar => bar.has(x - frame * grating.strip))
  claim is_covered != grating.bands_of(page, frame).any(band => band.has(x))

  covers_all_but_slits(page, grating, x - frame * grating.strip)
  slit_meets_strip(grating.frames, grating.strip, frame, x)
  prove is_covered != (grating.owner_of(x) == frame)
}

proof fn covers_all_but_slits(page: Page, grating: Grating, x: Int) {
  require -overhang <= x < page.width() + overhang
  claim grating.bars(page).any(bar => bar.has(x))
    == (x.floor_mod(grating.repeat()) >= grating.strip)

  spec bars = grating.bars(page)
  spec nearest = x.floor_div(grating.repeat()) + overhang.ceil_div(grating.repeat())
  prove 0 <= nearest < bars.size
  prove bars[nearest].has(x) == (x.floor_mod(grating.repeat()) >= grating.strip)
  prove every i in 0..bars.size { i == nearest or not bars[i].has(x) }
}

proof fn slit_meets_strip(frames: FrameCount, strip: StripWidth, frame: Int, x: Int) {
  require 0 <= x < 10 * longest_side and 0 <= frame < frames
  claim ((x - frame * strip).floor_mod(frames * strip) < strip) == (x / strip % frames == frame)
}

// A length as people read it, such as "2.5 mm".
pub fn millimetres(length: Int) -> Text { "{(F64(length) / 10.0).to_fixed(1)} mm" }
