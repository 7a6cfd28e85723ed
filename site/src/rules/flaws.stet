// The ways that real printing falls short, and how much of a frame survives them.
import json { Json }
import ./geometry { Vec, turned, vec }
import ./grating { Grating }
import ./page { Page }

// Each is in hundredths. Ink spreads by millimetres, the overlay is crooked by degrees, and it's
// too large or too small by a percentage.
pub data Flaws { spread: Int = 0, tilt: Int = 0, misfit: Int = 0 }
  where 0 <= spread <= 30 and 0 <= tilt <= 100 and -100 <= misfit <= 100

pub Flaws is Json

// These are starting points to try, and weren't measured on real machines.
pub table Printer | label: Str | flaws: Flaws {
  perfect         | "Perfect"  | Flaws {}
  press           | "Press"    | Flaws { spread: 2, tilt: 2 }
  office          | "Office"   | Flaws { spread: 6, tilt: 8, misfit: 10 }
  copier          | "Copier"   | Flaws { spread: 10, tilt: 25, misfit: -50 }
}

// In tenths of a millimetre, as the picture is measured.
pub fn Flaws.ink_spread(self) -> F64 { F64(@spread) / 10.0 }

pub fn Flaws.degrees(self) -> F64 { F64(@tilt) / 100.0 }

pub fn Flaws.scale(self) -> F64 { 1.0 + F64(@misfit) / 10_000.0 }

// The overlay is lined up at the middle of the picture, and is this far to the right elsewhere.
fn Flaws.drift(self, page: Page, place: Vec) -> F64 {
  from_middle = place - page.size() / 2.0
  turned(from_middle * @scale(), @degrees()).x - from_middle.x
}

const samples_each_way = 20

// With the overlay lined up on a frame, this is the share of its slits that can show only that
// frame. The rest lies over other frames' strips, or within reach of their ink.
pub fn Flaws.sharpness(self, page: Page, grating: Grating) -> F64 {
  var total = 0.0
  for row in 0..samples_each_way {
    for column in 0..samples_each_way {
      place = (vec(F64(column), F64(row)) + 0.5) * page.size() / F64(samples_each_way)
      total += @clean_share(grating, @drift(page, place))
    }
  }

  total / F64(samples_each_way * samples_each_way)
}

fn Flaws.clean_share(self, grating: Grating, drift: F64) -> F64 {
  (strip, repeat) = (F64(grating.strip), F64(grating.repeat()))

  // A slit that has drifted by a whole repeat is back on its own frame.
  off_by = min(drift.floor_mod(repeat), (-drift).floor_mod(repeat))
  max(strip - @ink_spread() - max(off_by, @ink_spread()), 0.0) / strip
}
