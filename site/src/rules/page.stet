// The book's page that the picture fills.
import json { Json }
import ./geometry { Bounds, Vec, vec }

pub const shortest_side = 80
pub const longest_side = 300

pub type Millimetres = Int where shortest_side <= it <= longest_side

pub const size_range =
  "The width and height must each be a whole number from {shortest_side} to {longest_side} mm."

// Its size once it's trimmed.
pub data Page { width_mm: Millimetres, height_mm: Millimetres }
pub Page is Json

// A drawing that was saved with no size has this one.
pub const default_page = Page { width_mm: 160, height_mm: 120 }

// These are in tenths of a millimetre, as the picture is measured.
pub fn Page.width(self) -> Int { 10 * @width_mm }

pub fn Page.height(self) -> Int { 10 * @height_mm }

pub fn Page.size(self) -> Vec { vec(F64(@width()), F64(@height())) }

const widest_bleed = 5

// How many millimetres the shapes are printed past each edge, for the knife to trim into.
pub type Bleed = Int where 0 <= it <= widest_bleed

pub const bleed_range = "The bleed must be a whole number from 0 to {widest_bleed} mm."

// Part of the page or its bleed, up to but not including `right` and `bottom`.
pub data Area { left: Int, top: Int, right: Int, bottom: Int }

pub spec fn Area.has(self, x: Int, y: Int) -> Bool { @left <= x < @right and @top <= y < @bottom }

// The picture, which is what's left once the bleed is cut away.
pub fn Page.trimmed(self) -> Area { Area { left: 0, top: 0, right: @width(), bottom: @height() } }

pub fn Page.with_bleed(self, bleed_mm: Bleed) -> Area {
  past = 10 * bleed_mm
  Area { left: -past, top: -past, right: @width() + past, bottom: @height() + past }
}

pub fn Area.bounds(self) -> Bounds {
  Bounds { low: vec(F64(@left), F64(@top)), high: vec(F64(@right), F64(@bottom)) }
}

// Where a drawing goes when it's scaled to another page.
pub data Fit { factor: F64, shift: Vec }

// As large as will fit, and in the middle.
pub fn Page.fit_to(self, other: Page) -> Fit {
  ratios = other.size() / @size()
  factor = min(ratios.x, ratios.y)
  Fit { factor, shift: (other.size() - @size() * factor) / 2.0 }
}
