// What the tests draw with.
import random { Rng }
import ./geometry { Rect }
import ./picture { Picture, black }
import ./planner { Cleaning }

// Up to five tiles, and seldom a whole number of them.
pub type Side = Int where 1 <= it <= 70

pub fn rect(x: Int, y: Int, width: Int, height: Int) -> Rect { Rect { x, y, width, height } }

// The usual panel, and its first, last and middle tiles.
pub const whole = rect(0, 0, 160, 160)
pub const a = rect(0, 0, 16, 16)
pub const b = rect(144, 144, 16, 16)
pub const c = rect(80, 80, 16, 16)

// A white picture, with these areas in black.
pub fn page_with(areas: [Rect], width: Int = 160, height: Int = 160) -> Picture {
  var page = Picture(width, height)
  for area in areas { page.fill(area, black) }
  page
}

pub fn random_area(edit rng: Rng, bounds: Rect) -> Rect {
  x = rng.below(bounds.width)
  y = rng.below(bounds.height)
  rect(x, y, 1 + rng.below(bounds.width - x), 1 + rng.below(bounds.height - y))
}

// Half of these are at the edge of a temperature band.
pub fn random_celsius(edit rng: Rng) -> Int { [-5, 4, 5, 14, 15, 20, 25, 40][rng.below(8)] }

// These are short and low, so that tiles often come due. Now and then cleaning is off.
pub fn random_cleaning(edit rng: Rng) -> Cleaning? {
  if rng.chance(0.15) { return none }
  Cleaning { pause: rng.below(6) * 200ms, threshold: 1 + rng.below(7) }
}
