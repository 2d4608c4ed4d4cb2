// Compares tiles a word at a time, to find how hard each one is to redraw.

part proofs/change

import ./geometry { tile_size }
import ./picture { Tile, level_in, low_bits }

// What has to happen to a tile's pixels, from the easiest to the hardest. Only the pixels that
// change count, so black text beside a gray icon is still `mono_to_mono`. "Mono" is black or
// white, and the four grays are 0, 5, 10 and 15. A tile is `reset` if it has to be flashed whatever
// it shows.
pub type Change = unchanged | mono_to_mono | to_mono | to_four_grays | to_any_gray | reset

pub fn Change.is_harder_than(self, other: Change) -> Bool { Int(self) > Int(other) }

pub fn harder(a: Change, b: Change) -> Change {
  if a.is_harder_than(b) { a } else { b }
}

// Whether a change of this kind may take a pixel from one level to the other.
pub spec fn Change.allows(self, from: Int, to: Int) -> Bool {
  from == to or match self {
    :unchanged => false
    :mono_to_mono => from is 0 | 15 and to is 0 | 15
    :to_mono => to is 0 | 15
    :to_four_grays => to is 0 | 5 | 10 | 15
    :to_any_gray | :reset => true
  }
}

pub spec fn Change.allows_row(self, before: u64, after: u64) -> Bool {
  opaque

  every x in 0..tile_size { @allows(level_in(before, x), level_in(after, x)) }
}

pub simd fn change_between(before: Tile, after: Tile) -> Change {
  claim (result is :unchanged) == (before == after)
  claim result is not :reset and every y in 0..tile_size { result.allows_row(before[y], after[y]) }

  // No easier kind of change would do.
  claim every easier: Change {
    if easier is not :unchanged and result.is_harder_than(easier) {
      any y in 0..tile_size { not easier.allows_row(before[y], after[y]) }
    }
  }

  if before == after { return :unchanged }

  var from_gray: u64 = 0, to_gray: u64 = 0, to_fine_gray: u64 = 0
  for row in 0..tile_size {
    invariant every y in 0..row {
      (to_fine_gray != 0 or Change.to_four_grays.allows_row(before[y], after[y]))
        and (to_gray != 0 or Change.to_mono.allows_row(before[y], after[y]))
        and (to_gray != 0 or from_gray != 0 or Change.mono_to_mono.allows_row(before[y], after[y]))
    }

    invariant to_fine_gray == 0
      or any y in 0..row { not Change.to_four_grays.allows_row(before[y], after[y]) }
    invariant to_gray == 0 or any y in 0..row { not Change.to_mono.allows_row(before[y], after[y]) }
    invariant from_gray == 0
      or any y in 0..row { not Change.mono_to_mono.allows_row(before[y], after[y]) }

    proof finding_a_pixel(before[row], after[row])
    proof testing_a_row(before[row], after[row])
    changed = nonzero_pixels(before[row] ^ after[row])
    from_gray |= changed & gray_pixels(before[row])
    to_gray |= changed & gray_pixels(after[row])
    to_fine_gray |= changed & fine_gray_pixels(after[row])
  }

  if to_fine_gray != 0 { return :to_any_gray }
  if to_gray != 0 { return :to_four_grays }
  if from_gray != 0 { :to_mono } else { :mono_to_mono }
}

// This and the next two test all of a word's pixels at once, and answer in each one's lowest bit.
inline fn nonzero_pixels(word: u64) -> u64 {
  pairs = word | (word >> 2)
  (pairs | (pairs >> 1)) & low_bits
}

// A pixel is black or white if its four bits are all the same.
inline fn gray_pixels(word: u64) -> u64 {
  fine_gray_pixels(word) | ((word ^ (word >> 1)) & low_bits)
}

// A pixel is one of the four grays if its top two bits repeat its bottom two.
inline fn fine_gray_pixels(word: u64) -> u64 {
  unequal = word ^ (word >> 2)
  (unequal | (unequal >> 1)) & low_bits
}
