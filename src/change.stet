// Compares tiles a word at a time, to find how hard each one is to redraw.
import ./geometry { tile_size }
import ./picture { Tile, low_bits }

// What has to happen to a tile's pixels, from the easiest to the hardest. Only the pixels that
// change count, so black text beside a gray icon is still `mono_to_mono`. "Mono" is black or
// white, and the four grays are 0, 5, 10 and 15. A tile is `reset` if it has to be flashed whatever
// it shows.
pub type Change = unchanged | mono_to_mono | to_mono | to_four_grays | to_any_gray | reset

pub fn Change.is_harder_than(self, other: Change) -> Bool { Int(self) > Int(other) }

pub fn harder(a: Change, b: Change) -> Change {
  if a.is_harder_than(b) { a } else { b }
}

pub simd fn change_between(before: Tile, after: Tile) -> Change {
  claim (result is :unchanged) == (before == after)

  if before == after { return :unchanged }

  var from_gray: u64 = 0, to_gray: u64 = 0, to_fine_gray: u64 = 0
  for row in 0..tile_size {
    changed = nonzero_pixels(before[row] ^ after[row])
    from_gray |= changed & gray_pixels(before[row])
    to_gray |= changed & gray_pixels(after[row])
    to_fine_gray |= changed & fine_gray_pixels(after[row])
  }

  if to_fine_gray != 0 { return :to_any_gray }
  if to_gray != 0 { return :to_four_grays }
  if from_gray != 0 { :to_mono } else { :mono_to_mono }
}

// This and the next two test all of a word's pixels at once, and answer in each one's lowest bit.
inline fn nonzero_pixels(word: u64) -> u64 {
  pairs = word | (word >> 2)
  (pairs | (pairs >> 1)) & low_bits
}

// A pixel is black or white if its four bits are all the same.
inline fn gray_pixels(word: u64) -> u64 {
  fine_gray_pixels(word) | ((word ^ (word >> 1)) & low_bits)
}

// A pixel is one of the four grays if its top two bits repeat its bottom two.
inline fn fine_gray_pixels(word: u64) -> u64 {
  unequal = word ^ (word >> 2)
  (unequal | (unequal >> 1)) & low_bits
}
