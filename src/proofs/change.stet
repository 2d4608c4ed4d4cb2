// Why testing a whole word at once misses no pixel.

part of change

proof fn testing_a_row(before: u64, after: u64) {
  spec changed = nonzero_pixels(before ^ after)

  claim if (changed & fine_gray_pixels(after)) == 0 {
    Change.to_four_grays.allows_row(before, after)
  }

  claim if (changed & gray_pixels(after)) == 0 { Change.to_mono.allows_row(before, after) }
  claim if (changed & gray_pixels(after)) == 0 and (changed & gray_pixels(before)) == 0 {
    Change.mono_to_mono.allows_row(before, after)
  }

  prove every x in 0..tile_size { is_tested_rightly(before, after, x) } by {
    testing_a_pixel(before, after, x)
  }
}

spec fn is_tested_rightly(before: u64, after: u64, x: Int) -> Bool {
  require 0 <= x < tile_size

  if level_in(before, x) == level_in(after, x) { return true }
  changed = nonzero_pixels(before ^ after)
  ((changed & fine_gray_pixels(after)) != 0 or level_in(after, x) is 0 | 5 | 10 | 15)
    and ((changed & gray_pixels(after)) != 0 or level_in(after, x) is 0 | 15)
    and ((changed & gray_pixels(before)) != 0 or level_in(before, x) is 0 | 15)
}

proof fn testing_a_pixel(before: u64, after: u64, x: Int) {
  require 0 <= x < tile_size
  claim is_tested_rightly(before, after, x) by bits
}

// And why it flags no word that has no such pixel.
proof fn finding_a_pixel(before: u64, after: u64) {
  spec changed = nonzero_pixels(before ^ after)

  claim if Change.to_four_grays.allows_row(before, after) {
    (changed & fine_gray_pixels(after)) == 0
  }

  claim if Change.to_mono.allows_row(before, after) { (changed & gray_pixels(after)) == 0 }
  claim if Change.mono_to_mono.allows_row(before, after) { (changed & gray_pixels(before)) == 0 }
}
