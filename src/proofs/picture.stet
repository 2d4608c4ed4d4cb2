// How a position in the list of tiles relates to a place in the grid.

part of picture

spec fn is_rising(numbers: [Size]) -> Bool {
  every i in 0..numbers.size {
    every j in 0..i { numbers[j] < numbers[i] }
  }
}

spec fn lists_tiles_before(indexes: [Size], block: Block, columns: Int, end: Int) -> Bool {
  is_rising(indexes)
    and (every i in indexes { i < end and block.has_tile(i, columns) })
    and every i in 0..end {
      if block.has_tile(i, columns) { indexes.has(i) }
    }
}

// An area of whole tiles has a pixel exactly if it has that pixel's tile.
internal proof fn locating(picture: Picture, x: Int, y: Int) {
  spec index = picture.tile_at(x, y)
  spec columns = picture.columns()

  require 0 <= x < picture.width, 0 <= y < picture.height

  claim 0 <= index < picture.tiles.size
  claim every area: Rect {
    if picture.is_whole_tiles(area) {
      area.has(x, y) == Block.covering(area).has_tile(index, columns)
    }
  }
}

// The area has been filled in reading order, as far as this pixel.
spec fn Picture.is_painted_up_to(
  self,
  before: Picture,
  area: Rect,
  level: Level,
  end_x: Int,
  end_y: Int,
) -> Bool {
  @width == before.width and @height == before.height and every y in 0..@height {
    every x in 0..@width {
      is_done = y < end_y or (y == end_y and x < end_x)
      @level_at(x, y) == if is_done and area.has(x, y) { level } else { before.level_at(x, y) }
    }
  }
}

proof fn words_are_apart(picture: Picture, column: Int, y: Int) {
  require 0 <= column < picture.columns(), 0 <= y < picture.height
  claim every row in 0..picture.height {
    every x in 0..picture.width {
      (picture.tile_at(x, row) == y / tile_size * picture.columns() + column)
        == (row / tile_size == y / tile_size and x / tile_size == column)
    }
  }
}

proof fn blending(word: u64, mask: u64, level: Level) {
  spec blend = (word & ~mask) | ((low_bits * u64(level)) & mask)

  claim every k in 0..tile_size {
    (level_in(mask, k) != 0 or level_in(blend, k) == level_in(word, k))
      and (level_in(mask, k) != 15 or level_in(blend, k) == level)
  } by bits
}

proof fn masking_one(x: Size) {
  claim every k in 0..tile_size {
    level_in(u64(15) << shift_of(x), k) == if k == x % tile_size { 15 } else { 0 }
  }
}

proof fn masking_between(from: Int, to: Int) {
  claim every k in 0..tile_size {
    level_in(first_pixels(to) & ~first_pixels(from), k) == if from <= k < to { 15 } else { 0 }
  }
}
