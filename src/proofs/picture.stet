// How a position in the list of tiles relates to a place in the grid, and why working on a whole
// word at once gets each pixel right.

part of picture

spec fn is_rising(numbers: [Size]) -> Bool {
  every i in 0..numbers.size {
    every j in 0..i { numbers[j] < numbers[i] }
  }
}

spec fn lists_tiles_before(indexes: [Size], block: Block, columns: Int, end: Int) -> Bool {
  is_rising(indexes)
    and (every i in indexes { i < end and block.has_tile(i, columns) })
    and every i in 0..end {
      if block.has_tile(i, columns) { indexes.has(i) }
    }
}

// An area of whole tiles has a pixel exactly if it has that pixel's tile.
internal proof fn locating(picture: Picture, x: Int, y: Int) {
  spec index = picture.tile_at(x, y)
  spec columns = picture.columns()

  require 0 <= x < picture.width, 0 <= y < picture.height

  claim 0 <= index < picture.tiles.size
  claim every area: Rect {
    if picture.is_whole_tiles(area) {
      area.has(x, y) == Block.covering(area).has_tile(index, columns)
    }
  }
}

// The area has been filled in reading order, as far as this pixel.
spec fn Picture.is_painted_up_to(
  self,
  before: Picture,
  area: Rect,
  level: Level,
  end_x: Int,
  end_y: Int,
) -> Bool {
  @width == before.width and @height == before.height and every y in 0..@height {
    every x in 0..@width {
      is_done = y < end_y or (y == end_y and x < end_x)
      @level_at(x, y) == if is_done and area.has(x, y) { level } else { before.level_at(x, y) }
    }
  }
}

// Each place in the grid has a tile of its own.
proof fn words_are_apart(picture: Picture, column: Int, y: Int) {
  require 0 <= column < picture.columns(), 0 <= y < picture.height
  claim every row in 0..picture.height {
    every x in 0..picture.width {
      (picture.tile_at(x, row) == y / tile_size * picture.columns() + column)
        == (row / tile_size == y / tile_size and x / tile_size == column)
    }
  }
}

proof fn blending(word: u64, mask: u64, level: Level) {
  spec blend = (word & ~mask) | ((low_bits * u64(level)) & mask)

  claim every k in 0..tile_size {
    (level_in(mask, k) != 0 or level_in(blend, k) == level_in(word, k))
      and (level_in(mask, k) != 15 or level_in(blend, k) == level)
  } by bits
}

proof fn masking_one(x: Size) {
  claim every k in 0..tile_size {
    level_in(u64(15) << shift_of(x), k) == if k == x % tile_size { 15 } else { 0 }
  }
}

proof fn masking_between(from: Int, to: Int) {
  claim every k in 0..tile_size {
    level_in(first_pixels(to) & ~first_pixels(from), k) == if from <= k < to { 15 } else { 0 }
  }
}

spec fn Picture.is_unpacked_up_to(self, bytes: [u8], end_x: Int, end_y: Int) -> Bool {
  every y in 0..@height {
    every x in 0..@width {
      if y < end_y or (y == end_y and x < end_x) {
        @level_at(x, y) == packed_level(bytes, @width.ceil_div(2), x, y)
      }
    }
  }
}

spec fn Picture.is_packed_up_to(self, area: Rect, bytes: [u8], end_x: Int, end_y: Int) -> Bool {
  require @contains(area)

  every y in 0..area.height {
    every x in 0..area.width.round_up(2) {
      if y < end_y or (y == end_y and x < end_x) {
        packed_level(bytes, area.width.ceil_div(2), x, y)
          == if x < area.width { @level_at(area.x + x, area.y + y) } else { 0 }
      }
    }
  }
}

// The half of its byte that the pixel in column x has.
spec fn half_of(byte: u8, x: Int) -> Int {
  if x % 2 == 0 { Int(byte) / 16 } else { Int(byte) % 16 }
}

proof fn loading(bytes: [u8], at: Int) {
  require 0 <= at, at + 8 <= bytes.size
  claim every k in 0..tile_size {
    level_in(bytes.load_be64(at), k) == half_of(bytes[at + k / 2], k)
  }
}

proof fn loading_the_rest(bytes: [u8], count: Int) {
  spec word = bytes.load_le64_padded()

  require count <= tile_size, count <= 2 * bytes.size, bytes.size <= 8

  claim every k in 0..count {
    level_in(word.swap_bytes() & first_pixels(count), k) == half_of(bytes[k / 2], k)
  }
}

proof fn keeping_first(word: u64, count: Int) {
  claim every k in 0..tile_size {
    level_in(word & first_pixels(count), k) == if k < count { level_in(word, k) } else { 0 }
  }
}

proof fn splicing(left: u64, right: u64, offset: Int) {
  spec first = left <<% (4 * offset)

  require 0 <= offset < tile_size

  claim every k in 0..tile_size {
    k + offset >= tile_size or level_in(first, k) == level_in(left, k + offset)
  }

  claim offset == 0 or every k in 0..tile_size {
    level_in(first | (right >> (64 - 4 * offset)), k)
      == if k + offset < tile_size {
        level_in(left, k + offset)
      } else {
        level_in(right, k + offset - tile_size)
      }
  }
}

// Storing a word packs 16 more pixels. What it spills lands only on bytes that aren't packed yet.
proof fn packing_a_word(
  picture: Picture,
  area: Rect,
  before: [u8],
  after: [u8],
  column: Int,
  line: Int,
) {
  spec done = column * tile_size
  spec at = line * area.width.ceil_div(2) + done / 2

  require picture.contains(area), 0 <= done < area.width, 0 <= line < area.height
  require picture.is_packed_up_to(area, before, done, line)
  require after.size == before.size,
    0 <= at,
    at + 8 <= after.size,
    every i in 0..at { after[i] == before[i] }
  require every k in 0..tile_size {
    level_in(after.load_be64(at), k)
      == if done + k < area.width { picture.level_at(area.x + done + k, area.y + line) } else { 0 }
  }

  claim picture.is_packed_up_to(area, after, done + tile_size, line)

  loading(after, at)
}
