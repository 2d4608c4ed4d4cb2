// Pictures of 16 gray levels. They're stored tile by tile, so that comparing or copying a tile
// touches 128 bytes in a row.

part proofs/picture

import ./geometry { Block, Length, Rect, tile_size }

pub type Level = Int where 0 <= it <= 15

pub const black: Level = 0
pub const white: Level = 15

// One word for each row of a tile, with the leftmost pixel in the top four bits.
pub type Tile = [u64; tile_size]

// The lowest bit of each pixel in a word.
pub const low_bits: u64 = 0x1111_1111_1111_1111

// The level of the pixel at this position in a word.
pub spec fn level_in(word: u64, column: Int) -> Int {
  require 0 <= column < tile_size

  Int((word >> (60 - 4 * column)) & 15)
}

// The tiles are in reading order. Where they stick out past the picture's edge their bits are
// always 0, so two pictures that look the same have the same words.
pub type Picture {
  pub readonly width: Length,
  pub readonly height: Length,
  internal tiles: List<Tile>,
} where tiles.size == width.ceil_div(tile_size) * height.ceil_div(tile_size)

pub Picture is Equal

// A picture that's all one level.
pub fn Picture.new(width: Length, height: Length, level: Level = white) -> Picture {
  claim result.width == width and result.height == height
  claim every y in 0..height {
    every x in 0..width { result.level_at(x, y) == level }
  }

  var picture = Picture.all_black(width, height)
  picture.fill(picture.bounds(), level)
  picture
}

fn Picture.all_black(width: Length, height: Length) -> Picture {
  count = width.ceil_div(tile_size) * height.ceil_div(tile_size)
  Picture { width, height, tiles: List.filled(count, [u64(0); tile_size]) }
}

pub fn Picture.bounds(self) -> Rect { Rect { x: 0, y: 0, width: @width, height: @height } }

pub fn Picture.contains(self, area: Rect) -> Bool {
  area.right() <= @width and area.bottom() <= @height
}

pub spec fn Picture.level_at(self, x: Int, y: Int) -> Int {
  require 0 <= x < @width, 0 <= y < @height

  proof locating(self, x, y)

  level_in(@tiles[@tile_at(x, y)][y % tile_size], x % tile_size)
}

// The position in `tiles` of the one that has this pixel.
internal spec fn Picture.tile_at(self, x: Int, y: Int) -> Int {
  y / tile_size * @columns() + x / tile_size
}

pub fn Picture.get(self, x: Int, y: Int) -> Level {
  require 0 <= x < @width, 0 <= y < @height
  claim result == @level_at(x, y)
  claim never panics

  Int((@word(x / tile_size, y) >> shift_of(x)) & 15)
}

// The area's pixels are at this level, and all the others are as they were.
pub spec fn Picture.is_painted(self, before: Picture, area: Rect, level: Level) -> Bool {
  @width == before.width and @height == before.height and every y in 0..@height {
    every x in 0..@width {
      @level_at(x, y) == if area.has(x, y) { level } else { before.level_at(x, y) }
    }
  }
}

pub fn Picture.set(edit self, x: Int, y: Int, level: Level) {
  require 0 <= x < @width, 0 <= y < @height
  claim @is_painted(old self, Rect { x, y, width: 1, height: 1 }, level)

  proof masking_one(x)
  @paint(x / tile_size, y, u64(15) << shift_of(x), level)
}

pub fn Picture.fill(edit self, area: Rect, level: Level) {
  require @contains(area)
  claim @is_painted(old self, area, level)

  block = Block.covering(area)
  for y in area.y..area.bottom() {
    for column in block.left..block.right {
      invariant @is_painted_up_to(old self, area, level, column * tile_size, y)

      start = column * tile_size
      proof masking_between(area.x - start, area.right() - start)
      @paint(column, y, first_pixels(area.right() - start) & ~first_pixels(area.x - start), level)
    }
  }
}

pub data WrongByteCount { expected: Int, actual: Int }

WrongByteCount is Shown {
  fn text(self) -> Text {
    "the picture needs {@expected} bytes, but there are {@actual}"
  }
}

// The level of a pixel in a four-bit frame buffer that has `stride` bytes to a row.
pub spec fn packed_level(bytes: [u8], stride: Int, x: Int, y: Int) -> Int {
  byte = Int(bytes.get(y * stride + x / 2) else 0)
  if x % 2 == 0 { byte / 16 } else { byte % 16 }
}

// Reads the usual four-bit frame buffer: rows from the top, two pixels to a byte, and the left one
// in the high half. Each row starts on a new byte.
pub fn Picture.from_packed(width: Length, height: Length, bytes: [u8]) -> Picture
    fails WrongByteCount {
  claim fails == (bytes.size != width.ceil_div(2) * height)
  claim if succeeds {
    result.width == width and result.height == height and every y in 0..height {
      every x in 0..width {
        result.level_at(x, y) == packed_level(bytes, width.ceil_div(2), x, y)
      }
    }
  }

  stride = width.ceil_div(2)
  if bytes.size != stride * height {
    fail WrongByteCount { expected: stride * height, actual: bytes.size }
  }

  var picture = Picture.all_black(width, height)
  last = picture.columns() - 1
  last_mask = first_pixels(width - last * tile_size)
  for y in 0..height {
    invariant picture.is_unpacked_up_to(bytes, 0, y)

    line = bytes[y * stride..(y + 1) * stride]
    for column in 0..last {
      invariant picture.is_unpacked_up_to(bytes, column * tile_size, y)

      proof loading(line, 8 * column)
      proof words_are_apart(picture, column, y)
      picture.word(column, y) = line.load_be64(8 * column)
    }

    proof loading_the_rest(line[8 * last..], width - last * tile_size)
    proof words_are_apart(picture, last, y)
    picture.word(last, y) = line[8 * last..].load_le64_padded().swap_bytes() & last_mask
  }

  picture
}

// An area's pixels, in the form that `from_packed` reads. If the width is odd, each row ends with
// four bits of 0.
pub fn Picture.packed(self, area: Rect) -> List<u8> {
  require @contains(area)
  claim result.size == area.width.ceil_div(2) * area.height
  claim every y in 0..area.height {
    every x in 0..area.width.round_up(2) {
      packed_level(result, area.width.ceil_div(2), x, y)
        == if x < area.width { @level_at(area.x + x, area.y + y) } else { 0 }
    }
  }

  stride = area.width.ceil_div(2)
  size = stride * area.height

  // A row's last word may spill into the next row, which then overwrites it.
  var bytes = List.filled(size + 8, u8(0))
  for line in 0..area.height {
    invariant bytes.size == size + 8 and @is_packed_up_to(area, bytes, 0, line)

    for column in 0..area.width.ceil_div(tile_size) {
      invariant bytes.size == size + 8 and @is_packed_up_to(area, bytes, column * tile_size, line)

      done = column * tile_size
      word = @word_from(area.x + done, area.y + line) & first_pixels(area.width - done)
      proof keeping_first(@word_from(area.x + done, area.y + line), area.width - done)
      spec before = bytes
      bytes.store_be64(line * stride + done / 2, word)
      proof packing_a_word(self, area, before, bytes, column, line)
    }
  }

  bytes.truncate(size)
  bytes
}

// How many tiles wide the picture is.
internal fn Picture.columns(self) -> Int { @width.ceil_div(tile_size) }

// Whether the block has any tiles, and they're all in the picture.
internal spec fn Picture.has_block(self, block: Block) -> Bool {
  block.left < block.right <= @columns() and block.top < block.bottom <= @height.ceil_div(tile_size)
}

// Whether the area is a block of tiles, cut off at the picture's edge.
internal spec fn Picture.is_whole_tiles(self, area: Rect) -> Bool {
  @contains(area)
    and area.starts_on_grid()
    and (area.right() % tile_size == 0 or area.right() == @width)
    and (area.bottom() % tile_size == 0 or area.bottom() == @height)
}

// Where a position in `tiles` is in the grid.
internal fn Picture.block_at(self, index: Size) -> Block {
  proved require index < @tiles.size
  claim result.is_one_tile() and @has_block(result) and result.has_tile(index, @columns())
  claim every block: Block { block.has_tile(index, @columns()) == block.overlaps(result) }

  Block.of_tile(index % @columns(), index / @columns())
}

fn Picture.tile_index(self, column: Size, row: Size) -> Int {
  require column < @columns(), row < @height.ceil_div(tile_size)
  claim 0 <= result < @tiles.size

  row * @columns() + column
}

// The positions in `tiles` of a block's tiles, each once.
internal fn Picture.tile_indexes(self, block: Block) -> List<Size> {
  proved require @has_block(block)
  claim result.size > 0 and is_rising(result) and every i in result { i < @tiles.size }
  claim every i in 0..@tiles.size { result.has(i) == block.has_tile(i, @columns()) }

  var indexes = List<Size>()
  for row in block.top..block.bottom {
    for column in block.left..block.right {
      invariant lists_tiles_before(indexes, block, @columns(), row * @columns() + column)

      indexes.push(@tile_index(column, row))
    }
  }

  indexes
}

// A block's pixels, without any that stick out past the picture's edge.
internal fn Picture.area_of(self, block: Block) -> Rect {
  proved require @has_block(block)
  claim @is_whole_tiles(result) and Block.covering(result) == block

  x = block.left * tile_size
  y = block.top * tile_size
  right = min(block.right * tile_size, @width)
  bottom = min(block.bottom * tile_size, @height)
  Rect { x, y, width: right - x, height: bottom - y }
}

fn Picture.word(self, column: Size, y: Size) -> edit u64 {
  @tiles[@tile_index(column, y / tile_size)][y % tile_size]
}

// The word's worth of pixels that starts at (x, y), which may lie across two tiles.
fn Picture.word_from(self, x: Size, y: Size) -> u64 {
  require x < @width, y < @height
  claim every k in 0..min(tile_size, @width - x) { level_in(result, k) == @level_at(x + k, y) }

  column = x / tile_size
  shift = 4 * (x % tile_size)
  proof splicing(@word(column, y), @word(min(column + 1, @columns() - 1), y), x % tile_size)
  first = @word(column, y) <<% shift
  if shift == 0 or column + 1 == @columns() { return first }
  first | (@word(column + 1, y) >> (64 - shift))
}

fn Picture.paint(edit self, column: Size, y: Size, mask: u64, level: Level) {
  require column < @columns(), y < @height
  claim @width == old @width and @height == old @height
  claim every row in 0..@height {
    every x in 0..@width {
      if row != y or x / tile_size != column or level_in(mask, x % tile_size) == 0 {
        @level_at(x, row) == (old self).level_at(x, row)
      } else if level_in(mask, x % tile_size) == 15 {
        @level_at(x, row) == level
      }
    }
  }

  proof blending(@word(column, y), mask, level)
  edit word = @word(column, y)
  word = (word & ~mask) | ((low_bits * u64(level)) & mask)
}

// How far up its word the pixel in column x is.
fn shift_of(x: Size) -> Int { 60 - 4 * (x % tile_size) }

// A mask of the pixels whose position in a word is less than `count`.
fn first_pixels(count: Int) -> u64 {
  if count <= 0 { return 0 }
  if count >= tile_size { u64.max_value() } else { ~(u64.max_value() >> (4 * count)) }
}
