// Pictures of 16 gray levels. They're stored tile by tile, so that comparing or copying a tile
// touches 128 bytes in a row.
import ./geometry { Block, Length, Rect, tile_size }

pub type Level = Int where 0 <= it <= 15

pub const black: Level = 0
pub const white: Level = 15

// One word for each row of a tile, with the leftmost pixel in the top four bits.
pub type Tile = [u64; tile_size]

// The lowest bit of each pixel in a word.
pub const low_bits: u64 = 0x1111_1111_1111_1111

// The tiles are in reading order. Where they stick out past the picture's edge their bits are
// always 0, so two pictures that look the same have the same words.
pub type Picture {
  pub readonly width: Length,
  pub readonly height: Length,
  internal tiles: List<Tile>,
}

pub Picture is Equal

// A picture that's all one level.
pub fn Picture.new(width: Length, height: Length, level: Level = white) -> Picture {
  count = width.ceil_div(tile_size) * height.ceil_div(tile_size)
  var picture = Picture { width, height, tiles: List.filled(count, [u64(0); tile_size]) }
  picture.fill(picture.bounds(), level)
  picture
}

pub fn Picture.bounds(self) -> Rect { Rect { x: 0, y: 0, width: @width, height: @height } }

pub fn Picture.contains(self, area: Rect) -> Bool {
  area.right() <= @width and area.bottom() <= @height
}

pub fn Picture.get(self, x: Int, y: Int) -> Level {
  require 0 <= x < @width, 0 <= y < @height

  Int((@word(x / tile_size, y) >> shift_of(x)) & 15)
}

pub fn Picture.set(edit self, x: Int, y: Int, level: Level) {
  require 0 <= x < @width, 0 <= y < @height

  @paint(x / tile_size, y, u64(15) << shift_of(x), level)
}

pub fn Picture.fill(edit self, area: Rect, level: Level) {
  require @contains(area)

  block = Block.covering(area)
  for y in area.y..area.bottom() {
    for column in block.left..block.right {
      start = column * tile_size
      @paint(column, y, first_pixels(area.right() - start) & ~first_pixels(area.x - start), level)
    }
  }
}

// How many tiles wide the picture is.
internal fn Picture.columns(self) -> Int { @width.ceil_div(tile_size) }

internal fn Picture.tile_index(self, column: Int, row: Int) -> Int { row * @columns() + column }

fn Picture.word(self, column: Size, y: Size) -> edit u64 {
  @tiles[@tile_index(column, y / tile_size)][y % tile_size]
}

fn Picture.paint(edit self, column: Size, y: Size, mask: u64, level: Level) {
  edit word = @word(column, y)
  word = (word & ~mask) | ((low_bits * u64(level)) & mask)
}

// How far up its word the pixel in column x is.
fn shift_of(x: Size) -> Int { 60 - 4 * (x % tile_size) }

// A mask of the pixels whose position in a word is less than `count`.
fn first_pixels(count: Int) -> u64 {
  if count <= 0 { return 0 }
  if count >= tile_size { u64.max_value() } else { ~(u64.max_value() >> (4 * count)) }
}
