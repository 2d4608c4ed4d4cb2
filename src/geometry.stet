// Rectangles of pixels, and the grid of tiles that a panel is divided into.

// A tile is a square of this many pixels a side, so that one of its rows fills a 64-bit word.
pub const tile_size = 16

// Display controllers address pixels with 16 bits.
pub type Coordinate = Int where 0 <= it <= 65_535
pub type Length = Int where 1 <= it <= 65_535

// An area in pixels, measured from the top left corner of the panel.
pub data Rect { x: Coordinate, y: Coordinate, width: Length, height: Length }

// The first column that's past the rectangle.
pub fn Rect.right(self) -> Int { @x + @width }

// The first row that's below the rectangle.
pub fn Rect.bottom(self) -> Int { @y + @height }

pub fn Rect.has(self, x: Int, y: Int) -> Bool { @x <= x < @right() and @y <= y < @bottom() }

pub spec fn Rect.starts_on_grid(self) -> Bool { @x % tile_size == 0 and @y % tile_size == 0 }

// Whether the two have a pixel in common.
pub fn Rect.overlaps(self, other: Rect) -> Bool {
  spec corner_x = max(@x, other.x)
  spec corner_y = max(@y, other.y)

  claim if result { @has(corner_x, corner_y) and other.has(corner_x, corner_y) }
  claim every x: Coordinate {
    every y: Coordinate {
      if @has(x, y) and other.has(x, y) { result }
    }
  }

  @x < other.right() and other.x < @right() and @y < other.bottom() and other.y < @bottom()
}

// No picture is over 4096 tiles across or down. But a Rect needn't lie in a picture: it can start
// at the last Coordinate and have the longest Length, and so end twice as far out.
pub const last_grid_line = 8192

// A position in the grid of tiles, across or down.
pub type GridLine = Int where 0 <= it <= last_grid_line

// An area in whole tiles. `right` and `bottom` are just outside it.
pub data Block { left: GridLine, top: GridLine, right: GridLine, bottom: GridLine }

// The tiles that an area touches.
pub fn Block.covering(area: Rect) -> Block {
  // The area's first pixel is in its first tile, and its last is in its last.
  claim 0 <= area.x - result.left * tile_size < tile_size
  claim 0 <= area.y - result.top * tile_size < tile_size
  claim 0 <= result.right * tile_size - (area.x + area.width) < tile_size
  claim 0 <= result.bottom * tile_size - (area.y + area.height) < tile_size

  Block {
    left: area.x / tile_size,
    top: area.y / tile_size,
    right: area.right().ceil_div(tile_size),
    bottom: area.bottom().ceil_div(tile_size),
  }
}

pub fn Block.of_tile(column: GridLine, row: GridLine) -> Block {
  require column < last_grid_line, row < last_grid_line

  Block { left: column, top: row, right: column + 1, bottom: row + 1 }
}

pub fn Block.width(self) -> Int { @right - @left }

pub fn Block.height(self) -> Int { @bottom - @top }

pub fn Block.tile_count(self) -> Int { @width() * @height() }

pub fn Block.overlaps(self, other: Block) -> Bool {
  @left < other.right and other.left < @right and @top < other.bottom and other.top < @bottom
}

pub spec fn Block.is_one_tile(self) -> Bool { @right == @left + 1 and @bottom == @top + 1 }

// Whether it has the tile at this position in reading order, in a grid that's `columns` wide.
pub spec fn Block.has_tile(self, index: Int, columns: Int) -> Bool {
  opaque

  columns > 0 and @left <= index % columns < @right and @top <= index / columns < @bottom
}

pub fn Block.contains(self, other: Block) -> Bool {
  @left <= other.left and other.right <= @right and @top <= other.top and other.bottom <= @bottom
}

pub spec fn avoids(block: Block, busy: [Block]) -> Bool {
  every other in busy { not other.overlaps(block) }
}

// The smallest block that holds both.
pub fn Block.join(self, other: Block) -> Block {
  Block {
    left: min(@left, other.left),
    top: min(@top, other.top),
    right: max(@right, other.right),
    bottom: max(@bottom, other.bottom),
  }
}

pub proof fn sharing_a_tile(a: Block, b: Block, index: Int, columns: Int) {
  about a.has_tile(index, columns), b.has_tile(index, columns)
  claim if a.has_tile(index, columns) and b.has_tile(index, columns) { a.overlaps(b) }
}

pub type Axis = across | down

pub fn Block.start(self, axis: Axis) -> GridLine {
  if axis is :across { @left } else { @top }
}

pub fn Block.end(self, axis: Axis) -> GridLine {
  if axis is :across { @right } else { @bottom }
}
