// How a position in the list of tiles relates to a place in the grid.

part of picture

spec fn is_rising(numbers: [Size]) -> Bool {
  every i in 0..numbers.size {
    every j in 0..i { numbers[j] < numbers[i] }
  }
}

spec fn lists_tiles_before(indexes: [Size], block: Block, columns: Int, end: Int) -> Bool {
  is_rising(indexes)
    and (every i in indexes { i < end and block.has_tile(i, columns) })
    and every i in 0..end {
      if block.has_tile(i, columns) { indexes.has(i) }
    }
}

proof fn listing(indexes: [Size], block: Block, columns: Int, row: Int, column: Int) {
  spec index = row * columns + column

  require block.left <= column < block.right <= columns <= 4096, block.top <= row < block.bottom
  require lists_tiles_before(indexes, block, columns, index)

  claim lists_tiles_before(indexes + [index], block, columns, index + 1)

  prove index / columns == row and index % columns == column
}

proof fn skipping(indexes: [Size], block: Block, columns: Int, row: Int, from: Int, to: Int) {
  require 0 <= row, 0 <= from <= to <= columns, to <= block.left or block.right <= from
  require lists_tiles_before(indexes, block, columns, row * columns + from)
  claim lists_tiles_before(indexes, block, columns, row * columns + to)

  prove every i in row * columns + from..row * columns + to { not block.has_tile(i, columns) } by {
    prove i / columns == row
  }
}

// An area of whole tiles has a pixel exactly if it has that pixel's tile.
internal proof fn locating(picture: Picture, x: Int, y: Int) {
  spec index = picture.tile_at(x, y)
  spec columns = picture.columns()

  require 0 <= x < picture.width, 0 <= y < picture.height

  claim 0 <= index < picture.tiles.size
  claim every area: Rect {
    if picture.is_whole_tiles(area) {
      area.has(x, y) == Block.covering(area).has_tile(index, columns)
    }
  }

  prove index / columns == y / tile_size and index % columns == x / tile_size
}
