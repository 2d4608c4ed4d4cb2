// How a position in the list of tiles relates to a place in the grid.

part of picture

spec fn is_rising(numbers: [Size]) -> Bool {
  every i in 0..numbers.size {
    every j in 0..i { numbers[j] < numbers[i] }
  }
}

spec fn lists_tiles_before(indexes: [Size], block: Block, columns: Int, end: Int) -> Bool {
  is_rising(indexes)
    and (every i in indexes { i < end and block.has_tile(i, columns) })
    and every i in 0..end {
      if block.has_tile(i, columns) { indexes.has(i) }
    }
}

// An area of whole tiles has a pixel exactly if it has that pixel's tile.
internal proof fn locating(picture: Picture, x: Int, y: Int) {
  spec index = picture.tile_at(x, y)
  spec columns = picture.columns()

  require 0 <= x < picture.width, 0 <= y < picture.height

  claim 0 <= index < picture.tiles.size
  claim every area: Rect {
    if picture.is_whole_tiles(area) {
      area.has(x, y) == Block.covering(area).has_tile(index, columns)
    }
  }
}
