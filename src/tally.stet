// Counts the marked tiles in a block, in the same time for a block of any size.
import ./geometry { Block, GridLine }

// For each corner of a tile in `box`, in reading order, `sums` has the number of marked tiles that
// lie both above it and to its left.
pub type Tally { box: Block, sums: List<Size> }
  claim @box.width() >= 0 and @box.height() >= 0
  claim @sums.size == (@box.width() + 1) * (@box.height() + 1)

// Looks at just a box of the tiles, which are in reading order, in a grid that's `columns` wide.
pub fn Tally.new<T>(tiles: [T], columns: Size, box: Block, is_marked: fn(T) -> Bool) -> Tally {
  proved require box.left <= box.right <= columns, box.top <= box.bottom
  proved require box.bottom * columns <= tiles.size

  stride = box.width() + 1
  var sums = List<Size>.filled(stride, 0)
  sums.reserve(stride * box.height())
  for row in box.top..box.bottom {
    invariant sums.size == stride * (row - box.top + 1) and every i, sum in sums { sum <= i }

    var in_row = 0
    sums.push(0)
    for column in box.left..box.right {
      invariant sums.size == stride * (row - box.top + 1) + column - box.left + 1
      invariant 0 <= in_row <= column - box.left and every i, sum in sums { sum <= i }

      if is_marked(tiles[row * columns + column]) { in_row += 1 }
      sums.push(sums[sums.size - stride] + in_row)
    }
  }

  Tally { box, sums }
}

pub fn Tally.count(self, block: Block) -> Int {
  Block { left, top, right, bottom } = block
  @before(right, bottom) - @before(left, bottom) - @before(right, top) + @before(left, top)
}

// The marked tiles that lie above and to the left of a corner. None outside the box is marked.
fn Tally.before(self, column: GridLine, row: GridLine) -> Size {
  x = (column - @box.left).clamp(0, @box.width())
  y = (row - @box.top).clamp(0, @box.height())
  @sums[y * (@box.width() + 1) + x]
}
