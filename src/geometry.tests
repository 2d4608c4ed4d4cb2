import ./samples { rect }

test "rectangles that only touch don't overlap" {
  square = rect(10, 10, 10, 10)
  expect not square.overlaps(each(rect(20, 10, 5, 5), rect(10, 5, 5, 5)))
  expect square.overlaps(rect(19, 19, 5, 5))
}

test "a block covers every tile that an area touches" {
  expect Block.covering(rect(15, 16, 2, 16)) == Block { left: 0, top: 1, right: 2, bottom: 2 }
}

test "the rectangle that reaches farthest ends at the last grid line" {
  farthest = Block.covering(rect(65_535, 65_535, 65_535, 65_535))
  expect farthest.right == last_grid_line and farthest.bottom == last_grid_line
}
