// In a map, # is a tile and a space ends a row. The result has a letter for each block.
fn coalesced(map: Str) -> Text {
  require map.size <= 4096  // No picture is more tiles than this across or down.

  rows = map.split(' ').list()
  var tiles = List<Block>()
  for y, row in rows {
    for x, mark in row.bytes {
      if mark == '#' { tiles.push(Block.of_tile(x, y)) }
    }
  }

  blocks = coalesce(tiles)
  var drawn = ""
  for y, row in rows {
    if y > 0 { drawn.add(" ") }
    for x in 0..row.size {
      found = blocks.find_where(block => block.overlaps(Block.of_tile(x, y)))
      drawn.push_char(Char(found.map(i => u8(65 + i % 26)) else '.'))
    }
  }

  drawn
}

test coalesced {
  "... ..."         => "... ..."
  "### ###"         => "AAA AAA"
  "##.# ##.# ...#"  => "AA.B AA.B ...B"
  "#.# .#. #.#"     => "A.B .C. D.E"
  "## .. ##"        => "AA .. BB"
  "#.. ##. ##. .##" => "A.. BB. BB. .CC"
  "### #.# #.# ###" => "AAA B.C B.C DDD"
}

test "each tile is in one block, and the blocks hold nothing else" (rows: [u8; 6]) {
  var tiles = List<Block>()
  for y, row in rows {
    for x in 0..8 {
      if ((row >> x) & 1) == 1 { tiles.push(Block.of_tile(x, y)) }
    }
  }

  blocks = coalesce(tiles)
  expect blocks.sum(block => block.tile_count()) == tiles.size
  for tile in tiles { expect blocks.count(block => block.overlaps(tile)) == 1 }
}
