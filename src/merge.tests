import random
import ./change { Change }
import ./demand { Demand }
import ./waveform { Wear }

fn fresh_tile(block: Block, change: Change) -> Region<Demand> {
  Region { block, need: Demand { change, wear: Wear {}, first_request: 0 } }
}

fn sample_time(region: Region<Demand>) -> Duration {
  if region.need.change is :mono_to_mono { 120ms } else { 450ms }
}

// In a map, t is a tile of text, p is one of a photo, # is busy and a space ends a row. The result
// has a letter for each region, in reading order.
fn merged(map: Str, limit: Int) -> Text {
  require map.size <= 4096  // No picture is more tiles than this across or down.

  rows = map.split(' ').list()
  var tiles = List<Region<Demand>>(), busy = List<Block>()
  for y, row in rows {
    for x, mark in row.bytes {
      block = Block.of_tile(x, y)
      change: Change = if mark == 'p' { :to_any_gray } else { :mono_to_mono }
      if mark == '#' { busy.push(block) }
      if mark is 't' | 'p' { tiles.push(fresh_tile(block, change)) }
    }
  }

  regions = merge(edit tiles, busy, limit, sample_time)
    .sorted_by(region => (region.block.top, region.block.left))
  var drawn = ""
  for y, row in rows {
    if y > 0 { drawn.add(" ") }
    for x, mark in row.bytes {
      found = regions.find_where(region => region.block.overlaps(Block.of_tile(x, y)))
      drawn.push_char(Char(found.map(i => u8(65 + i)) else mark))
    }
  }

  drawn
}

test merged {
  "... ...", 4              => "... ..."
  "t.t. .t..", 4            => "AAA. AAA."
  "t.......t..........t", 3 => "A.......B..........C"
  "t.......t..........t", 2 => "AAAAAAAAA..........B"
  "t.......t..........t", 1 => "AAAAAAAAAAAAAAAAAAAA"
  "pptttt pptttt", 4        => "AABBBB AABBBB"
  "t.t t#t t.t", 1          => "A.B A#B A.B"
  "ttt t#t ttt", 1          => "ABC A#C ADC"
}

test "regions hold every tile once, fit them tightly and avoid busy blocks" (seed: u32, count: u8) {
  var rng = random.new(seed), busy = List<Block>(), tiles = List<Region<Demand>>()
  for _ in 0..rng.below(4) {
    (x, y) = (rng.below(20), rng.below(20))
    busy.push(Block.of_tile(x, y).join(Block.of_tile(x + rng.below(6), y + rng.below(6))))
  }

  for _ in 0..count {
    block = Block.of_tile(rng.below(24), rng.below(24))
    if busy.any(other => other.overlaps(block)) or tiles.any(tile => tile.block == block) {
      continue
    }

    wear = Wear { quick_updates: u16(rng.below(99)), ghost: u16(rng.below(99)) }
    need = Demand { change: Change.all[1 + rng.below(5)], wear, first_request: rng.below(99) }
    tiles.push(Region { block, need })
  }

  limit = 1 + rng.below(8)
  var scratch = copy tiles
  regions = merge(edit scratch, busy, limit, sample_time)
  if busy.is_empty() { expect regions.size <= limit }
  for tile in tiles {
    expect regions.count(region => region.block.overlaps(tile.block)) == 1
  }

  for region in regions {
    expect regions.count(other => other.block.overlaps(region.block)) == 1
    expect not busy.any(block => block.overlaps(region.block))

    inside = tiles.filter(tile => tile.block.overlaps(region.block))
    for axis in Axis.all {
      expect inside.map(tile => tile.block.start(axis)).min() == region.block.start(axis)
      expect inside.map(tile => tile.block.end(axis)).max() == region.block.end(axis)
    }

    expect inside.map(tile => Int(tile.need.change)).max() == Int(region.need.change)
    expect inside.map(tile => tile.need.wear.quick_updates).max() == region.need.wear.quick_updates
    expect inside.map(tile => tile.need.wear.ghost).max() == region.need.wear.ghost
    expect inside.map(tile => tile.need.first_request).min() == region.need.first_request
  }
}

// The gap has to be four tiles and an eighth of the whole.
test "a cut is made only if it saves enough" {
  (side, gap) = each((5, 6), (12, 8))
  (left, right) = ("t".repeat(side), ".".repeat(gap - 1) + "t".repeat(side))
  expect merged("{left}.{right}", 4).has('B')
  expect not merged("{left}t{right}", 4).has('B')
}

test "the last slot goes to the cut that saves the most" {
  expect merged("t......t............t........t", 3) == "AAAAAAAA............B........C"
  expect merged("t........t............t......t", 3) == "A........B............CCCCCCCC"
}

// The boxes around the clusters, found by joining any two groups that share a side until none do.
fn slow_clusters(tiles: [Block]) -> List<Block> {
  var groups = List<List<Block>>()
  for tile in tiles {
    joined = groups.filter(group => is_beside(tile, group)).flat_map(group => group) + [tile]
    groups.retain(group => not is_beside(tile, group))
    groups.push(joined)
  }

  groups.map(group => {
    var box = group[0]
    for tile in group { box = box.join(tile) }
    box
  })
}

fn is_beside(tile: Block, group: [Block]) -> Bool {
  group.any(other => (other.left - tile.left).abs() + (other.top - tile.top).abs() == 1)
}

test "no cluster of any shape is split to get around busy blocks that its box avoids" (seed: u32) {
  var rng = random.new(seed), blocks = List<Block>()
  busy = List.filled_by(1 + rng.below(3), _ => Block.of_tile(1 + rng.below(6), 1 + rng.below(6)))
  for _ in 0..rng.below(90) {
    tile = Block.of_tile(rng.below(8), rng.below(8))
    boxes = slow_clusters(blocks + [tile])
    if boxes.all(box => (boxes + busy).count(other => other.overlaps(box)) == 1) {
      blocks.push_unique(tile)
    }
  }

  // Nothing takes any time, so no cut saves any.
  clusters = slow_clusters(blocks)
  var tiles = blocks.map(block => fresh_tile(block, :to_mono))
  regions = merge(edit tiles, busy, clusters.size + rng.below(2), _ => 0s)
  for cluster in clusters { expect regions.any(region => region.block.contains(cluster)) }
}

test "clusters are kept whole even if no straight line runs between them" {
  expect merged("ttt.t ....t t.#.t t.... t.ttt", 4) == "AAA.B ....B C.#.B C.... C.DDD"
}

test "clusters that are kept whole still share a rectangle if they're close" {
  expect merged("ttttt.t ....... ..#.... ....... ttttttt", 4)
    == "AAAAAAA ....... ..#.... ....... BBBBBBB"
}

test "a cluster is still cut to save time, even if that leaves no slot to part the others" {
  expect merged("pptttt ...... ...#.. ...... tttttt", 3) == "AABBBB ...... ...#.. ...... CCCCCC"
  expect merged("ptttttt.#.t.......t ptttttt............", 3)
    == "ABBBBBB.#.CCCCCCCCC ABBBBBB............"
}
