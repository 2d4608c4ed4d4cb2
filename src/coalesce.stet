// Joins tiles into larger blocks that hold exactly those tiles. `merge` cuts along the edges of the
// blocks that are in its way, so it makes fewer cuts around a few large ones.
import ./geometry { Axis, Block, avoids, last_grid_line }

// Given tiles in reading order, a rectangle of them that stands alone becomes one block.
pub fn coalesce(tiles: [Block]) -> List<Block> {
  claim are_same_ground(result, tiles)

  join_along(:down, join_along(:across, tiles))
}

// Whatever runs into one of the lists runs into the other.
pub spec fn are_same_ground(first: [Block], second: [Block]) -> Bool {
  every block: Block {
    if block.left < block.right and block.top < block.bottom {
      avoids(block, first) == avoids(block, second)
    }
  }
}

// Joins each block to the one before it in its row, or in its column, if they make a rectangle.
fn join_along(axis: Axis, blocks: [Block]) -> List<Block> {
  claim are_same_ground(result, blocks)

  var joined = List<Block>()

  // For each grid line, where in `joined` the latest block is that has its side on that line.
  var latest = List<Size?>.filled(last_grid_line + 1, none)
  for block in blocks {
    line = block.start(other(axis))
    if latest[line] is some(i) and leads_into(joined[i], block, axis) {
      joined[i] = joined[i].join(block)
    } else {
      latest[line] = joined.size
      joined.push(block)
    }
  }

  joined
}

fn leads_into(first: Block, second: Block, axis: Axis) -> Bool {
  first.start(axis) < first.end(axis)
    and first.end(axis) == second.start(axis) < second.end(axis)
    and first.start(other(axis)) == second.start(other(axis))
    and first.end(other(axis)) == second.end(other(axis))
}

fn other(axis: Axis) -> Axis {
  if axis is :across { :down } else { :across }
}
