// Why merging gives a cover. The groups always divide the list of tiles between them, and each box
// fits its own tiles tightly. So a busy block that a box overlaps has an edge with tiles on both
// sides, and a cut there leaves two smaller groups.

part of merge

spec fn are_single<N: Need>(tiles: [Region<N>]) -> Bool {
  every tile in tiles { tile.block.is_one_tile() }
}

// The box around the tiles that lie between two grid lines.
spec fn joined<N: Need>(tiles: [Region<N>], axis: Axis, from: Int, to: Int) -> Region<N>? {
  last = tiles.last() else return none
  rest = joined(tiles[..tiles.size - 1], axis, from, to)
  if from <= last.block.start(axis) < to { either(rest, last) } else { rest }
}

spec fn either<N: Need>(first: Region<N>?, second: Region<N>?) -> Region<N>? {
  a = first else return second
  b = second else return first
  a.join(b)
}

proof fn joining<N: Need>(tiles: [Region<N>], axis: Axis, from: Int, middle: Int, to: Int) {
  require from <= middle <= to
  claim joined(tiles, axis, from, to)
    == either(joined(tiles, axis, from, middle), joined(tiles, axis, middle, to))

  if tiles.size > 0 { joining(tiles[..tiles.size - 1], axis, from, middle, to) }
}

// The region covers just the tiles between two grid lines, and lies between them too.
spec fn Region.fits_between(self, tiles: [Region<N>], axis: Axis, from: Int, to: Int) -> Bool {
  opaque

  from <= @block.start(axis)
    and @block.end(axis) <= to
    and @is_made_of(tiles)
    and every tile in tiles {
      if from <= tile.block.start(axis) < to { @covers(tile) }
    }
}

proof fn joined_fits<N: Need>(tiles: [Region<N>], axis: Axis, from: Int, to: Int) {
  require are_single(tiles)
  claim match joined(tiles, axis, from, to) {
    some(region) => region.fits_between(tiles, axis, from, to)
    none => every tile in tiles { not (from <= tile.block.start(axis) < to) }
  }

  if tiles.size > 0 { joined_fits(tiles[..tiles.size - 1], axis, from, to) }
}

spec fn Cut.divides(self, tiles: [Region<N>]) -> Bool {
  opaque

  @before.fits_between(tiles, @axis, 0, @line)
    and @after.fits_between(tiles, @axis, @line, last_grid_line)
}

// Any line inside a tight box has tiles on both sides.
proof fn sides_fit<N: Need>(tiles: [Region<N>], box: Region<N>, axis: Axis, line: Int) {
  spec start = box.block.start(axis)
  spec end = box.block.end(axis)

  require box.fits(tiles), are_single(tiles), start <= line < end

  claim (joined(tiles, axis, start, line) is not none) == (start < line)
  claim if joined(tiles, axis, start, line) is some(before) {
    before.fits_between(tiles, axis, 0, line)
  }

  claim joined(tiles, axis, line, end) is some(after)
    and after.fits_between(tiles, axis, line, last_grid_line)

  joined_fits(tiles, axis, start, line)
}

spec fn has_edge_between(obstacle: Block, axis: Axis, from: Int, to: Int) -> Bool {
  from < obstacle.start(axis) < to or from < obstacle.end(axis) < to
}

spec fn has_edge_inside(obstacle: Block, box: Block) -> Bool {
  not obstacle.contains(box) and obstacle.overlaps(box)
}

spec fn Group.fits(self, tiles: [Region<N>]) -> Bool {
  @from < @to <= tiles.size
    and @region.fits(tiles[@from..@to])
    and if @cut is some(cut) { cut.divides(tiles[@from..@to]) }
}

// A split or a box that's done lowers the total of this over the boxes that remain.
spec fn Group.weight(self) -> Int { max(2 * (@to - @from) - 1, 0) }

spec fn Group.is_apart_from(self, other: Group<N>) -> Bool {
  (@to <= other.from or other.to <= @from) and not @region.block.overlaps(other.region.block)
}

spec fn is_partition<N: Need>(groups: [Group<N>], tiles: [Region<N>]) -> Bool {
  opaque

  (every group in groups { group.fits(tiles) })
    and (every i, first in groups {
      every j, second in groups { i == j or first.is_apart_from(second) }
    })
    and every k in 0..tiles.size { is_grouped(k, groups) }
}

spec fn is_grouped<N: Need>(k: Int, groups: [Group<N>]) -> Bool {
  any group in groups { group.from <= k < group.to }
}

spec fn lie_within<N: Need>(groups: [Group<N>], outer: [Group<N>]) -> Bool {
  every group in groups {
    any other in outer { other.region.block.contains(group.region.block) }
  }
}

// Only `from..to` has changed, and only in its order.
spec fn is_shuffled<N: Need>(before: [Region<N>], after: [Region<N>], from: Int, to: Int) -> Bool {
  0 <= from <= to <= before.size
    and after.size == before.size
    and is_permutation(after, before)
    and is_permutation(after[from..to], before[from..to])
    and every k in 0..before.size { from <= k < to or after[k] == before[k] }
}

proof fn swapping<N: Need>(
  before: [Region<N>],
  after: [Region<N>],
  from: Int,
  to: Int,
  i: Int,
  j: Int,
) {
  require is_shuffled(before, after, from, to), from <= i < to, from <= j < to
  claim is_shuffled(before, after.swapped(i, j), from, to)
}

spec fn is_split<N: Need>(
  group: Group<N>,
  halves: [Group<N>],
  before: [Region<N>],
  after: [Region<N>],
) -> Bool {
  halves.size == 2
    and is_shuffled(before, after, group.from, group.to)
    and halves[0].from == group.from
    and halves[0].to == halves[1].from
    and halves[1].to == group.to
    and halves[0].is_apart_from(halves[1])
    and every half in halves {
      half.fits(after) and group.region.block.contains(half.region.block)
    }
}

proof fn halving<N: Need>(
  group: Group<N>,
  cut: Cut<N>,
  middle: Int,
  before: [Region<N>],
  after: [Region<N>],
) {
  require group.fits(before), are_single(before), cut.divides(before[group.from..group.to])
  require is_shuffled(before, after, group.from, group.to), group.from <= middle <= group.to
  require every k in group.from..middle { after[k].block.start(cut.axis) < cut.line }
  require every k in middle..group.to { after[k].block.start(cut.axis) >= cut.line }
  claim group.from < middle < group.to
  claim cut.before.fits(after[group.from..middle]) and cut.after.fits(after[middle..group.to])
  claim not cut.before.block.overlaps(cut.after.block)
  claim group.region.block.contains(cut.before.block)
    and group.region.block.contains(cut.after.block)

  members = before[group.from..group.to]
  side_fits(cut.before, members, after[group.from..middle], cut.axis, 0, cut.line)
  side_fits(cut.after, members, after[middle..group.to], cut.axis, cut.line, last_grid_line)
  stays_inside(cut.before, members, group.region.block)
}

proof fn side_fits<N: Need>(
  region: Region<N>,
  tiles: [Region<N>],
  side: [Region<N>],
  axis: Axis,
  from: Int,
  to: Int,
) {
  require region.fits_between(tiles, axis, from, to), are_single(tiles)
  require every tile in side { tiles.has(tile) and from <= tile.block.start(axis) < to }
  require every tile in tiles {
    if from <= tile.block.start(axis) < to { side.has(tile) }
  }

  claim region.fits(side) and side.size > 0
}

proof fn stays_inside<N: Need>(region: Region<N>, tiles: [Region<N>], bounds: Block) {
  require region.is_made_of(tiles), every tile in tiles { bounds.contains(tile.block) }
  claim bounds.contains(region.block)
}

proof fn last_fits<N: Need>(rest: [Group<N>], group: Group<N>, tiles: [Region<N>]) {
  require is_partition(rest + [group], tiles)
  claim group.fits(tiles)
}

proof fn obstacle_has_edge_inside<N: Need>(
  group: Group<N>,
  tiles: [Region<N>],
  busy: [Block],
  obstacle: Block,
) {
  require group.fits(tiles), are_ready(tiles, busy), busy.has(obstacle)
  claim not obstacle.contains(group.region.block)
}

proof fn reordering<N: Need>(a: [Group<N>], b: [Group<N>], c: [Group<N>], tiles: [Region<N>]) {
  require is_partition(a + b + c, tiles)
  claim is_partition(a + c + b, tiles)
}

proof fn splitting_last<N: Need>(
  rest: [Group<N>],
  group: Group<N>,
  halves: [Group<N>],
  before: [Region<N>],
  after: [Region<N>],
) {
  require is_partition(rest + [group], before), is_split(group, halves, before, after)
  claim is_partition(rest + halves, after)
}

// The groups divide the tiles before `from` among the boxes that are done, and the other tiles are
// in the other boxes.
spec fn is_boxed<N: Need>(
  groups: [Group<N>],
  tiles: [Region<N>],
  from: Int,
  boxes: [Region<N>],
  done: Int,
) -> Bool {
  require 0 <= from <= tiles.size, 0 <= done <= boxes.size

  (every group in groups { group.to <= from and group.cut is none and group.fits(tiles) })
    and (every group in groups {
      any j in 0..done { boxes[j].block.contains(group.region.block) }
    })
    and (every i, first in groups {
      every j, second in groups { i == j or first.is_apart_from(second) }
    })
    and (every k in 0..from { is_grouped(k, groups) })
    and every k in from..tiles.size {
      any j in done..boxes.size { boxes[j].block.contains(tiles[k].block) }
    }
}

proof fn covers_all<N: Need>(
  groups: [Group<N>],
  tiles: [Region<N>],
  original: [Region<N>],
  busy: [Block],
) {
  require is_partition(groups, tiles), is_permutation(tiles, original)
  require every group in groups { avoids(group.region.block, busy) }
  claim is_cover(groups.map(group => group.region), original, busy)

  permutation_has_same_items(tiles, original)
}
