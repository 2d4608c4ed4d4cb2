// Merges tiles, to be changed or cleaned, into a few rectangles.
//
// It starts with one box around them all. If that runs into a busy block, it's first parted into
// boxes that don't. Then boxes are cut in two along grid lines, wherever that saves enough, and
// each half shrinks to fit its tiles. So the boxes never overlap each other, and no tile is left
// out.

part clusters, proofs/merge

import ./geometry { Axis, Block, avoids, last_grid_line }

// A cut uses up a slot, so it has to save an eighth of its box's cost, and this much more. It's
// what four tiles cost at the quickest waveform.
const min_saving = 480
const min_saving_share = 8

// What a tile needs done. Merging never looks inside it.
pub trait Need: Plain + Equal {
  // What it takes to serve both. That stands in line where the earlier of them does.
  join(self, other: Self) -> Self

  // The lower this is, the longer it has waited.
  spec place_in_line(self) -> Int
}

// A block, and what its tiles need between them.
pub data Region<N: Need> { block: Block, need: N }

pub fn Region.join(self, other: Region<N>) -> Region<N> {
  Region { block: @block.join(other.block), need: @need.join(other.need) }
}

pub spec fn Region.covers(self, tile: Region<N>) -> Bool {
  @block.contains(tile.block) and @need.place_in_line() <= tile.need.place_in_line()
}

// It covers all these tiles, with nothing to spare.
pub spec fn Region.fits(self, tiles: [Region<N>]) -> Bool {
  opaque

  (every tile in tiles { @covers(tile) }) and @is_made_of(tiles)
}

// Each of its edges touches one of these tiles, and one inside it has waited as long as it says.
pub spec fn Region.is_made_of(self, tiles: [Region<N>]) -> Bool {
  (any tile in tiles { @covers(tile) and tile.block.left == @block.left })
    and (any tile in tiles { @covers(tile) and tile.block.top == @block.top })
    and (any tile in tiles { @covers(tile) and tile.block.right == @block.right })
    and (any tile in tiles { @covers(tile) and tile.block.bottom == @block.bottom })
    and (any tile in tiles {
      @covers(tile) and tile.need.place_in_line() == @need.place_in_line()
    })
}

// Each is a single tile, and none lies in a busy block.
pub spec fn are_ready<N: Need>(tiles: [Region<N>], busy: [Block]) -> Bool {
  every tile in tiles { tile.block.is_one_tile() and avoids(tile.block, busy) }
}

pub spec fn are_apart<N: Need>(regions: [Region<N>]) -> Bool {
  every i, first in regions {
    every j, second in regions { i == j or not first.block.overlaps(second.block) }
  }
}

// The regions don't overlap each other or a busy block, and every tile is in one. None is larger,
// or has waited longer, than its tiles make it.
pub spec fn is_cover<N: Need>(regions: [Region<N>], tiles: [Region<N>], busy: [Block]) -> Bool {
  are_apart(regions)
    and (every region in regions { avoids(region.block, busy) and region.is_made_of(tiles) })
    and (every tile in tiles {
      any region in regions { region.covers(tile) }
    })
}

data Cut<N: Need> { axis: Axis, line: Int, before: Region<N>, after: Region<N>, saving: Int }

// A box around `tiles[from..to]`, and the cut that it would get next.
data Group<N: Need> { from: Size, to: Size, region: Region<N>, cut: Cut<N>? = none }

// Covers the tiles with regions. If no busy block is in their way, there are at most `limit`.
// Otherwise there may be more, even where fewer would do. `time_for` says how long a region would
// take to draw. The tiles are left in a new order.
pub fn merge<N: Need>(
  edit tiles: [Region<N>],
  busy: [Block],
  limit: Int,
  time_for: fn(Region<N>) -> Duration,
) -> List<Region<N>> {
  proved require are_ready(tiles, busy)
  claim is_cover(result, old tiles, busy)
  claim if busy.size == 0 { result.size <= max(limit, 1) }
  claim terminates

  if tiles.is_empty() { return [] }
  whole = Group { from: 0, to: tiles.size, region: box_around(tiles) }
  groups = if busy.any(block => block.overlaps(whole.region.block)) {
    group_around(edit tiles, whole, busy, limit, time_for)
  } else {
    cut_for_savings(edit tiles, [whole], limit, time_for)
  }

  proof covers_all(groups, tiles, old tiles, busy)
  groups.map(group => group.region)
}

pub fn box_around<N: Need>(tiles: [Region<N>]) -> Region<N> {
  require tiles.size > 0
  claim result.fits(tiles)

  var whole = tiles[0]
  for tile in tiles { whole = whole.join(tile) }
  whole
}

// There are two ways to get around busy blocks. Cutting along their edges always works, but can
// leave a cluster in scraps. When it does, the clusters get boxes of their own instead, provided
// that they're few and well apart.
fn group_around<N: Need>(
  edit tiles: [Region<N>],
  whole: Group<N>,
  busy: [Block],
  limit: Int,
  time_for: fn(Region<N>) -> Duration,
) -> List<Group<N>> {
  proved require are_ready(tiles, busy), is_partition([whole], tiles)
  claim is_permutation(tiles, old tiles) and is_partition(result, tiles)
  claim every group in result { avoids(group.region.block, busy) }
  claim terminates

  pieces = cut_along_edges(edit tiles, whole, busy, time_for)
  by_edges = cut_for_savings(edit tiles, pieces, limit, time_for)

  // This has to follow the cuts, since the order that they leave the tiles in breaks ties.
  clusters = find_clusters(tiles, busy, limit) else return by_edges

  // A cluster is never split to get around something, but it may be split to save time.
  is_split_by_an_edge = splits_any(pieces, clusters)
  if not is_split_by_an_edge and not splits_for_nothing(by_edges, clusters, time_for) {
    return by_edges
  }

  boxes = group_by_box(edit tiles, share_boxes(clusters, busy, time_for))
  cut_for_savings(edit tiles, boxes, limit, time_for)
}

// Makes only the cuts that it takes to get around the busy blocks.
fn cut_along_edges<N: Need>(
  edit tiles: [Region<N>],
  whole: Group<N>,
  busy: [Block],
  time_for: fn(Region<N>) -> Duration,
) -> List<Group<N>> {
  proved require are_ready(tiles, busy), is_partition([whole], tiles)
  claim is_permutation(tiles, old tiles) and is_partition(result, tiles)
  claim every group in result { avoids(group.region.block, busy) }
  claim terminates

  var blocked: List<Group<N>> = [whole]
  var groups = List<Group<N>>()
  while blocked.pop() is some(group) {
    invariant is_permutation(tiles, old tiles) and are_ready(tiles, busy)
    invariant is_partition(groups + blocked, tiles)
    invariant every done in groups { avoids(done.region.block, busy) }
    decreases blocked.sum(each => each.weight())

    prove is_partition(groups + blocked + [group], tiles)
    proof last_fits(groups + blocked, group, tiles)
    if busy.first_where(block => block.overlaps(group.region.block)) is some(obstacle) {
      proof obstacle_has_edge_inside(group, tiles, busy, obstacle)
      cut = best_cut(tiles, group, obstacle, time_for) else never
      spec before = tiles
      halves = split(edit tiles, group, cut)
      proof splitting_last(groups + blocked, group, halves, before, tiles)
      blocked.extend(halves)
    } else {
      proof reordering(groups, blocked, [group], tiles)
      groups.push(group)
    }
  }

  groups
}

// Makes the cuts that save the most, while there's room for more groups.
fn cut_for_savings<N: Need>(
  edit tiles: [Region<N>],
  take uncut: List<Group<N>>,
  limit: Int,
  time_for: fn(Region<N>) -> Duration,
) -> List<Group<N>> {
  proved require is_partition(uncut, tiles), are_single(tiles)
  claim is_permutation(tiles, old tiles) and is_partition(result, tiles)
  claim lie_within(result, old uncut)
  claim result.size <= max(limit, old uncut.size)
  claim terminates

  // The groups before `priced` already know their cuts.
  var groups = take uncut, priced = 0
  while groups.size < limit {
    invariant is_permutation(tiles, old tiles) and are_single(tiles) and is_partition(groups, tiles)
    decreases limit - groups.size

    for i in priced..groups.size { groups[i].cut = worthwhile_cut(tiles, groups[i], time_for) }
    best = groups.find_max_by(group => group.cut?.saving else 0) else break
    cut = groups[best].cut else break
    chosen = groups.remove(best)
    priced = groups.size
    spec before = tiles
    halves = split(edit tiles, chosen, cut)
    proof splitting_last(groups, chosen, halves, before, tiles)
    groups.extend(halves)
  }

  groups
}

// How much of the panel a region ties up, in tiles times milliseconds. Making this small keeps
// distant changes apart, and keeps a photo or a worn tile from slowing the text beside it.
fn cost<N: Need>(region: Region<N>, time_for: fn(Region<N>) -> Duration) -> Int {
  region.block.tile_count() * time_for(region).ms()
}

fn worthwhile_cut<N: Need>(
  tiles: [Region<N>],
  group: Group<N>,
  time_for: fn(Region<N>) -> Duration,
) -> Cut<N>? {
  proved require group.fits(tiles), are_single(tiles)
  claim if result is some(cut) { cut.divides(tiles[group.from..group.to]) }

  cut = try best_cut(tiles, group, none, time_for)
  if saves_enough(cut.saving, group.region, time_for) { cut } else { none }
}

fn saves_enough<N: Need>(
  saving: i128,
  box: Region<N>,
  time_for: fn(Region<N>) -> Duration,
) -> Bool {
  saving >= min_saving + cost(box, time_for) / min_saving_share
}

// The cut that saves the most. With an obstacle, it has to run along one of that block's edges.
fn best_cut<N: Need>(
  tiles: [Region<N>],
  group: Group<N>,
  obstacle: Block?,
  time_for: fn(Region<N>) -> Duration,
) -> Cut<N>? {
  proved require group.fits(tiles), are_single(tiles)
  claim if result is some(cut) { cut.divides(tiles[group.from..group.to]) }
  claim if obstacle is some(block) and has_edge_inside(block, group.region.block) {
    result is not none
  }

  members = tiles[group.from..group.to]
  across = best_cut_along(:across, members, group.region, obstacle, time_for)
  down = best_cut_along(:down, members, group.region, obstacle, time_for) else return across
  if across is some(cut) and cut.saving >= down.saving { cut } else { down }
}

fn best_cut_along<N: Need>(
  axis: Axis,
  tiles: [Region<N>],
  box: Region<N>,
  obstacle: Block?,
  time_for: fn(Region<N>) -> Duration,
) -> Cut<N>? {
  proved require box.fits(tiles), are_single(tiles)
  claim if result is some(cut) { cut.divides(tiles) }
  claim if obstacle is some(block)
      and has_edge_between(block, axis, box.block.start(axis), box.block.end(axis)) {
    result is not none
  }

  start = box.block.start(axis)
  spec end = box.block.end(axis)
  strips = strips_of(tiles, box.block, axis)

  // rest[i] joins the strips from i on.
  var rest = copy strips
  for i in reverse 1..rest.size {
    invariant every k in 0..i - 1 { rest[k] == strips[k] }
    invariant every k in i - 1..rest.size { rest[k] == joined(tiles, axis, start + k, end) }

    proof joining(tiles, axis, start + i - 1, start + i, end)
    if rest[i] is some(later) { absorb(edit rest[i - 1], later) }
  }

  uncut = cost(box, time_for)
  var best: Cut<N>? = none, passed: Region<N>? = none
  for i, strip in strips {
    invariant passed == joined(tiles, axis, start, start + i)
    invariant if obstacle is some(block) and has_edge_between(block, axis, start, start + i) {
      best is not none
    }

    line = start + i
    proof sides_fit(tiles, box, axis, line)
    if may_cut_at(axis, line, obstacle) and passed is some(before) and rest[i] is some(after) {
      saving = uncut - cost(before, time_for) - cost(after, time_for)
      if best is not some(so_far) or saving > so_far.saving {
        best = Cut { axis, line, before, after, saving }
      }
    }

    proof joining(tiles, axis, start, line, line + 1)
    if strip is some(region) { absorb(edit passed, region) }
  }

  best
}

// Joins the tiles in each of a box's columns, or each of its rows.
fn strips_of<N: Need>(tiles: [Region<N>], box: Block, axis: Axis) -> List<Region<N>?> {
  spec first = box.start(axis)

  proved require first < box.end(axis)
  proved require every tile in tiles { first <= tile.block.start(axis) < box.end(axis) }
  claim result.size == box.end(axis) - first
  claim every i, strip in result { strip == joined(tiles, axis, first + i, first + i + 1) }

  start = box.start(axis)
  var strips = List<Region<N>?>.filled(box.end(axis) - start, none)
  for done, tile in tiles {
    invariant every i, strip in strips {
      strip == joined(tiles[..done], axis, start + i, start + i + 1)
    }

    absorb(edit strips[tile.block.start(axis) - start], tile)
  }

  strips
}

fn may_cut_at(axis: Axis, line: Int, obstacle: Block?) -> Bool {
  block = obstacle else return true
  line == block.start(axis) or line == block.end(axis)
}

inline fn absorb<N: Need>(edit total: Region<N>?, region: Region<N>) {
  total = if total is some(so_far) { so_far.join(region) } else { region }
}

// Moves the group's tiles to their sides of the cut, and returns the two halves.
fn split<N: Need>(edit tiles: [Region<N>], group: Group<N>, cut: Cut<N>) -> [Group<N>; 2] {
  proved require group.fits(tiles), are_single(tiles), cut.divides(tiles[group.from..group.to])
  claim is_split(group, result, old tiles, tiles)

  middle = gather(edit tiles, group.from, group.to, tile => tile.start(cut.axis) < cut.line)
  proof halving(group, cut, middle, old tiles, tiles)
  [
    Group { from: group.from, to: middle, region: cut.before },
    Group { from: middle, to: group.to, region: cut.after },
  ]
}

// Moves those of `tiles[from..to]` that belong in front to the front, and returns where they end.
fn gather<N: Need>(
  edit tiles: [Region<N>],
  from: Size,
  to: Size,
  belongs_in_front: pure fn(Block) -> Bool,
) -> Size {
  proved require from <= to <= tiles.size
  claim is_shuffled(old tiles, tiles, from, to) and from <= result <= to
  claim every k in from..to { belongs_in_front(tiles[k].block) == (k < result) }

  var middle = from
  for i in from..to {
    // Of the tiles that have been looked at, those that belong in front are before `middle`.
    invariant every k in from..i { belongs_in_front(tiles[k].block) == (k < middle) }

    if belongs_in_front(tiles[i].block) {
      proof swapping(old tiles, tiles, from, to, i, middle)
      tiles.swap(i, middle)
      middle += 1
    }
  }

  middle
}
