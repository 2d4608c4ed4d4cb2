// Merges changed tiles into a few rectangles.
//
// It starts with one box around them all, and cuts boxes in two along grid lines, shrinking each
// half to fit its tiles. So the boxes never overlap each other, and no tile is left out.
import ./change { Change, harder }
import ./geometry { Axis, Block }
import ./waveform { Wear }

// A cut uses up a slot, so it has to save an eighth of its box's cost, and this much more. It's
// what four tiles cost at the quickest waveform.
const min_saving = 480
const min_saving_share = 8

// A block with the worst that any of its tiles brings: the hardest change, the most wear and the
// longest wait. `since` counts up with each request to the planner.
pub data Region { block: Block, change: Change, wear: Wear, since: Int }

pub fn Region.join(self, other: Region) -> Region {
  Region {
    block: @block.join(other.block),
    change: harder(@change, other.change),
    wear: @wear.worst(other.wear),
    since: min(@since, other.since),
  }
}

data Cut { axis: Axis, line: Int, before: Region, after: Region, saving: Int }

// A box around `tiles[from..to]`, and the cut that it would get next.
data Group { from: Size, to: Size, region: Region, cut: Cut? = none }

// Covers the tiles with regions that overlap neither each other nor a busy block. There are at most
// `limit`, unless it takes more to get around the busy blocks. `time_for` says how long a region
// would take to draw.
//
// Each of `tiles` is a different single tile, outside the busy blocks. They're left in a new order.
pub fn merge(
  edit tiles: [Region],
  busy: [Block],
  limit: Int,
  time_for: fn(Region) -> Duration,
) -> List<Region> {
  var whole = tiles.first() else return []
  for tile in tiles { whole = whole.join(tile) }

  // First come the cuts that have to be made.
  var blocked: List<Group> = [Group { from: 0, to: tiles.size, region: whole }]
  var groups = List<Group>()
  while blocked.pop() is some(group) {
    if busy.first_where(block => block.overlaps(group.region.block)) is some(obstacle) {
      cut = best_cut(tiles, group, obstacle, time_for) else panic("a waiting tile is busy")
      blocked.extend(split(edit tiles, group, cut))
    } else {
      groups.push(group)
    }
  }

  // Then come those that save the most. The groups before `priced` already know their cuts.
  var priced = 0
  while groups.size < limit {
    for edit group in groups[priced..] { group.cut = worthwhile_cut(tiles, group, time_for) }
    best = groups.find_max_by(group => group.cut?.saving else 0) else break
    cut = groups[best].cut else break
    chosen = groups.remove(best)
    priced = groups.size
    groups.extend(split(edit tiles, chosen, cut))
  }

  groups.map(group => group.region)
}

// How much of the panel a region ties up, in tiles times milliseconds. Making this small keeps
// distant changes apart, and keeps a photo or a worn tile from slowing the text beside it.
fn cost(region: Region, time_for: fn(Region) -> Duration) -> Int {
  region.block.tile_count() * time_for(region).ms()
}

fn worthwhile_cut(tiles: [Region], group: Group, time_for: fn(Region) -> Duration) -> Cut? {
  cut = try best_cut(tiles, group, none, time_for)
  if cut.saving >= min_saving + cost(group.region, time_for) / min_saving_share {
    cut
  } else {
    none
  }
}

// The cut that saves the most. With an obstacle, it has to run along one of that block's edges.
fn best_cut(
  tiles: [Region],
  group: Group,
  obstacle: Block?,
  time_for: fn(Region) -> Duration,
) -> Cut? {
  box = group.region.block
  uncut = cost(group.region, time_for)
  var best: Cut? = none
  for axis in Axis.all {
    start = box.start(axis)
    var strips = List<Region?>.filled(box.end(axis) - start, none)
    for tile in tiles[group.from..group.to] {
      absorb(edit strips[tile.block.start(axis) - start], tile)
    }

    // rest[i] joins the strips from i on.
    var rest = copy strips
    for i in reverse 1..rest.size {
      if rest[i] is some(later) { absorb(edit rest[i - 1], later) }
    }

    var passed: Region? = none
    for i, strip in strips {
      line = start + i
      if may_cut_at(axis, line, obstacle) and passed is some(before) and rest[i] is some(after) {
        saving = uncut - cost(before, time_for) - cost(after, time_for)
        if saving > (best?.saving else Int.min_value()) {
          best = Cut { axis, line, before, after, saving }
        }
      }

      if strip is some(region) { absorb(edit passed, region) }
    }
  }

  best
}

fn may_cut_at(axis: Axis, line: Int, obstacle: Block?) -> Bool {
  block = obstacle else return true
  line == block.start(axis) or line == block.end(axis)
}

inline fn absorb(edit total: Region?, region: Region) {
  total = if total is some(so_far) { so_far.join(region) } else { region }
}

// Moves the group's tiles to their sides of the cut, and returns the two halves.
fn split(edit tiles: [Region], group: Group, cut: Cut) -> [Group; 2] {
  var middle = group.from
  for i in group.from..group.to {
    if tiles[i].block.start(cut.axis) < cut.line {
      tiles.swap(i, middle)
      middle += 1
    }
  }

  [
    Group { from: group.from, to: middle, region: cut.before },
    Group { from: middle, to: group.to, region: cut.after },
  ]
}
