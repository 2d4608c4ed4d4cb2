// Gets around busy blocks by keeping clusters whole. A cluster is a set of tiles that are joined
// along their sides. Better cuts wouldn't do, since no straight line parts four clusters that lie
// like a pinwheel.

part of merge

// The boxes don't overlap each other or a busy block, and every tile is in one.
spec fn are_clear_boxes<N: Need>(boxes: [Region<N>], tiles: [Region<N>], busy: [Block]) -> Bool {
  are_apart(boxes) and (every box in boxes { avoids(box.block, busy) }) and every tile in tiles {
    any box in boxes { box.block.contains(tile.block) }
  }
}

// The box around each cluster, in the order of their first tiles. It's none if there are more than
// `limit`, or if one runs into another or a busy block. A tile that lies in an earlier cluster's
// box counts as part of that cluster.
fn find_clusters<N: Need>(tiles: [Region<N>], busy: [Block], limit: Int) -> List<Region<N>>? {
  proved require tiles.size > 0, are_single(tiles)
  claim if result is some(clusters) { are_clear_boxes(clusters, tiles, busy) }
  claim terminates

  var unvisited = Grid(tiles), clusters = List<Region<N>>()
  for tile in tiles {
    if clusters.any(cluster => cluster.block.contains(tile.block)) { continue }
    if clusters.size >= limit { return none }
    found = unvisited.take_cluster(tile)
    if runs_into(found.block, clusters) or busy.any(block => block.overlaps(found.block)) {
      return none
    }

    clusters.push(found)
  }

  clusters
}

fn runs_into<N: Need>(block: Block, regions: [Region<N>]) -> Bool {
  regions.any(region => region.block.overlaps(block))
}

fn splits_any<N: Need>(groups: [Group<N>], clusters: [Region<N>]) -> Bool {
  not clusters.all(cluster => groups.any(group => group.region.block.contains(cluster.block)))
}

// Whether the groups split a cluster, and cost no less than drawing each cluster whole.
fn splits_for_nothing<N: Need>(
  groups: [Group<N>],
  clusters: [Region<N>],
  time_for: fn(Region<N>) -> Duration,
) -> Bool {
  splits_any(groups, clusters)
    and groups.sum(group => i128(cost(group.region, time_for)))
      >= clusters.sum(cluster => i128(cost(cluster, time_for)))
}

// Lets clusters share a box, if nothing else is in its way and parting them wouldn't save enough.
fn share_boxes<N: Need>(
  clusters: [Region<N>],
  busy: [Block],
  time_for: fn(Region<N>) -> Duration,
) -> List<Region<N>> {
  proved require are_apart(clusters), every cluster in clusters { avoids(cluster.block, busy) }
  claim are_clear_boxes(result, clusters, busy)

  // For each box, `separate_costs` has what its clusters would cost by themselves.
  var boxes = List<Region<N>>(), separate_costs = List<i128>()
  for done, cluster in clusters {
    invariant separate_costs.size == boxes.size and are_clear_boxes(boxes, clusters[..done], busy)
    invariant every sum in separate_costs {
      done * Int.min_value() <= sum <= done * Int.max_value()
    }

    invariant every box in boxes {
      every k in done..clusters.size { not clusters[k].block.overlaps(box.block) }
    }

    own_cost = cost(cluster, time_for)
    var partner: Size? = none
    for i, box in boxes {
      both = box.join(cluster)
      saving = cost(both, time_for) - separate_costs[i] - own_cost
      if not saves_enough(saving, both, time_for)
          and not busy.any(block => block.overlaps(both.block))
          and not runs_into(both.block, boxes[..i])
          and not runs_into(both.block, boxes[i + 1..])
          and not runs_into(both.block, clusters[done + 1..]) {
        partner = i
        break
      }
    }

    if partner is some(i) {
      boxes[i] = boxes[i].join(cluster)
      separate_costs[i] += own_cost
    } else {
      boxes.push(cluster)
      separate_costs.push(own_cost)
    }
  }

  boxes
}

// Makes a group of the tiles in each box.
fn group_by_box<N: Need>(edit tiles: [Region<N>], boxes: [Region<N>]) -> List<Group<N>> {
  proved require are_clear_boxes(boxes, tiles, [])
  claim is_permutation(tiles, old tiles) and is_partition(result, tiles)
  claim every group in result {
    any box in boxes { box.block.contains(group.region.block) }
  }

  var groups = List<Group<N>>(), from = 0
  for done, box in boxes {
    invariant is_boxed(groups, tiles, from, boxes, done)

    to = gather(edit tiles, from, tiles.size, tile => box.block.contains(tile))
    if to > from {
      groups.push(Group { from, to, region: box_around(tiles[from..to]) })
    }

    from = to
  }

  groups
}

// Tiles by their place in the box around them, in reading order.
type Grid<N: Need> { box: Block, cells: List<Region<N>?> }
  claim @cells.size == @box.tile_count()

fn Grid.new(tiles: [Region<N>]) -> Grid<N> {
  proved require tiles.size > 0, are_single(tiles)

  box = box_around(tiles).block
  var cells = List<Region<N>?>.filled(box.tile_count(), none)
  for tile in tiles {
    cells[place_in(box, tile.block.left, tile.block.top) else never] = tile
  }

  Grid { box, cells }
}

// Removes the tiles that are joined to this one, and returns the box around them all.
fn Grid.take_cluster(edit self, first: Region<N>) -> Region<N> {
  claim result.block.contains(first.block)
  claim terminates

  var cluster = first, frontier: List<Block> = [first.block]
  while frontier.pop() is some(block) {
    decreases frontier.size + @cells.count(cell => cell is not none)

    for (across, down) in [(-1, 0), (1, 0), (0, -1), (0, 1)] {
      place = place_in(@box, block.left + across, block.top + down) else continue
      tile = @cells[place].take() else continue
      cluster = cluster.join(tile)
      frontier.push(tile.block)
    }
  }

  cluster
}

fn place_in(box: Block, column: Int, row: Int) -> Size? {
  claim (result is not none) == (box.left <= column < box.right and box.top <= row < box.bottom)
  claim if result is some(place) { place < box.tile_count() }

  if not (box.left <= column < box.right and box.top <= row < box.bottom) { return none }
  (row - box.top) * box.width() + column - box.left
}
