// Keeps areas whole where the cuts around busy blocks would leave them in scraps. An area is a
// group of tiles that are joined along their sides. Better cuts wouldn't do, since no straight line
// parts four areas that lie like a pinwheel.

part of merge

// The boxes don't overlap each other or a busy block, and every tile is in one.
spec fn are_clear_boxes(boxes: [Region], tiles: [Region], busy: [Block]) -> Bool {
  are_apart(boxes) and (every box in boxes { avoids(box.block, busy) }) and every tile in tiles {
    any box in boxes { box.block.contains(tile.block) }
  }
}

// The box around each area. It's none if there are more than `limit`, or if one runs into another
// or a busy block. A tile that lies in an earlier area's box counts as part of that area.
fn find_areas(tiles: [Region], busy: [Block], limit: Int) -> List<Region>? {
  proved require tiles.size > 0, are_single(tiles)
  claim if result is some(areas) { are_clear_boxes(areas, tiles, busy) }
  claim terminates

  var unvisited = Grid(tiles), areas = List<Region>()
  for tile in tiles {
    if areas.any(area => area.block.contains(tile.block)) { continue }
    if areas.size >= limit { return none }
    found = unvisited.take_area(tile)
    if runs_into(found.block, areas) or busy.any(block => block.overlaps(found.block)) {
      return none
    }

    areas.push(found)
  }

  areas
}

fn runs_into(block: Block, regions: [Region]) -> Bool {
  regions.any(region => region.block.overlaps(block))
}

// Whether an area was split by the cuts that got around the busy blocks, or by the later ones with
// nothing saved over drawing each area whole.
fn has_scraps(
  areas: [Region],
  around: [Group],
  groups: [Group],
  time_for: fn(Region) -> Duration,
) -> Bool {
  splits_any(around, areas)
    or (splits_any(groups, areas)
      and groups.sum(group => i128(cost(group.region, time_for)))
        >= areas.sum(area => i128(cost(area, time_for))))
}

fn splits_any(groups: [Group], areas: [Region]) -> Bool {
  not areas.all(area => groups.any(group => group.region.block.contains(area.block)))
}

// Lets areas share a box, if nothing else is in its way and parting them wouldn't save enough.
fn share_boxes(areas: [Region], busy: [Block], time_for: fn(Region) -> Duration) -> List<Region> {
  proved require are_apart(areas), every area in areas { avoids(area.block, busy) }
  claim are_clear_boxes(result, areas, busy)

  // `apart` has what each box's areas would cost by themselves.
  var boxes = List<Region>(), apart = List<i128>()
  for done, area in areas {
    invariant apart.size == boxes.size and are_clear_boxes(boxes, areas[..done], busy)
    invariant every sum in apart { done * Int.min_value() <= sum <= done * Int.max_value() }
    invariant every box in boxes {
      every k in done..areas.size { not areas[k].block.overlaps(box.block) }
    }

    alone = cost(area, time_for)
    var partner: Size? = none
    for i, box in boxes {
      both = box.join(area)
      if not saves_enough(cost(both, time_for) - apart[i] - alone, both, time_for)
          and not busy.any(block => block.overlaps(both.block))
          and not runs_into(both.block, boxes[..i])
          and not runs_into(both.block, boxes[i + 1..])
          and not runs_into(both.block, areas[done + 1..]) {
        partner = i
        break
      }
    }

    if partner is some(i) {
      boxes[i] = boxes[i].join(area)
      apart[i] += alone
    } else {
      boxes.push(area)
      apart.push(alone)
    }
  }

  boxes
}

// Makes a group of the tiles in each box.
fn group_by_box(edit tiles: [Region], boxes: [Region]) -> List<Group> {
  proved require are_clear_boxes(boxes, tiles, [])
  claim is_permutation(tiles, old tiles) and is_partition(result, tiles)
  claim every group in result {
    any box in boxes { box.block.contains(group.region.block) }
  }

  var groups = List<Group>(), from = 0
  for done, box in boxes {
    invariant is_boxed(groups, tiles, from, boxes, done)

    to = gather(edit tiles, from, box.block)
    if to > from {
      groups.push(Group { from, to, region: box_around(tiles[from..to]) })
    }

    from = to
  }

  groups
}

// Of the tiles from `from` on, moves those in the box to the front, and returns where they end.
fn gather(edit tiles: [Region], from: Size, box: Block) -> Size {
  proved require from <= tiles.size
  claim is_shuffled(old tiles, tiles, from, tiles.size) and from <= result <= tiles.size
  claim every k in from..tiles.size { box.contains(tiles[k].block) == (k < result) }

  var to = from
  for i in from..tiles.size {
    if box.contains(tiles[i].block) {
      proof swapping(old tiles, tiles, from, tiles.size, i, to)
      tiles.swap(i, to)
      to += 1
    }
  }

  to
}

// Tiles by their place in the box around them, in reading order.
type Grid { box: Block, cells: List<Region?> }
  claim @cells.size == @box.tile_count()

fn Grid.new(tiles: [Region]) -> Grid {
  proved require tiles.size > 0, are_single(tiles)

  box = box_around(tiles).block
  var cells = List<Region?>.filled(box.tile_count(), none)
  for tile in tiles {
    cells[place_in(box, tile.block.left, tile.block.top) else never] = tile
  }

  Grid { box, cells }
}

// Removes the tiles that are joined to this one, and returns the box around them all.
fn Grid.take_area(edit self, first: Region) -> Region {
  claim result.block.contains(first.block)
  claim terminates

  var area = first, frontier: List<Block> = [first.block]
  while frontier.pop() is some(block) {
    decreases frontier.size + @cells.count(cell => cell is not none)

    for (across, down) in [(-1, 0), (1, 0), (0, -1), (0, 1)] {
      place = place_in(@box, block.left + across, block.top + down) else continue
      tile = @cells[place].take() else continue
      area = area.join(tile)
      frontier.push(tile.block)
    }
  }

  area
}

fn place_in(box: Block, column: Int, row: Int) -> Size? {
  claim (result is not none) == (box.left <= column < box.right and box.top <= row < box.bottom)
  claim if result is some(place) { place < box.tile_count() }

  if not (box.left <= column < box.right and box.top <= row < box.bottom) { return none }
  (row - box.top) * box.width() + column - box.left
}
