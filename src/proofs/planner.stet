// From what `plan` does to tiles, to what it does to pixels.

part of planner

proof fn drawing_pixels(before: Planner, after: Planner, updates: [Update], celsius: Int) {
  require after.took_slots(before, updates), after.recorded(before, updates, Climate.at(celsius))
  claim every y in 0..after.frame.height {
    every x in 0..after.frame.width { after.drew_pixel(before, updates, celsius, x, y) }
  }

  prove every y in 0..after.frame.height {
    every x in 0..after.frame.width { after.drew_pixel(before, updates, celsius, x, y) }
  } by {
    drawing_a_pixel(before, after, updates, celsius, x, y)
  }
}

proof fn drawing_a_pixel(
  before: Planner,
  after: Planner,
  updates: [Update],
  celsius: Int,
  x: Int,
  y: Int,
) {
  require after.took_slots(before, updates), after.recorded(before, updates, Climate.at(celsius))
  require 0 <= x < after.frame.width, 0 <= y < after.frame.height
  claim after.drew_pixel(before, updates, celsius, x, y)

  i = after.frame.tile_at(x, y)
  locating(after.frame, x, y)
  prove before.frame.tile_at(x, y) == i and after.wanted.tile_at(x, y) == i
  prove every update in updates {
    update.area.has(x, y) == update.covers_tile(i, after.frame.columns())
  }

  change = change_between(before.frame.tiles[i], before.wanted.tiles[i])
  prove change.allows_row(before.frame.tiles[i][y % 16], before.wanted.tiles[i][y % 16])
  prove change.allows(before.frame.level_at(x, y), before.wanted.level_at(x, y))
}
