// From what `plan` does to tiles, to what it does to pixels.

part of planner

proof fn drawing_pixels(before: Planner, after: Planner, updates: [Update], celsius: Int) {
  require after.took_slots(before, updates), after.recorded(before, updates, Climate.at(celsius))
  claim every y in 0..after.frame.height {
    every x in 0..after.frame.width { after.drew_pixel(before, updates, celsius, x, y) }
  }

  prove every y in 0..after.frame.height {
    every x in 0..after.frame.width { after.drew_pixel(before, updates, celsius, x, y) }
  } by {
    drawing_a_pixel(before, after, updates, celsius, x, y)
  }
}

proof fn drawing_a_pixel(
  before: Planner,
  after: Planner,
  updates: [Update],
  celsius: Int,
  x: Int,
  y: Int,
) {
  require after.took_slots(before, updates), after.recorded(before, updates, Climate.at(celsius))
  require 0 <= x < after.frame.width, 0 <= y < after.frame.height
  claim after.drew_pixel(before, updates, celsius, x, y)

  i = after.frame.tile_at(x, y)
  locating(after.frame, x, y)
  prove every update in updates {
    update.area.has(x, y) == update.covers_tile(i, after.frame.columns())
  }

  change = change_between(before.frame.tiles[i], before.wanted.tiles[i])
  prove change.allows(before.frame.level_at(x, y), before.wanted.level_at(x, y))
}

// A tile in the region has been ready for just as long as the region says.
spec fn Planner.is_waiting_in(self, region: Region<Demand>) -> Bool {
  any i, state in @states {
    state.is_ready()
      and region.block.has_tile(i, @frame.columns())
      and state.first_request == region.need.first_request
  }
}

// One of the regions has this tile, and has waited at least as long.
spec fn Planner.has_place_in(self, i: Int, regions: [Region<Demand>]) -> Bool {
  require 0 <= i < @states.size

  any region in regions {
    region.block.has_tile(i, @frame.columns())
      and region.need.first_request <= @states[i].first_request
  }
}

spec fn Planner.is_line_of(self, regions: [Region<Demand>]) -> Bool {
  (every i, region in regions {
    @is_waiting_in(region)
      and every j in i..regions.size { region.need.first_request <= regions[j].need.first_request }
  })
    and every i, state in @states {
      if state.is_ready() { @has_place_in(i, regions) }
    }
}

proof fn lining_up(planner: Planner, tiles: [Region<Demand>], regions: [Region<Demand>]) {
  require every tile in tiles { planner.is_waiting_in(tile) }
  require every i, state in planner.states {
    if state.is_ready() { planner.has_place_in(i, tiles) }
  }

  require every region in regions { region.is_made_of(tiles) }
  require every tile in tiles {
    any region in regions { region.covers(tile) }
  }

  claim every region in regions { planner.is_waiting_in(region) }
  claim every i, state in planner.states {
    if state.is_ready() { planner.has_place_in(i, regions) }
  }
}

// The updates are the front of the line, and it only stopped for want of a slot.
proof fn taking_turns(
  before: Planner,
  after: Planner,
  regions: [Region<Demand>],
  updates: [Update],
  climate: Climate,
) {
  require before.is_line_of(regions),
    after.recorded(before, updates, climate),
    updates.size <= regions.size
  require every k, update in updates { Block.covering(update.area) == regions[k].block }
  claim every update in updates { after.had_its_turn(before, update) }
  claim if updates.size == regions.size {
    every i, state in after.states {
      state.change is :unchanged or before.states[i].is_busy and state.is_busy
    }
  }

  // A tile that's still ready is in a region that didn't start, which stands behind all that did.
  prove every i, left in after.states {
    if left.is_ready() {
      before.states[i] == left
        and every k in 0..updates.size { regions[k].need.first_request <= left.first_request }
    }
  }

  // And each region that started has a tile that has waited as long as it says.
  prove every k, update in updates { after.had_its_turn(before, update) } by {
    prove before.is_waiting_in(regions[k])
  }
}

spec fn TileState.can_take(
  self,
  waveform: Waveform,
  climate: Climate,
  allowance: Allowance,
) -> Bool {
  waveform.can_make(@change, climate) and @wear_at_stake().can_afford(waveform, climate, allowance)
}

// This is `has_no_quicker`, in terms of the tiles' records and not their pixels.
spec fn Planner.is_quickest(self, update: Update, climate: Climate) -> Bool {
  every other: Waveform {
    if other.base_time < update.waveform.base_time {
      any i, state in @states {
        update.covers_tile(i, @frame.columns()) and not state.can_take(other, climate, @allowance)
      }
    }
  }
}

proof fn ruling_out_quicker(planner: Planner, update: Update, celsius: Int) {
  require planner.is_quickest(update, Climate.at(celsius))
  claim planner.has_no_quicker(update, celsius)

  prove every other: Waveform {
    every i, state in planner.states {
      if other is not :flash and planner.could_draw(i, other, celsius) {
        state.can_take(other, Climate.at(celsius), planner.allowance)
      }
    }
  } by {
    taking_a_tile(planner, i, other, celsius)
  }
}

proof fn taking_a_tile(planner: Planner, i: Int, waveform: Waveform, celsius: Int) {
  require 0 <= i < planner.states.size
  claim if waveform is not :flash and planner.could_draw(i, waveform, celsius) {
    planner.states[i].can_take(waveform, Climate.at(celsius), planner.allowance)
  }
}
