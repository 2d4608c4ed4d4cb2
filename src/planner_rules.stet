// The terms that the planner's claims are written in. `before` is the planner as a call found it.

part of planner

// Whether every tile that the area touches will get a flash before anything else.
pub spec fn Planner.will_flash(self, area: Rect) -> Bool {
  every i, state in @states {
    if Block.covering(area).has_tile(i, @frame.columns()) { state.change is :reset }
  }
}

// The updates have taken slots that were free, one each, and the other slots are as they were. None
// of them shares a pixel with another, or with one that was running.
spec fn Planner.took_slots(self, before: Planner, updates: [Update]) -> Bool {
  @slots.running.size == before.slots.running.size
    and (every update in updates {
      update.slot < @slots.running.size
        and before.slots.running[update.slot] is none
        and @slots.running[update.slot]?.area == update.area
        and every held in before.slots.running {
          if held is some(busy) { not busy.area.overlaps(update.area) }
        }
    })
    and (every i, first in updates {
      every j, second in updates {
        i == j or (first.slot != second.slot and not first.area.overlaps(second.area))
      }
    })
    and every slot, held in @slots.running {
      held == before.slots.running[slot] or any update in updates { update.slot == slot }
    }
}

// Each tile under one of the updates has been drawn and charged for it, and the rest are untouched.
spec fn Planner.recorded(self, before: Planner, updates: [Update], climate: Climate) -> Bool {
  spec columns = @frame.columns()

  @wanted == before.wanted
    and @allowance == before.allowance
    and (every update in updates {
      every i in 0..@states.size {
        if update.covers_tile(i, columns) { @drew_tile(before, i, update.waveform, climate) }
      }
    })
    and every i in 0..@states.size {
      (any update in updates { update.covers_tile(i, columns) })
        or (@states[i] == before.states[i] and @frame.tiles[i] == before.frame.tiles[i])
    }
}

// The frame has the tile's wanted pixels, by a waveform fit for its change, and it's been charged.
spec fn Planner.drew_tile(
  self,
  before: Planner,
  i: Int,
  waveform: Waveform,
  climate: Climate,
) -> Bool {
  require 0 <= i < @states.size, before.states.size == @states.size

  is_changed = before.frame.tiles[i] != @wanted.tiles[i]
  @frame.tiles[i] == @wanted.tiles[i]
    and @states[i].change is :unchanged
    and @states[i].wear.follows(before.states[i].wear, waveform, is_changed, climate)
    and waveform.can_make(before.states[i].change, climate)
}

// A pixel inside an update now has its wanted level, by a waveform that can take it there at this
// temperature. Any other pixel is as it was.
spec fn Planner.drew_pixel(
  self,
  before: Planner,
  updates: [Update],
  celsius: Int,
  x: Int,
  y: Int,
) -> Bool {
  require @wanted == before.wanted, 0 <= x < @frame.width, 0 <= y < @frame.height

  from = before.frame.level_at(x, y)
  to = @frame.level_at(x, y)
  (to == from or any update in updates { update.area.has(x, y) }) and every update in updates {
    if update.area.has(x, y) {
      to == @wanted.level_at(x, y)
        and update.waveform.can_draw(from, to)
        and update.waveform.works_at(celsius)
    }
  }
}

// Each waveform that's quicker than the update's is ruled out by one of its tiles.
spec fn Planner.has_no_quicker(self, update: Update, celsius: Int) -> Bool {
  every other: Waveform {
    if other.base_time < update.waveform.base_time {
      any i in 0..@states.size {
        update.covers_tile(i, @frame.columns()) and not @could_draw(i, other, celsius)
      }
    }
  }
}

// Whether a quick update could take the tile's pixels to the wanted ones, within the allowance.
spec fn Planner.could_draw(self, i: Int, waveform: Waveform, celsius: Int) -> Bool {
  require 0 <= i < @states.size

  TileState { change, wear, .. } = @states[i]
  (from, to) = (@frame.tiles[i], @wanted.tiles[i])
  added = Int(waveform.ghost) * Climate.at(celsius).sluggishness
  change is not :reset
    and waveform.works_at(celsius)
    and wear.quick_updates < @allowance.quick_updates
    and (if from == to { 0 } else { wear.ghost }) + added <= @allowance.ghost
    and every y in 0..tile_size {
      every x in 0..tile_size { waveform.can_draw(level_in(from[y], x), level_in(to[y], x)) }
    }
}

// There's no free slot, or else nothing that one could draw.
pub spec fn Planner.is_saturated(self) -> Bool {
  (every held in @slots.running { held is not none })
    or every state in @states { not state.is_ready() }
}

// The saved time is stale only while there's news, and something is running or waiting.
spec fn Planner.is_ready_for_polling(self) -> Bool {
  is_at_work = (any held in @slots.running { held is not none })
    or any state in @states { state.change is not :unchanged }
  @shortcuts.earliest_end is :known(_) or (@shortcuts.has_news and is_at_work)
}

// The update draws a change that has waited at least as long as any that's still left out.
spec fn Planner.had_its_turn(self, before: Planner, update: Update) -> Bool {
  any i, drawn in before.states {
    drawn.is_ready() and update.covers_tile(i, @frame.columns()) and every left in @states {
      if left.is_ready() { drawn.first_request <= left.first_request }
    }
  }
}

// A tile that's still waiting keeps its place, and one that begins to wait goes behind all others.
spec fn Planner.keeps_the_line(self, before: Planner) -> Bool {
  @states.size == before.states.size and every i, state in @states {
    state.change is :unchanged
      or if before.states[i].change is :unchanged {
        state.first_request > before.requests
      } else {
        state.first_request == before.states[i].first_request
      }
  }
}

// The frame and each tile's wear are as they were, and a tile that needed a flash still does.
spec fn Planner.has_same_ink(self, before: Planner) -> Bool {
  @frame == before.frame and every i, state in before.states {
    @states[i].wear == state.wear and (state.change is not :reset or @states[i].change is :reset)
  }
}

// A tile has to be flashed only if it already had to be.
spec fn Planner.needs_no_new_flash(self, before: Planner) -> Bool {
  @states.size == before.states.size and every i, state in @states {
    state.change is not :reset or before.states[i].change is :reset
  }
}

// No tile in the block has more of either kind of wear, and some tile has just as much.
spec fn Planner.is_worst_wear(self, worst: Wear, block: Block) -> Bool {
  spec columns = @frame.columns()

  (every i, state in @states {
    if block.has_tile(i, columns) {
      state.wear.quick_updates <= worst.quick_updates and state.wear.ghost <= worst.ghost
    }
  })
    and (any i, state in @states {
      block.has_tile(i, columns) and state.wear.quick_updates == worst.quick_updates
    })
    and any i, state in @states {
      block.has_tile(i, columns) and state.wear.ghost == worst.ghost
    }
}

spec fn Planner.can_start(self, block: Block) -> Bool {
  @frame.has_block(block) and @slots.are_clear_of(block)
}
