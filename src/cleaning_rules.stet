// The terms that the claims about cleaning are written in. They share no code with cleaning.stet.

part of planner

// Nothing is running on the tile or waiting for it, and the pause has passed since its last update.
spec fn Planner.counts_as_quiet(self, i: Int) -> Bool {
  require 0 <= i < @states.size

  @cleaning is some(cleaning)
    and @states[i].change is :unchanged
    and not @states[i].is_busy
    and @ended_at[i] + cleaning.pause.micros() <= @now
}

spec fn Planner.counts_as_due(self, i: Int) -> Bool {
  require 0 <= i < @states.size

  @counts_as_quiet(i) and @states[i].awaits(@cleaning)
}

// The tile is due, or will be if nothing else happens.
spec fn TileState.awaits(self, setting: Cleaning?) -> Bool {
  setting is some(cleaning)
    and @change is :unchanged
    and not @is_busy
    and @wear.ghost >= cleaning.threshold
}

spec fn Planner.has_nothing_due(self) -> Bool {
  every i in 0..@states.size { not @counts_as_due(i) }
}

// This is also true while cleaning is off.
spec fn Planner.is_below_threshold(self) -> Bool {
  cleaning = @cleaning else return true
  every state in @states { state.wear.ghost < cleaning.threshold }
}

spec fn Planner.is_drawn_and_clean(self) -> Bool {
  @is_below_threshold() and every state in @states { state.change is :unchanged }
}

// No tile will be due sooner than this, and one will be due by then.
spec fn Planner.is_next_due_in(self, wait: Duration) -> Bool {
  cleaning = @cleaning else return false
  spec ended_by = @now + wait.micros() - cleaning.pause.micros()

  wait >= 0s
    and (any i, state in @states { state.awaits(cleaning) and @ended_at[i] <= ended_by })
    and (wait == 0s or every i, state in @states {
      if state.awaits(cleaning) { @ended_at[i] >= ended_by }
    })
}

// It's the earliest end among the tiles that await a cleaning, or none if there are none.
spec fn is_earliest_end(
  found: Time?,
  states: [TileState],
  ended_at: [Time],
  cleaning: Cleaning?,
) -> Bool {
  require states.size == ended_at.size

  (every i, state in states {
    if state.awaits(cleaning) { found is some(earliest) and earliest <= ended_at[i] }
  })
    and (found is none
      or any i, state in states { state.awaits(cleaning) and found == ended_at[i] })
}

spec fn Planner.is_in_a_round(self) -> Bool {
  any held in @slots.running { held is some(busy) and busy.purpose is :cleaning }
}

// A tile is due, and nothing stands in the way of a round of cleanings.
pub spec fn Planner.could_clean(self) -> Bool {
  not @has_nothing_due() and not @is_in_a_round() and @slots.have_one_to_spare()
}

// The update is a flash of quiet tiles only.
spec fn Planner.flashes_quiet_tiles(self, update: Update) -> Bool {
  update.waveform is :flash and every i in 0..@states.size {
    if update.covers_tile(i, @frame.columns()) { @counts_as_quiet(i) }
  }
}

// The update cleans a due tile that has been quiet at least as long as any that's still due.
spec fn Planner.cleaned_in_turn(self, before: Planner, update: Update) -> Bool {
  any i in 0..before.states.size {
    before.counts_as_due(i)
      and update.covers_tile(i, @frame.columns())
      and every left in 0..@states.size {
        if @counts_as_due(left) { before.ended_at[i] <= @ended_at[left] }
      }
  }
}

// There was room for a round: none was running, no change could start, and a slot is still free.
spec fn Planner.had_room_to_clean(self, before: Planner) -> Bool {
  not before.is_in_a_round()
    and (every state in @states { not state.is_ready() })
    and (@slots.running.size == 1 or any held in @slots.running { held is none })
}

spec fn Planner.has_same_clock(self, before: Planner) -> Bool {
  @cleaning == before.cleaning and @now == before.now and @ended_at == before.ended_at
}
