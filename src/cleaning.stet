// Cleans ghosts away during pauses, by the time that the caller reports.

part of planner

// A tile is quiet if nothing is running on it or waiting for it, and its last update ended at least
// `pause` ago. It's then due for a cleaning if it has `threshold` ghost points or more.
pub data Cleaning { pause: Duration, threshold: Int } where pause >= 0s and threshold >= 1

// Microseconds since the planner was made. A Duration would stop counting after one endless sleep.
type Time = i128 where it >= 0

// Ghosts that are due a cleaning. Of the tiles that have them, one has been left alone since
// `ended_at`, and none for longer.
data Ghosts { ended_at: Time }

Ghosts is Need {
  fn join(self, other: Ghosts) -> Ghosts { Ghosts { ended_at: min(@ended_at, other.ended_at) } }

  spec fn place_in_line(self) -> Int { @ended_at }
}

// A rectangle to clean.
type Patch = Region<Ghosts>

// Turns cleaning on, changes it, or with none turns it off. A cleaning that has started carries on.
pub fn Planner.set_cleaning(edit self, cleaning: Cleaning?) {
  claim @cleaning == cleaning
  claim @states == old @states and @shortcuts.has_news == old @shortcuts.has_news

  @cleaning = cleaning
  @shortcuts.note_setting()
  @refresh_shortcuts()
}

// Records that this much time has passed. Report it before you `finish` the updates that ended in
// that time, or it would count toward their pause.
pub fn Planner.report_time(edit self, elapsed: Duration) {
  require elapsed >= 0s
  claim @now == old @now + elapsed.micros()
  claim @states == old @states and @shortcuts.has_news == old @shortcuts.has_news

  @now += elapsed.micros()
}

// How long it is until the next tile is due, if nothing else happens, or zero if one is due now.
// It's none if cleaning is off or no tile will be. Tiles with something running or waiting are left
// out, so sleep on this only while the planner is idle.
pub fn Planner.next_cleaning(self) -> Duration? {
  claim (result is none) == every state in @states { not state.awaits(@cleaning) }
  claim if result is some(wait) { @is_next_due_in(wait) }

  // A caller who's told to sleep for good leaves no ghosts behind.
  claim if result is none and @slots.are_all_free() {
    @is_below_threshold() or any state in @states { state.change is not :unchanged }
  }

  pause = try @cleaning?.pause
  passed = @now - try @earliest_end()
  if passed >= pause.micros() { 0s } else { pause - Int(passed) * 1us }
}

fn Planner.has_due_tile(self) -> Bool {
  claim result == not @has_nothing_due()

  @next_cleaning() == 0s
}

fn Planner.may_start_round(self) -> Bool {
  claim result == (not @is_in_a_round() and @slots.have_one_to_spare())

  not @slots.have_a_cleaning() and @slots.first_spare() is not none
}

// Starts a round of cleanings, in the slots that the changes have left.
fn Planner.start_cleanings(edit self, climate: Climate) -> List<Update> {
  proved require @has_begun
  claim @took_slots(old self, result) and @recorded(old self, result, climate)
  claim every update in result {
    @slots.is_cleaning(update.slot)
      and (old self).flashes_quiet_tiles(update)
      and @cleaned_in_turn(old self, update)
  }

  claim if result.size > 0 {
    not (old self).is_in_a_round()
      and (@slots.running.size == 1 or any held in @slots.running { held is none })
  }

  claim (old self).is_in_a_round() or not @slots.have_one_to_spare() or @has_nothing_due()
  claim @has_same_clock(old self)
  claim never panics
  claim terminates

  if not @may_start_round() or not @has_due_tile() { return [] }

  var updates = List<Update>()
  patches = @due_patches()
  for done, patch in patches {
    invariant every k in done..patches.size { @can_start(patches[k].block) }
    invariant @took_slots(old self, updates) and @recorded(old self, updates, climate)
    invariant every k, update in updates {
      Block.covering(update.area) == patches[k].block
        and update.waveform is :flash
        and @slots.is_cleaning(update.slot)
    }

    invariant updates.size == done
    invariant @slots.running.size == 1 or @slots.free_count() >= 1

    slot = @slots.first_spare() else break
    updates.push(@start(slot, patch.block, :cleaning, climate))
  }

  proof cleaning_in_turn(old self, self, patches, updates, climate)
  updates
}

// The rectangles that hold the due tiles and only quiet ones. The longest quiet comes first.
fn Planner.due_patches(self) -> List<Patch> {
  proved require @cleaning is not none
  claim @is_round_of(result)

  var due = @due_tiles()
  spec tiles = due
  unquiet = @unquiet_blocks()
  patches = merge.merge(edit due, unquiet, @slots.running.size, _ => Waveform.flash.base_time)
  proof dating_patches(self, tiles, patches)
  prove every patch in patches { @is_quiet_block(patch.block) }
  patches.sorted_by(patch => patch.need.ended_at)
}

fn Planner.due_tiles(self) -> List<Patch> {
  claim every tile in result {
    tile.block.is_one_tile() and @is_quiet_block(tile.block) and @is_due_in(tile)
  }

  claim every i in 0..@states.size {
    if @counts_as_due(i) { @has_patch_in(i, result) }
  }

  var tiles = List<Patch>()
  for i, ended_at in @ended_at {
    if @is_due(i) {
      tiles.push(Region { block: @frame.block_at(i), need: Ghosts { ended_at } })
    }
  }

  tiles
}

fn Planner.unquiet_blocks(self) -> List<Block> {
  claim every block: Block {
    if @frame.has_block(block) { avoids(block, result) == @is_quiet_block(block) }
  }

  var tiles = List<Block>()
  for i in 0..@states.size {
    invariant every block: Block {
      avoids(block, tiles) == every k in 0..i {
        if block.has_tile(k, @frame.columns()) { @counts_as_quiet(k) }
      }
    }

    if not @is_quiet(i) { tiles.push(@frame.block_at(i)) }
  }

  prove every block: Block {
    if @frame.has_block(block) and avoids(block, tiles) { @slots.are_clear_of(block) }
  } by {
    clearing_the_slots(self, block)
  }

  coalesce(tiles)
}

fn Planner.is_quiet(self, i: Size) -> Bool {
  proved require i < @states.size
  claim result == @counts_as_quiet(i)

  @cleaning is some(cleaning)
    and @states[i].is_settled()
    and @now - @ended_at[i] >= cleaning.pause.micros()
}

fn Planner.is_due(self, i: Size) -> Bool {
  proved require i < @states.size
  claim result == @counts_as_due(i)

  @cleaning is some(cleaning) and @states[i].wear.ghost >= cleaning.threshold and @is_quiet(i)
}

// When the last update ended on the tile that's first to be due, if any will be.
fn find_earliest_end(states: [TileState], ended_at: [Time], cleaning: Cleaning?) -> Time? {
  proved require states.size == ended_at.size
  claim is_earliest_end(result, states, ended_at, cleaning)

  threshold = try cleaning?.threshold
  var earliest: Time? = none
  for i, state in states {
    if not state.is_settled() or state.wear.ghost < threshold { continue }
    earliest = min(earliest else ended_at[i], ended_at[i])
  }

  earliest
}

fn TileState.is_settled(self) -> Bool { @change is :unchanged and not @is_busy }
