// Cleans ghosts away during pauses, by the time that the caller reports.

part of planner

// A tile is quiet if nothing is running on it or waiting for it, and its last update ended at least
// `pause` ago. It's then due for a cleaning if it has `threshold` ghost points or more.
pub data Cleaning { pause: Duration, threshold: Int } where pause >= 0s and threshold >= 1

// Microseconds since the planner was made. A Duration would stop counting after one endless sleep.
type Time = i128 where it >= 0

// A rectangle to clean, and when the last update ended on its due tile that's been quiet longest.
data Patch { block: Block, since: Time }

// Turns cleaning on, changes it, or with none turns it off. A cleaning that has started carries on.
pub fn Planner.set_cleaning(edit self, cleaning: Cleaning?) {
  @cleaning = cleaning
  @known_oldest_ghost = @find_oldest_ghost()
}

// Records that this much time has passed. Report it before you `finish` the updates that ended in
// that time, or it would count toward their pause.
pub fn Planner.report_time(edit self, elapsed: Duration) {
  require elapsed >= 0s

  @now += elapsed.micros()
}

// How long it is until the next tile is due, if nothing else happens, or zero if one is due now.
// It's none if cleaning is off or no tile will be. Tiles with something running or waiting are left
// out, so sleep on this only while the planner is idle.
pub fn Planner.next_cleaning(self) -> Duration? {
  pause = try @cleaning?.pause
  oldest = if @has_news { @find_oldest_ghost() } else { @known_oldest_ghost }
  passed = @now - try oldest
  if passed >= pause.micros() { 0s } else { pause - Int(passed) * 1us }
}

fn Planner.has_due_tile(self) -> Bool { @next_cleaning() == 0s }

fn Planner.may_start_round(self) -> Bool {
  not @is_cleaning.has(true) and @slots.first_spare() is not none
}

// Starts a round of cleanings, in the slots that the changes have left.
fn Planner.start_cleanings(edit self, climate: Climate) -> List<Update> {
  proved require @has_news

  if not @may_start_round() or not @has_due_tile() { return [] }

  var updates = List<Update>()
  for patch in @due_patches() {
    slot = @slots.first_spare() else break
    updates.push(@start(slot, patch.block, :cleaning, climate))
  }

  updates
}

// The rectangles that hold the due tiles and only quiet ones. The longest quiet comes first.
fn Planner.due_patches(self) -> List<Patch> {
  var due = List<Region>(), unquiet = List<Block>()
  for i, state in @states {
    if @is_due(i) {
      due.push(Region { block: @frame.block_at(i), change: :reset, wear: state.wear, since: 0 })
    } else if not @is_quiet(i) {
      unquiet.push(@frame.block_at(i))
    }
  }

  regions = merge.merge(edit due, pack(unquiet), @slots.areas.size, _ => Waveform.flash.base_time)
  regions.map(region => @patch_of(region.block)).sorted_by(patch => patch.since)
}

fn Planner.patch_of(self, block: Block) -> Patch {
  var since = @now
  for i in @frame.tile_indexes(block) {
    if @is_due(i) { since = min(since, @ended_at[i]) }
  }

  Patch { block, since }
}

fn Planner.is_quiet(self, i: Size) -> Bool {
  proved require i < @states.size

  @cleaning is some(cleaning)
    and @states[i].is_settled()
    and @now - @ended_at[i] >= cleaning.pause.micros()
}

fn Planner.is_due(self, i: Size) -> Bool {
  proved require i < @states.size

  @cleaning is some(cleaning) and @states[i].wear.ghost >= cleaning.threshold and @is_quiet(i)
}

// When the last update ended on the tile that's first to be due, if any will be.
fn Planner.find_oldest_ghost(self) -> Time? {
  threshold = try @cleaning?.threshold
  var oldest: Time? = none
  for i, state in @states {
    if not state.is_settled() or state.wear.ghost < threshold { continue }
    oldest = min(oldest else @ended_at[i], @ended_at[i])
  }

  oldest
}

fn TileState.is_settled(self) -> Bool { @change is :unchanged and not @is_busy }
