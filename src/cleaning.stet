// Cleans ghosts away during pauses, by the time that the caller reports.

part of planner

// A tile is quiet if nothing is running on it or waiting for it, and its last update ended at least
// `pause` ago. It's then due for a cleaning if it has `threshold` ghost points or more.
pub data Cleaning { pause: Duration, threshold: Int } where pause >= 0s and threshold >= 1

// Microseconds since the planner was made. A Duration would stop counting after one endless sleep.
type Time = i128 where it >= 0

// Turns cleaning on, changes it, or with none turns it off. A cleaning that has started carries on.
pub fn Planner.set_cleaning(edit self, cleaning: Cleaning?) { @cleaning = cleaning }

// Records that this much time has passed. Report it before you `finish` the updates that ended in
// that time, or it would count toward their pause.
pub fn Planner.report_time(edit self, elapsed: Duration) {
  require elapsed >= 0s

  @now += elapsed.micros()
}

// How long it is until the next tile is due, if nothing else happens, or zero if one is due now.
// It's none if cleaning is off or no tile will be. Tiles with something running or waiting are left
// out, so sleep on this only while the planner is idle.
pub fn Planner.next_cleaning(self) -> Duration? {
  pause = try @cleaning?.pause
  passed = @now - try @find_oldest_ghost()
  if passed >= pause.micros() { 0s } else { pause - Int(passed) * 1us }
}

// When the last update ended on the tile that's first to be due, if any will be.
fn Planner.find_oldest_ghost(self) -> Time? {
  threshold = try @cleaning?.threshold
  var oldest: Time? = none
  for i, state in @states {
    if not state.is_settled() or state.wear.ghost < threshold { continue }
    oldest = min(oldest else @ended_at[i], @ended_at[i])
  }

  oldest
}

fn TileState.is_settled(self) -> Bool { @change is :unchanged and not @is_busy }
