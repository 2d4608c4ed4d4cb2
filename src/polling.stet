// Answers the questions that a caller polls, without looking at every tile each time.
//
// Each method that changes a tile, a slot or the setting notes that in `Shortcuts`, and then ends
// with `refresh_shortcuts` if it may leave the caller with nothing to do but poll.

part of planner

// What a look at every tile would tell. The claims on Planner say that none of it is ever wrong.
type Shortcuts {
  // How many tiles have a change waiting.
  waiting_count: Size,
  // Whether a request or a finished update may have let a change start since the last plan.
  has_news: Bool,
  // What `find_earliest_end` would return.
  earliest_end: SavedTime = :known(none),
}

type SavedTime = known(Time?) | stale

// A request has replaced one tile's change with another.
inline fn Shortcuts.note_request(edit self, before: Change, after: Change) {
  proved require if before is :unchanged {
    @waiting_count < Size.largest()
  } else {
    @waiting_count > 0
  }

  if before is :unchanged and after is not :unchanged { @waiting_count += 1 }
  if before is not :unchanged and after is :unchanged { @waiting_count -= 1 }
  @has_news = true
  @earliest_end = :stale
}

// An update has started, and draws this many of the waiting tiles.
inline fn Shortcuts.note_start(edit self, drawn: Size) {
  proved require drawn <= @waiting_count

  @waiting_count -= drawn
  @earliest_end = :stale
}

inline fn Shortcuts.note_finish(edit self) {
  @has_news = true
  @earliest_end = :stale
}

inline fn Shortcuts.note_plan(edit self) { @has_news = false }

inline fn Shortcuts.note_setting(edit self) { @earliest_end = :stale }

// Looks at the tiles again if it has to, unless there's news and more to draw. Then the caller is
// about to plan, and the look would be wasted.
fn Planner.refresh_shortcuts(edit self) {
  claim @is_ready_for_polling()

  if not @shortcuts.has_news or @is_drawn() { @shortcuts.earliest_end = :known(@earliest_end()) }
}

fn Planner.earliest_end(self) -> Time? {
  claim is_earliest_end(result, @states, @ended_at, @cleaning)

  match @shortcuts.earliest_end {
    :known(time) => time
    :stale => find_earliest_end(@states, @ended_at, @cleaning)
  }
}

fn Planner.is_drawn(self) -> Bool { @shortcuts.waiting_count == 0 and @slots.are_all_free() }

// If this is false, `plan` would return nothing, so there's no need to read the temperature.
pub fn Planner.may_have_updates(self) -> Bool {
  claim result or (@is_saturated() and not @could_clean())
  claim if result { @shortcuts.has_news or @could_clean() }

  (@shortcuts.has_news or (@has_due_tile() and @may_start_round()))
    and @slots.first_free() is not none
}

// Whether nothing is running and nothing is left to draw, and no tile is due a cleaning.
pub fn Planner.is_idle(self) -> Bool {
  claim if result {
    @frame == @wanted and every held in @slots.running { held is none }
  }

  claim result
    == (@slots.are_all_free()
      and @frame == @wanted
      and every state in @states { state.change is not :reset }
      and @has_nothing_due())

  @is_drawn() and not @has_due_tile()
}
