// Cleaning during pauses, as a caller sees it.
import ../epaper { Cleaning, Panel, Picture, Planner, Rect, Update, Waveform, Wear, black, white }
import ../simulator { SimulatedPanel }
import ../src/by_hand { paint, run_round, settled }
import ../src/samples { a, b, c, rect, whole }
import ./driving { drive_once }

const usual = Cleaning { pause: 2s, threshold: 6 }
const endless = Duration.from_seconds(Int.max_value())

// Swaps the black and white of an area that's all one or the other, and returns the updates.
fn flip(edit planner: Planner, area: Rect, times: Int = 1) -> ignorable List<Update> {
  var updates = List<Update>()
  for _ in 0..times {
    paint(edit planner, [area], white - planner.wanted.get(area.x, area.y))
    updates.append(run_round(edit planner))
  }

  updates
}

test "the next cleaning is a pause after the update that takes a tile to the threshold" {
  var planner = settled(cleaning: usual)
  flip(edit planner, a)
  planner.report_time(1s)
  expect planner.next_cleaning() is none
  flip(edit planner, a)
  expect planner.next_cleaning() == 2s
  planner.report_time(1_999_999us)
  expect planner.next_cleaning() == 1us
  planner.report_time(each(1us, 1h))
  expect planner.next_cleaning() == 0s
}

test "the setting can change at any moment, and time counts while it's off" {
  var planner = settled(cleaning: usual)
  flip(edit planner, a, 2)
  planner.set_cleaning(none)
  planner.report_time(500ms)
  expect planner.next_cleaning() is none
  planner.set_cleaning(usual)
  expect planner.next_cleaning() == 1500ms
  planner.set_cleaning(Cleaning { pause: 0s, threshold: 1 })
  expect planner.next_cleaning() == 0s
  planner.set_cleaning(Cleaning { pause: 0s, threshold: each(7, 65_542, Int.max_value()) })
  expect planner.next_cleaning() is none
}

test "a tile is left out while a change waits for it, and keeps its time if that's undone" {
  var planner = settled(cleaning: usual)
  flip(edit planner, a, 2)
  planner.report_time(500ms)
  flip(edit planner, b, 2)
  paint(edit planner, [a], black)
  expect planner.next_cleaning() == 2s
  paint(edit planner, [a], white)
  expect planner.next_cleaning() == 1500ms
  planner.request_flash(whole)
  expect planner.next_cleaning() is none
}

test "time still counts after the longest sleeps" {
  var planner = settled(cleaning: usual)
  for _ in 0..20 { planner.report_time(endless) }
  flip(edit planner, a, 2)
  planner.report_time(1ms)
  expect planner.next_cleaning() == 1999ms
  planner.set_cleaning(Cleaning { pause: endless, threshold: 6 })
  expect planner.next_cleaning() == endless - 1ms
  planner.report_time(endless)
  expect planner.next_cleaning() == 0s
}

fn jobs(updates: [Update]) -> List<(Waveform, Rect)> {
  updates.map(update => (update.waveform, update.area))
}

test "a tile is cleaned once, when its pause is over" {
  var planner = settled(cleaning: usual)
  flip(edit planner, a, 2)
  expect planner.wear(a) == Wear { quick_updates: 2, ghost: 6 }
  expect planner.wear(whole) == planner.wear(a) and planner.wear(b) == Wear {}
  expect planner.is_idle() and planner.next_cleaning() == 2s
  planner.report_time(1999ms)
  expect planner.plan(20) == []
  expect planner.next_cleaning() == 1ms
  planner.report_time(1ms)
  expect planner.next_cleaning() == 0s and not planner.is_idle()
  expect jobs(planner.plan(20)) == [(:flash, a)]
  expect planner.wear(a) == Wear {} and not planner.is_idle()
  planner.finish(0)
  expect planner.is_idle() and planner.next_cleaning() is none
  planner.report_time(1h)
  expect planner.plan(20) == []
}

test "with no pause, a tile is due as soon as its update finishes" {
  var planner = settled(cleaning: usual)
  planner.set_cleaning(Cleaning { pause: 0s, threshold: 3 })
  expect jobs(flip(edit planner, a)) == [(:animation, a)]
  expect not planner.is_idle() and planner.next_cleaning() == 0s
  expect jobs(run_round(edit planner)) == [(:flash, a)]
  expect planner.is_idle() and planner.next_cleaning() is none
}

test "a tile below the threshold is left alone, until the threshold is lowered" {
  var planner = settled(cleaning: usual)
  flip(edit planner, a)
  expect planner.wear(a).ghost == 3 and planner.next_cleaning() is none
  planner.report_time(1h)
  expect planner.plan(20) == []
  planner.set_cleaning(none)
  planner.report_time(1h)
  planner.set_cleaning(Cleaning { pause: 90m, threshold: 3 })
  expect jobs(planner.plan(20)) == [(:flash, a)]
}

test "a due tile that changes first gets its usual waveform, and a new pause" {
  var planner = settled(cleaning: usual)
  flip(edit planner, a, 2)
  planner.report_time(2s)
  paint(edit planner, [a], black)
  expect jobs(planner.plan(20)) == [(:animation, a)]
  expect planner.wear(a) == Wear { quick_updates: 3, ghost: 9 }
  expect planner.next_cleaning() is none
  planner.report_time(500ms)
  planner.finish(0)
  expect planner.next_cleaning() == 2s
}

test "the page is cleaned around a tile that isn't quiet" {
  var planner = settled(cleaning: usual), cleaned = List<Update>()
  flip(edit planner, whole, 2)
  planner.report_time(1500ms)
  flip(edit planner, c)
  planner.report_time(500ms)
  while not planner.is_idle() {
    round = run_round(edit planner)
    expect 1 <= round.size <= 3 and round.all(update => update.waveform is :flash)
    cleaned.append(round)
  }

  for y in 0..160 by 16 {
    for x in 0..160 by 16 {
      expect cleaned.count(update => update.area.has(x, y)) == if c.has(x, y) { 0 } else { 1 }
    }
  }

  expect planner.wear(c) == Wear { quick_updates: 3, ghost: 9 }
  expect planner.next_cleaning() == 1500ms
}

test "a running cleaning holds up the next round, but no change" {
  var planner = settled(cleaning: usual)
  flip(edit planner, a, 2)
  planner.report_time(500ms)
  flip(edit planner, b, 2)
  planner.report_time(1500ms)
  expect jobs(planner.plan(20)) == [(:flash, a)]
  planner.report_time(500ms)
  expect planner.next_cleaning() == 0s
  expect planner.plan(20) == []
  paint(edit planner, [c], black)
  expect jobs(planner.plan(20)) == [(:animation, c)]
  planner.finish(0)
  expect jobs(planner.plan(20)) == [(:flash, b)]
}

test "a change goes first, and cleaning leaves the last free slot unless it's the only one" {
  slots = each(4, 2, 1)
  var planner = settled(slots: slots, cleaning: usual)
  flip(edit planner, a, 2)
  planner.report_time(2s)
  paint(edit planner, [b], black)
  if slots == 4 {
    expect jobs(planner.plan(20)) == [(:animation, b), (:flash, a)]
  } else {
    expect jobs(run_round(edit planner)) == [(:animation, b)]
    expect jobs(planner.plan(20)) == [(:flash, a)]
  }
}

test "cleaning between scrolls keeps flashes out of them" {
  var planner = settled(cleaning: usual)
  for _ in 0..5 {
    expect jobs(flip(edit planner, whole, 8)) == List.filled(8, (Waveform.animation, whole))
    planner.report_time(2s)
    expect jobs(run_round(edit planner)) == [(:flash, whole)]
  }
}

test "with cleaning off, the flash comes in the middle of a scroll" {
  var planner = settled(cleaning: usual), flips = List<Update>()
  planner.set_cleaning(none)
  for _ in 0..5 {
    flips.append(flip(edit planner, whole, 8))
    planner.report_time(2s)
    expect planner.plan(20) == []
  }

  expect flips.size == 40 and flips[10].waveform is :mono and flips[11].waveform is :flash
}

test "the rectangle whose due tile has been quiet longest goes first, however long ago that was" {
  (first, second) = each((a, b), (b, a))
  var planner = settled(slots: 2, cleaning: usual)
  flip(edit planner, first, 2)
  planner.report_time(1us)
  flip(edit planner, second, 2)
  sleep = each(1s, endless)
  for _ in 0..20 { planner.report_time(sleep) }
  expect jobs(run_round(edit planner)) == [(:flash, first)]
  expect jobs(run_round(edit planner)) == [(:flash, second)]
}

test "a rectangle takes in quiet tiles, but not one that's changing" {
  var planner = settled(cleaning: usual)

  // The gap is too small a share of the whole to be worth a cut.
  (left, middle, right) = (rect(0, 0, 32, 16), rect(32, 0, 16, 16), rect(48, 0, 32, 16))
  flip(edit planner, left, 2)
  flip(edit planner, right, 2)
  planner.report_time(2s)

  var undisturbed = copy planner
  expect jobs(undisturbed.plan(20)) == [(:flash, rect(0, 0, 80, 16))]

  paint(edit planner, [middle], black)
  updates = planner.plan(20)
  expect updates.size == 3 and jobs(updates)[0] == (:animation, middle)
  expect jobs(updates).has((:flash, left)) and jobs(updates).has((:flash, right))
}

// Polls as README.md's loop does, reporting the time, and expects to be done within 5 seconds. It
// returns the updates that were completed.
fn poll_until_idle(edit planner: Planner, edit panel: SimulatedPanel) -> ignorable List<Update> {
  var completed = List<Update>()
  for _ in 0..500 {
    if planner.is_idle() { break }
    drive_once(edit planner, edit panel)
    completed.append(panel.advance(10ms))
    planner.report_time(10ms)
  }

  expect planner.is_idle() and panel.shown() == planner.wanted
  completed
}

// A is black, and has been drawn three times.
fn ghosted_panel() -> (Planner, SimulatedPanel) {
  var planner = Planner(Picture(160, 160), 4), panel = SimulatedPanel(160, 160, 4)
  planner.set_cleaning(usual)
  poll_until_idle(edit planner, edit panel)
  for level in [black, white, black] {
    paint(edit planner, [a], level)
    poll_until_idle(edit planner, edit panel)
  }

  (planner, panel)
}

test "a spoiled or unconfirmed cleaning is flashed again, even if cleaning is now off" {
  var (planner, panel) = ghosted_panel()
  expect panel.brightness(0, 0) > 0
  panel.advance(2s)
  planner.report_time(2s)
  if each(true, false) {
    drive_once(edit planner, edit panel)
    expect jobs(panel.running()) == [(:flash, a)]
    panel.spoil(0)
  } else {
    Panel.start.answer_next(:failed)
    expect drive_once(edit planner, edit panel) fails :not_started
  }

  planner.set_cleaning(none)
  expect jobs(poll_until_idle(edit planner, edit panel)) == [(:flash, a)]
  expect panel.shown() == planner.wanted
  for y in 0..16 {
    for x in 0..16 { expect panel.brightness(x, y) == 0 }
  }
}

test "README.md's loop sleeps through the pause in one nap, and ends with no ghost" {
  var (planner, panel) = ghosted_panel()
  var long_naps = 0
  loop {
    drive_once(edit planner, edit panel)
    nap = if planner.is_idle() { planner.next_cleaning() else break } else { 10ms }
    if nap > 10ms { long_naps += 1 }
    panel.advance(nap)
    planner.report_time(nap)
  }

  expect long_naps == 1 and planner.wear(whole) == Wear {} and panel.brightness(0, 0) == 0
}

test "polling reads the thermometer only once a tile is due, and cleans nothing without it" {
  var (planner, panel) = ghosted_panel()
  readings = Panel.temperature.calls.size
  while planner.next_cleaning() != 0s {
    planner.set_cleaning(usual)
    drive_once(edit planner, edit panel)
    planner.report_time(10ms)
  }

  expect Panel.temperature.calls.size == readings
  Panel.temperature.answer_next(:failed)
  expect drive_once(edit planner, edit panel) fails :no_temperature
  expect panel.running() == []
  expect jobs(poll_until_idle(edit planner, edit panel)) == [(:flash, a)]
}
