// Driving a panel that won't give the status of some slots, as a caller sees it.
import random
import sim
import tasks
import ../epaper { Panel, Picture, Planner, Rect, Update, drive }
import ../simulator { SimulatedPanel }
import ../src/samples { a, b, page_with, rect, whole }
import ./driving { drive_once, settle, two_dots, waveforms, white_panel }

// A is turning black in slot 0, and is then wanted in white, and B in black.
fn with_two_changes_waiting() -> (Planner, SimulatedPanel) {
  var (planner, panel) = white_panel()
  planner.submit(page_with([a]))
  drive_once(edit planner, edit panel)
  planner.submit(page_with([b]))
  (planner, panel)
}

test "a slot whose status is unknown stays taken" {
  var (planner, panel) = two_dots()
  with Panel = edit panel {
    drive(edit planner)
    Panel.status.answer_next(each(:failed, :timed_out))
    expect drive(edit planner) fails :no_status
  }

  expect planner.running_area(0) is not none
  expect waveforms(settle(edit planner, edit panel)) == [:animation, :animation]
}

test "a silent slot keeps its area, while the other slots carry on" {
  var (planner, panel) = with_two_changes_waiting()
  expect drive_once(edit planner, edit panel, :loses_status([0])) fails :no_status
  expect panel.advance(1s) == [
    Update { slot: 0, area: a, waveform: :animation },
    Update { slot: 1, area: b, waveform: :animation },
  ]

  expect drive_once(edit planner, edit panel, :loses_status([0])) fails :no_status
  expect panel.running() == []
  expect planner.running_area(0) == a and planner.running_area(1) is none
  expect settle(edit planner, edit panel) == [Update { slot: 0, area: a, waveform: :animation }]
}

test "a spoiled update is flashed again beside a silent slot" {
  var (planner, panel) = white_panel()
  planner.submit(page_with([a, b]))
  drive_once(edit planner, edit panel)
  expect panel.spoil(1) == Update { slot: 1, area: b, waveform: :animation }
  expect drive_once(edit planner, edit panel, :loses_status([0])) fails :no_status
  running = panel.running()
  expect running == [
    Update { slot: 0, area: a, waveform: :animation },
    Update { slot: 1, area: b, waveform: :flash },
  ]

  expect planner.running_area(0) == a
  expect settle(edit planner, edit panel) == running
}

test "a planner that has begun drawing flashes the whole panel without asking a free slot" {
  var (planner, panel) = white_panel()
  planner.request_flash(whole)
  drive_once(edit planner, edit panel, :loses_status([3]))
  expect panel.running() == [Update { slot: 0, area: whole, waveform: :flash }]
}

test "silent slots hold up nothing that another slot could draw" (seed: u32) {
  var rng = random.new(seed), marks = List<Rect>(), silent = List<Int>()
  slots = 1 + rng.below(5)
  var (planner, panel) = white_panel(400, 1, slots)
  for _ in 0..60 {
    match rng.below(12) {
      0 => planner.request_flash(planner.wanted.bounds())
      1 => panel.spoil(rng.below(slots))
      2 | 3 => silent = List.filled_by(rng.below(3), _ => rng.below(slots))
      4 => marks.clear()
      5..=8 => marks.push(rect(rng.below(400), 0, 1, 1))
      else => panel.advance(rng.below(1200) * 1ms)
    }

    planner.submit(page_with(marks, 400, 1))
    held = silent.filter_map(slot => planner.running_area(slot).map(area => (slot, area)))
    var has_failed = false
    drive_once(edit planner, edit panel, :loses_status(silent)) catch :no_status {
      has_failed = true
    }

    expect has_failed == (held.size > 0)

    // The planner holds what the panel is running and what the silent slots had, and nothing else.
    taken = held + panel.running().map(update => (Int(update.slot), update.area))
    for slot in 0..slots {
      expect planner.running_area(slot) == Map.of_pairs(taken).get(slot)
    }

    expect held.all(((slot, area)) => planner.running_area(slot) == area)
    expect planner.plan(20) == []
  }

  settle(edit planner, edit panel)
}

test "every kind of missing status lets the others carry on, and outranks a later failure" {
  var (planner, panel) = with_two_changes_waiting()
  Panel.status.answer_next(each(:failed, :timed_out, :malformed, :cut_short(:free)))
  later = each("nothing", "temperature", "start")
  if later == "temperature" { Panel.temperature.answer_next(:failed) }
  if later == "start" { Panel.start.answer_next(:failed) }
  expect drive_once(edit planner, edit panel) fails :no_status
  expect planner.running_area(0) == a
  expect panel.running().size == if later == "nothing" { 2 } else { 1 }
  settle(edit planner, edit panel)
}

// It waits for each status until it's interrupted.
type Hang {}

Hang is Panel {
  forward temperature, start

  fn status(self, _slot: Size) -> Panel.status {
    _ = tasks.sleep(1h)
    :canceled
  }
}

test "a canceled call stops at once" {
  var (planner, panel) = with_two_changes_waiting()
  readings = Panel.temperature.calls.size
  with Panel = edit panel {
    with Panel = Hang {} {
      expect tasks.cancel_when(
        () => drive(edit planner),
        () => { _ = tasks.sleep(1s) },
      ) fails :no_status
    }
  }

  expect Panel.temperature.calls.size == readings and planner.running_area(1) is none
}

test "a status that hangs holds up a change for 5 seconds, unless the caller's deadline is first" {
  sim.set_max_delay(0ms)
  var (planner, panel) = with_two_changes_waiting()
  deadline = each(1s, 1m)
  began = Clock.monotonic()
  with Panel = edit panel {
    with Panel = Hang {} {
      expect tasks.limit_waits(deadline, () => drive(edit planner)) fails :no_status
    }
  }

  expect Clock.monotonic() - began == min(deadline, 5s)
  expect (planner.running_area(1) == b) == (deadline > 5s)
  expect settle(edit planner, edit panel).all(update => update.waveform is :animation)
}

test "a new planner starts nothing while a slot's status is unknown" {
  var planner = Planner(Picture(160, 4), 2), panel = SimulatedPanel(160, 4, 2)
  Panel.status.answer_next(each(:failed, :timed_out))
  expect drive_once(edit planner, edit panel) fails :no_status
  expect panel.running() == []
  expect waveforms(settle(edit planner, edit panel)) == [:flash]
}

test "a woken planner starts nothing while a slot's status is unknown" {
  var (planner, panel) = white_panel()

  planner = Planner.wake(page_with([]), 4)
  planner.submit(page_with([a]))
  Panel.status.answer_next(each(:failed, :timed_out))
  expect drive_once(edit planner, edit panel) fails :no_status
  expect panel.running() == []
  expect settle(edit planner, edit panel).map(update => update.area) == [a]
}

test "a new or woken planner starts nothing while any one slot is silent" {
  var (planner, panel) = white_panel()
  page = Picture(160, 160)
  planner = if each(true, false) { Planner(page, 4) } else { Planner.wake(page, 4) }
  planner.submit(page_with([b]))
  silent = each(0..4)
  for _ in 0..3 {
    expect drive_once(edit planner, edit panel, :loses_status([silent])) fails :no_status
  }

  expect panel.running() == []
  expect settle(edit planner, edit panel).size == 1
}
