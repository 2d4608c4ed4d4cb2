// Driving a panel that won't give the status of some slots, as a caller sees it.
import random
import sim
import tasks
import ../epaper { Panel, Picture, Planner, Rect, Update, black, drive }
import ../simulator { SimulatedPanel }
import ../src/samples { a, b, rect, whole }

type Silence { slots: List<Int> }

Silence is Panel {
  forward temperature, start

  fn status(self, slot: Size) -> Panel.status {
    if @slots.has(slot) { :failed } else { Panel.status(slot) }
  }
}

type Device { planner: Planner, panel: SimulatedPanel }

// A white panel whose first flash has finished.
fn Device.new(width: Int = 160, height: Int = 160, slots: Int = 4) -> Device {
  planner = Planner(Picture(width, height), slots)
  var device = Device { planner, panel: SimulatedPanel(width, height, slots) }
  device.settle()
  device
}

fn Device.run(edit self, silent: [Int] = []) {
  with Panel = edit @panel {
    with Panel = Silence { slots: silent } { drive(edit @planner) }
  }
}

// Submits a white picture, with these areas in black.
fn Device.submit(edit self, areas: [Rect]) {
  var page = Picture(@panel.width, @panel.height)
  for area in areas { page.fill(area, black) }
  @planner.submit(page)
}

// Drives the panel until the planner is idle, and returns the updates that it completed.
fn Device.settle(edit self) -> ignorable List<Update> {
  var completed = List<Update>()
  for _ in 0..5 {
    @run()
    completed.append(@panel.advance(1s))
  }

  expect @planner.is_idle() and @panel.shown() == @planner.wanted
  completed
}

// A is turning black in slot 0, and is then wanted in white, and B in black.
fn with_two_changes_waiting() -> Device {
  var device = Device()
  device.submit([a])
  device.run()
  device.submit([b])
  device
}

test "a silent slot keeps its area, while the other slots carry on" {
  var device = with_two_changes_waiting()
  expect device.run([0]) fails :no_status
  expect device.panel.advance(1s) == [
    Update { slot: 0, area: a, waveform: :animation },
    Update { slot: 1, area: b, waveform: :animation },
  ]

  expect device.run([0]) fails :no_status
  expect device.panel.running() == []
  expect device.planner.running_area(0) == a and device.planner.running_area(1) is none
  expect device.settle() == [Update { slot: 0, area: a, waveform: :animation }]
}

test "a spoiled update is flashed again beside a silent slot" {
  var device = Device()
  device.submit([a, b])
  device.run()
  expect device.panel.spoil(1) == Update { slot: 1, area: b, waveform: :animation }
  expect device.run([0]) fails :no_status
  running = device.panel.running()
  expect running == [
    Update { slot: 0, area: a, waveform: :animation },
    Update { slot: 1, area: b, waveform: :flash },
  ]

  expect device.planner.running_area(0) == a
  expect device.settle() == running
}

test "a planner that has begun drawing flashes the whole panel without asking a free slot" {
  var device = Device()
  device.planner.request_flash(whole)
  device.run([3])
  expect device.panel.running() == [Update { slot: 0, area: whole, waveform: :flash }]
}

test "silent slots hold up nothing that another slot could draw" (seed: u32) {
  var rng = random.new(seed), marks = List<Rect>(), silent = List<Int>()
  slots = 1 + rng.below(5)
  var device = Device(400, 1, slots)
  for _ in 0..60 {
    match rng.below(12) {
      0 => device.planner.request_flash(device.planner.wanted.bounds())
      1 => device.panel.spoil(rng.below(slots))
      2 | 3 => silent = List.filled_by(rng.below(3), _ => rng.below(slots))
      4 => marks.clear()
      5..=8 => marks.push(rect(rng.below(400), 0, 1, 1))
      else => device.panel.advance(rng.below(1200) * 1ms)
    }

    device.submit(marks)
    held = silent.filter_map(slot => device.planner.running_area(slot).map(area => (slot, area)))
    var has_failed = false
    device.run(silent) catch :no_status { has_failed = true }
    expect has_failed == (held.size > 0)

    // The planner holds what the panel is running and what the silent slots had, and nothing else.
    taken = held + device.panel.running().map(update => (Int(update.slot), update.area))
    for slot in 0..slots {
      expect device.planner.running_area(slot) == Map.of_pairs(taken).get(slot)
    }

    expect held.all(((slot, area)) => device.planner.running_area(slot) == area)
    expect device.planner.plan(20) == []
  }

  device.settle()
}

test "every kind of missing status lets the others carry on, and outranks a later failure" {
  var device = with_two_changes_waiting()
  Panel.status.answer_next(each(:failed, :timed_out, :malformed, :cut_short(:free)))
  later = each("nothing", "temperature", "start")
  if later == "temperature" { Panel.temperature.answer_next(:failed) }
  if later == "start" { Panel.start.answer_next(:failed) }
  expect device.run() fails :no_status
  expect device.planner.running_area(0) == a
  expect device.panel.running().size == if later == "nothing" { 2 } else { 1 }
  device.settle()
}

// It waits for each status until it's interrupted.
type Hang {}

Hang is Panel {
  forward temperature, start

  fn status(self, _slot: Size) -> Panel.status {
    _ = tasks.sleep(1h)
    :canceled
  }
}

test "a canceled call stops at once" {
  var device = with_two_changes_waiting()
  readings = Panel.temperature.calls.size
  with Panel = edit device.panel {
    with Panel = Hang {} {
      expect tasks.cancel_when(
        () => drive(edit device.planner),
        () => { _ = tasks.sleep(1s) },
      ) fails :no_status
    }
  }

  expect Panel.temperature.calls.size == readings and device.planner.running_area(1) is none
}

test "a status that hangs holds up a change for 5 seconds, unless the caller's deadline is first" {
  sim.set_max_delay(0ms)
  var device = with_two_changes_waiting()
  deadline = each(1s, 1m)
  began = Clock.monotonic()
  with Panel = edit device.panel {
    with Panel = Hang {} {
      expect tasks.limit_waits(deadline, () => drive(edit device.planner)) fails :no_status
    }
  }

  expect Clock.monotonic() - began == min(deadline, 5s)
  expect (device.planner.running_area(1) == b) == (deadline > 5s)
  expect device.settle().all(update => update.waveform is :animation)
}

test "a new or woken planner starts nothing while any one slot is silent" {
  var device = Device()
  page = Picture(160, 160)
  device.planner = if each(true, false) { Planner(page, 4) } else { Planner.wake(page, 4) }
  device.submit([b])
  silent = each(0..4)
  for _ in 0..3 { expect device.run([silent]) fails :no_status }
  expect device.panel.running() == []
  expect device.settle().size == 1
}
