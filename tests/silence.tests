// Driving a panel that won't give the status of some slots, as a caller sees it.
import ../epaper { Panel, Picture, Planner, Rect, Update, black, drive }
import ../simulator { SimulatedPanel }

const a = Rect { x: 0, y: 0, width: 16, height: 16 }
const b = Rect { x: 144, y: 144, width: 16, height: 16 }
const whole = Rect { x: 0, y: 0, width: 160, height: 160 }

type Silence { slots: List<Int> }

Silence is Panel {
  forward temperature, start

  fn status(self, slot: Size) -> Panel.status {
    if @slots.has(slot) { :failed } else { Panel.status(slot) }
  }
}

type Device { planner: Planner, panel: SimulatedPanel }

// A white panel whose first flash has finished.
fn Device.new(width: Int = 160, height: Int = 160, slots: Int = 4) -> Device {
  planner = Planner(Picture(width, height), slots)
  var device = Device { planner, panel: SimulatedPanel(width, height, slots) }
  device.settle()
  device
}

fn Device.run(edit self, silent: [Int] = []) {
  with Panel = edit @panel {
    with Panel = Silence { slots: silent } { drive(edit @planner) }
  }
}

// Submits a white picture, with these areas in black.
fn Device.submit(edit self, areas: [Rect]) {
  var page = Picture(@panel.width, @panel.height)
  for area in areas { page.fill(area, black) }
  @planner.submit(page)
}

// Drives the panel until the planner is idle, and returns the updates that it completed.
fn Device.settle(edit self) -> ignorable List<Update> {
  var completed = List<Update>()
  for _ in 0..5 {
    @run()
    completed.append(@panel.advance(1s))
  }

  expect @planner.is_idle() and @panel.shown() == @planner.wanted
  completed
}

// A is turning black in slot 0, and is then wanted in white, and B in black.
fn with_two_changes_waiting() -> Device {
  var device = Device()
  device.submit([a])
  device.run()
  device.submit([b])
  device
}

test "a silent slot keeps its area, while the other slots carry on" {
  var device = with_two_changes_waiting()
  expect device.run([0]) fails :no_status
  expect device.panel.advance(1s) == [
    Update { slot: 0, area: a, waveform: :animation },
    Update { slot: 1, area: b, waveform: :animation },
  ]

  expect device.run([0]) fails :no_status
  expect device.panel.running() == []
  expect device.planner.running_area(0) == a and device.planner.running_area(1) is none
  expect device.settle() == [Update { slot: 0, area: a, waveform: :animation }]
}

test "a planner that has begun drawing flashes the whole panel without asking a free slot" {
  var device = Device()
  device.planner.request_flash(whole)
  device.run([3])
  expect device.panel.running() == [Update { slot: 0, area: whole, waveform: :flash }]
}
