import ./simulator { SimulatedPanel }
import ./src/samples { a, b, c }

// Drives the panel until it's idle, and returns the waveforms that it completed.
fn settle(edit planner: Planner, edit panel: SimulatedPanel) -> List<Waveform> {
  var completed = List<Update>()
  for _ in 0..5 {
    with Panel = edit panel { drive(edit planner) }
    completed.append(panel.advance(1s))
  }

  expect planner.is_idle() and panel.shown() == planner.wanted
  completed.map(update => update.waveform)
}

// A white panel, with two distant dots waiting to be drawn.
fn two_dots() -> (Planner, SimulatedPanel) {
  var page = Picture(160, 4), planner = Planner(page, 2), panel = SimulatedPanel(160, 4, 2)
  expect settle(edit planner, edit panel) == [:flash]
  page.set(0, 0, black)
  page.set(159, 0, black)
  planner.submit(page)
  (planner, panel)
}

test "a submitted picture reaches the panel, which is then left alone" {
  var (planner, panel) = two_dots()
  expect settle(edit planner, edit panel) == [:animation, :animation]

  calls = Panel.status.calls.size + Panel.temperature.calls.size
  with Panel = edit panel { drive(edit planner) }
  expect Panel.status.calls.size + Panel.temperature.calls.size == calls
}

test "a spoiled update is drawn again with a flash" {
  var (planner, panel) = two_dots()
  with Panel = edit panel { drive(edit planner) }
  panel.spoil(0)
  expect settle(edit planner, edit panel) == [:flash, :animation]
}

test "updates that weren't confirmed are drawn again with a flash" {
  var (planner, panel) = two_dots()
  Panel.start.answer_next(each(:failed, :timed_out, :canceled, :malformed))
  with Panel = edit panel { expect drive(edit planner) fails :not_started }
  expect settle(edit planner, edit panel) == [:flash, :flash]
}

// It fails the order to start in this slot, which never reaches the panel.
type LostOrder { slot: Size }

LostOrder is Panel {
  forward temperature, status

  fn start(self, update: Update, frame: Picture) -> Panel.start {
    if update.slot == @slot { :failed } else { Panel.start(update, frame) }
  }
}

test "when a start fails partway through a plan, just it and the unsent ones are flashed" {
  var page = Picture(160, 160), planner = Planner(page, 4), panel = SimulatedPanel(160, 160, 4)
  _ = settle(edit planner, edit panel)
  for area in [a, b, c] { page.fill(area, black) }
  planner.submit(page)
  with Panel = edit panel {
    with Panel = LostOrder { slot: 1 } { expect drive(edit planner) fails :not_started }
  }

  expect panel.running() == [Update { slot: 0, area: a, waveform: :animation }]
  expect planner.running_area(1) == c

  sent = Panel.start.calls.size
  expect settle(edit planner, edit panel) == [:animation, :flash, :flash]
  expect Panel.start.calls[sent..].map(call => call.args.update.area) == [c, b]
}

test "nothing starts without a temperature" {
  var (planner, panel) = two_dots()
  Panel.temperature.answer_next(each(:failed, :timed_out))
  with Panel = edit panel { expect drive(edit planner) fails :no_temperature }
  expect panel.running() == []
  expect settle(edit planner, edit panel) == [:animation, :animation]
}

test "a slot whose status is unknown stays taken" {
  var (planner, panel) = two_dots()
  with Panel = edit panel {
    drive(edit planner)
    Panel.status.answer_next(each(:failed, :timed_out))
    expect drive(edit planner) fails :no_status
  }

  expect planner.running_area(0) is not none
  expect settle(edit planner, edit panel) == [:animation, :animation]
}

test "a new planner waits for an update that the one before it left running" {
  var (planner, panel) = two_dots()
  with Panel = edit panel { drive(edit planner) }
  panel.spoil(each(0, 1))

  planner = Planner(planner.wanted, 2)
  expect settle(edit planner, edit panel) == [:animation, :flash]
}

test "a new planner starts nothing while a slot's status is unknown" {
  var planner = Planner(Picture(160, 4), 2), panel = SimulatedPanel(160, 4, 2)
  Panel.status.answer_next(each(:failed, :timed_out))
  with Panel = edit panel { expect drive(edit planner) fails :no_status }
  expect panel.running() == []
  expect settle(edit planner, edit panel) == [:flash]
}

test "failures say what went wrong" {
  expect "{PanelError.not_started}" == "the panel didn't confirm an update"
  expect "{WrongSize { panel_width: 8, panel_height: 6 }}"
    == "the picture isn't 8 by 6, as the panel is"
  expect "{WrongByteCount { expected: 4, actual: 3 }}"
    == "the picture needs 4 bytes, but there are 3"
}
