// Helpers for tests that drive the simulated panel.
import tasks
import ../epaper { Panel, Picture, Planner, Update, Waveform, drive }
import ../simulator { SimulatedPanel }
import ../src/samples { page_with, rect }

// A connection to the panel. It may be slow to load each update. Or it may lose every order to
// start, the order for one slot, the answer to one, the temperature or the status of some slots.
pub type Link =
  | sound
  | loads_in(Duration)
  | loses_order
  | loses_order_for(Size)
  | loses_answer
  | loses_temperature
  | loses_status(List<Int>)

pub Link is Panel {
  fn temperature(self) -> Panel.temperature {
    if self is :loses_temperature { :failed } else { Panel.temperature() }
  }

  fn status(self, slot: Size) -> Panel.status {
    if self is :loses_status(silent) and silent.has(slot) { :failed } else { Panel.status(slot) }
  }

  fn start(self, update: Update, frame: Picture) -> Panel.start {
    if self is :loses_order or self == :loses_order_for(update.slot) { return :failed }
    answer = Panel.start(update, frame)

    // The wait comes last, so that the update starts even if it's interrupted.
    if self is :loads_in(loading) { _ = tasks.sleep(loading) }
    if self is :loses_answer { :failed } else { answer }
  }
}

pub fn drive_once(edit planner: Planner, edit panel: SimulatedPanel, link: Link = :sound) {
  with Panel = edit panel {
    with Panel = link { drive(edit planner) }
  }
}

// Drives the panel five times, a second apart, and expects that to draw everything. It returns the
// updates that were completed, and reports no time to the planner.
pub fn settle(
  edit planner: Planner,
  edit panel: SimulatedPanel,
  link: Link = :sound,
) -> ignorable List<Update> {
  var completed = List<Update>()
  for _ in 0..5 {
    drive_once(edit planner, edit panel, link)
    completed.append(panel.advance(1s))
  }

  expect planner.is_idle() and panel.shown() == planner.wanted
  completed
}

// An idle planner, and the white panel that it has just flashed.
pub fn white_panel(
  width: Int = 160,
  height: Int = 160,
  slots: Int = 4,
) -> (Planner, SimulatedPanel) {
  var planner = Planner(Picture(width, height), slots), panel = SimulatedPanel(width, height, slots)
  expect waveforms(settle(edit planner, edit panel)) == [:flash]
  (planner, panel)
}

// A white panel, with two distant dots waiting to be drawn.
pub fn two_dots() -> (Planner, SimulatedPanel) {
  var (planner, panel) = white_panel(160, 4, 2)
  planner.submit(page_with([rect(0, 0, 1, 1), rect(159, 0, 1, 1)], 160, 4))
  (planner, panel)
}

pub fn waveforms(updates: [Update]) -> List<Waveform> { updates.map(update => update.waveform) }
