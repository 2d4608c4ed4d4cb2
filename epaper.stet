// A driver for electronic paper, which chooses between quick partial updates and flashing ones.

pub module

import ./src/geometry
import ./src/picture
import ./src/planner as planning
import ./src/slots
import ./src/waveform

pub type Coordinate = geometry.Coordinate

pub type Length = geometry.Length
pub type Rect = geometry.Rect
pub type Level = picture.Level
pub type Picture = picture.Picture
pub type WrongByteCount = picture.WrongByteCount
pub type Waveform = waveform.Waveform
pub type Climate = waveform.Climate
pub type Allowance = waveform.Allowance
pub type SlotCount = slots.SlotCount
pub type Update = slots.Update
pub type Planner = planning.Planner
pub type WrongSize = planning.WrongSize

pub const tile_size = geometry.tile_size
pub const black: picture.Level = picture.black
pub const white: picture.Level = picture.white

// A display controller. It has to carry out operations in the order they're called, even one whose
// answer is late. `failed` means that it couldn't be reached.
pub port Panel {
  temperature() within 5s -> celsius(Int) | failed

  // Loads the update's area from the frame, and starts to drive it. It doesn't wait for the ink.
  start(update: Update, frame: Picture) within 5s -> started | failed

  // A slot is `spoiled` if its last update was cut short.
  status(slot: Size) within 5s -> free | busy | spoiled | failed
}

// The operation that didn't get a good answer.
pub type PanelError = no_temperature | not_started | no_status

PanelError is Shown {
  fn text(self) -> Text {
    match self {
      :no_temperature => "the panel didn't report its temperature"
      :not_started => "the panel didn't confirm an update"
      :no_status => "the panel didn't report a slot's status"
    }
  }
}

// Collects the updates that have ended, and starts those that can. Call it every few milliseconds
// while the planner isn't idle. A failure loses nothing: later calls redraw what's in doubt.
pub fn drive(edit planner: Planner) fails PanelError uses Panel {
  for slot in 0..planner.slot_count() {
    area = planner.running_area(slot) else continue
    match Panel.status(slot) {
      :busy => continue
      :free => {}
      :spoiled => planner.request_flash(area)
      :failed | :timed_out | :canceled | :malformed | :cut_short(_) => fail :no_status
    }

    planner.finish(slot)
  }

  if not planner.may_have_updates() { return }
  :celsius(celsius) = Panel.temperature() else fail :no_temperature
  updates = planner.plan(celsius)
  for i, update in updates {
    if Panel.start(update, planner.frame) is :started { continue }

    // This one may be running after all, so each slot stays taken until the panel says it's free.
    for unconfirmed in updates[i..] { planner.request_flash(unconfirmed.area) }
    fail :not_started
  }
}
