// A driver for electronic paper, which chooses between quick partial updates and flashing ones.

pub module

// A panic or an endless loop would stop the device, so each guard and loop has to be proved.
must only panic explicitly
must terminate

import ./src/geometry
import ./src/picture
import ./src/planner as planning
import ./src/slots
import ./src/waveform

pub type Coordinate = geometry.Coordinate

pub type Length = geometry.Length
pub type Rect = geometry.Rect
pub type Level = picture.Level
pub type Picture = picture.Picture
pub type WrongByteCount = picture.WrongByteCount
pub type Waveform = waveform.Waveform
pub type Climate = waveform.Climate
pub type Allowance = waveform.Allowance
pub type Wear = waveform.Wear
pub type SlotCount = slots.SlotCount
pub type Update = slots.Update
pub type Planner = planning.Planner
pub type Cleaning = planning.Cleaning
pub type WrongSize = planning.WrongSize

pub const tile_size = geometry.tile_size
pub const black: picture.Level = picture.black
pub const white: picture.Level = picture.white

// A display controller. It has to carry out operations in the order they're called, even one whose
// answer is late. `failed` means that it couldn't be reached.
pub port Panel {
  temperature() within 5s -> celsius(Int) | failed

  // Loads the update's area from the frame, and starts to drive it. It doesn't wait for the ink,
  // but a large area can take minutes to load over a slow link.
  start(update: Update, frame: Picture) within 5m -> started | failed

  // A slot is `spoiled` if its last update was cut short, and `free` if it has never had one.
  status(slot: Size) within 5s -> free | busy | spoiled | failed
}

// The operation that didn't get a good answer.
pub type PanelError = no_temperature | not_started | no_status

PanelError is Shown {
  fn text(self) -> Text {
    match self {
      :no_temperature => "the panel didn't report its temperature"
      :not_started => "the panel didn't confirm an update"
      :no_status => "the panel didn't report a slot's status"
    }
  }
}

// Collects the updates that have ended, and starts those that can. Call it every few milliseconds
// while the planner isn't idle. A failure loses nothing: later calls redraw what's in doubt.
// A slot whose status can't be read counts as still running. The call carries on with the others,
// unless it's canceled, and then fails with `no_status`, whatever else has failed.
pub fn drive(edit planner: Planner) fails PanelError uses Panel {
  claim planner.wanted == old planner.wanted and planner.allowance == old planner.allowance
  claim planner.cleaning == old planner.cleaning and Planner.report_time never called

  // A slot is given up only once the panel has said that its update is over.
  claim keeps_running(old planner, planner)
  claim before Planner.finish(current, slot) {
    last Panel.status(slot) returned :free
      or (last Panel.status(slot) returned :spoiled
        and current.running_area(slot) is some(area)
        and current.will_flash(area))
  }

  // A new or woken planner starts nothing until the panel has said that every slot is at rest.
  claim before Panel.start(_, _) {
    if (old planner).needs_panel_at_rest() {
      every slot in 0..(old planner).slot_count() { has_ended(slot) }
    }
  }

  // The thermometer is left alone while nothing is new or due.
  claim before Panel.temperature { last Planner.may_have_updates returned true }

  // The panel gets only what was just planned for its temperature, and gets it once.
  claim before Planner.plan(_, celsius) { last Panel.temperature returned :celsius(celsius) }
  claim after Planner.plan returned updates { start_all(_, updates) called }
  claim before Panel.start(update, _) {
    last Planner.plan returned updates and updates.get(Panel.start.calls.size) == update
  }

  // The caller's planner has the pixels that were sent, and holds each update's slot. It redraws
  // any that wasn't confirmed.
  claim every Panel.start(_, frame) returned _ { frame == planner.frame }
  claim after Planner.plan returned updates {
    every update in updates {
      planner.running_area(update.slot) == update.area
        and (Panel.start(update: update) returned :started or planner.will_flash(update.area))
    }
  }

  // It asks for a flash only when an update has gone wrong.
  claim before Planner.request_flash(current, area) {
    (last Panel.status(slot) returned :spoiled and current.running_area(slot) == area)
      or (last Panel.start(_, _) returned answer and answer is not :started)
  }

  // It starts all that it can, even beside a silent slot, unless it has to wait for the panel to
  // rest, is canceled, or gets some other bad answer.
  claim if not was_stopped() {
    collect_ended returned _
      and ((planner.is_saturated() and not planner.could_clean())
        or (planner.needs_panel_at_rest() and last Panel.status(_) returned :busy))
  }

  claim if is_at_rest called { (old planner).needs_panel_at_rest() }
  claim fails == (was_stopped() or collect_ended returned false)
  claim (fails :no_status) == lacks_a_status()

  has_every_status = collect_ended(edit planner)
  start_waiting(edit planner) catch problem {
    if has_every_status { fail problem }
  }

  if not has_every_status { fail :no_status }
}

fn start_waiting(edit planner: Planner) fails PanelError {
  if not planner.may_have_updates() { return }

  // After a restart, the panel may still be running an earlier planner's updates.
  if planner.needs_panel_at_rest() and not is_at_rest(planner.slot_count()) { return }
  :celsius(celsius) = Panel.temperature() else fail :no_temperature
  updates = planner.plan(celsius)
  start_all(edit planner, updates)
}

// Whether the call was canceled, or got a bad answer about anything but a running slot.
spec fn was_stopped() -> Bool {
  collect_ended failed _
    or is_at_rest failed _
    or start_all failed _
    or (last Panel.temperature returned answer and answer is not :celsius(_))
}

spec fn lacks_a_status() -> Bool {
  any Panel.status(_) returned answer { answer is not (:free | :busy | :spoiled) }
}

// Whether the panel has said that this slot's update is over.
spec fn has_ended(slot: Int) -> Bool {
  any Panel.status(asked) returned answer { asked == slot and answer is :free | :spoiled }
}

// Each update that was running still has its slot, unless it has ended.
spec fn keeps_running(before: Planner, after: Planner) -> Bool {
  after.slot_count() == before.slot_count() and every slot in 0..before.slot_count() {
    before.running_area(slot) is none
      or after.running_area(slot) == before.running_area(slot)
      or has_ended(slot)
  }
}

// Returns whether the panel gave the status of every running slot. It fails only if it's canceled.
fn collect_ended(edit planner: Planner) -> Bool fails PanelError {
  claim keeps_running(old planner, planner)
  claim planner.needs_panel_at_rest() == (old planner).needs_panel_at_rest()
  claim if Panel.status returned :canceled { fails :no_status } else { succeeds }
  claim if succeeds { result == not lacks_a_status() }

  // Each running slot is asked about, and none is kept once its update is over.
  claim every Panel.status(slot) returned answer {
    answer is not (:free | :spoiled) or planner.running_area(slot) is none
  }

  claim if succeeds {
    every slot in 0..planner.slot_count() {
      planner.running_area(slot) is none or Panel.status(slot) returned _
    }
  }

  var has_every_status = true
  for slot in 0..planner.slot_count() {
    area = planner.running_area(slot) else continue
    match Panel.status(slot) {
      :busy => continue
      :free => {}
      :spoiled => planner.request_flash(area)
      :canceled => fail :no_status

      // If the caller's deadline was the cause, the next operation is canceled at once.
      :failed | :timed_out | :malformed | :cut_short(_) => {
        has_every_status = false
        continue
      }
    }

    planner.finish(slot)
  }

  has_every_status
}

fn is_at_rest(slot_count: Size) -> Bool fails PanelError {
  claim if lacks_a_status() { fails :no_status } else { succeeds }
  claim if succeeds {
    if result {
      every slot in 0..slot_count { has_ended(slot) }
    } else {
      last Panel.status(_) returned :busy
    }
  }

  for slot in 0..slot_count {
    match Panel.status(slot) {
      :busy => return false
      :free | :spoiled => {}
      :failed | :timed_out | :canceled | :malformed | :cut_short(_) => fail :no_status
    }
  }

  true
}

fn start_all(edit planner: Planner, updates: [Update]) fails PanelError {
  proved require every update in updates { planner.frame.contains(update.area) }

  // The panel gets each update once, with the frame's pixels. What it doesn't confirm is redrawn.
  claim before Panel.start(update, frame) {
    updates.get(Panel.start.calls.size) == update and frame == (old planner).frame
  }

  claim every update in updates {
    Panel.start(update: update) returned :started or planner.will_flash(update.area)
  }

  claim planner.frame == (old planner).frame
  claim every Panel.start(_, frame) returned _ { frame == planner.frame }
  claim fails == (last Panel.start(_, _) returned answer and answer is not :started)
  claim succeeds or fails :not_started
  claim if succeeds {
    identical(planner, old planner) and Panel.start.calls.size == updates.size
  }

  for i, update in updates {
    if Panel.start(update, planner.frame) is :started { continue }

    // This one may be running after all, so each slot stays taken until the panel says it's free.
    for unconfirmed in updates[i..] { planner.request_flash(unconfirmed.area) }
    fail :not_started
  }
}
