// Rules that span several calls. Each function makes the calls, and is proved to return true.
import ./epaper { Allowance, Picture, Planner, SlotCount }

pub fn the_same_picture_starts_nothing_after_waking(
  shown: Picture,
  slots: SlotCount,
  allowance: Allowance,
  celsius: Int,
) -> Bool {
  claim succeeds and result

  var planner = Planner.wake(shown, slots, allowance)
  planner.submit(shown)
  planner.is_idle() and planner.plan(celsius).is_empty()
}

// A program that wakes for every change never adds a quick update to those that it has forgotten.
pub fn the_first_plan_after_waking_only_flashes(
  shown: Picture,
  next: Picture,
  slots: SlotCount,
  allowance: Allowance,
  celsius: Int,
) -> Bool {
  require next.width == shown.width, next.height == shown.height
  claim succeeds and result

  var planner = Planner.wake(shown, slots, allowance)
  planner.submit(next)
  updates = planner.plan(celsius)
  planner.frame == next and updates.all(update => update.waveform is :flash)
}
