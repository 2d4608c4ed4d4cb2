// Times asking an idle planner whether it's idle, and fails if that's far slower on a large panel.
import epaper { Length, Picture, Planner }

// The large panel has 100 times the tiles, so this leaves room for a busy machine.
const max_ratio = 10

// The best of ten runs of 100,000 polls.
fn time_polling(width: Length, height: Length) -> Duration {
  var planner = Planner.wake(Picture(width, height), 4), best = 1h
  for _ in 0..10 {
    began = Clock.monotonic()
    for _ in 0..100_000 {
      planner.report_time(1ms)
      if not planner.is_idle() { panic("a woken planner stays idle") }
    }

    best = min(best, Clock.monotonic() - began)
  }

  best
}

fn main() -> u8 {
  small = time_polling(160, 160)
  large = time_polling(1872, 1404)
  Console.print("100,000 polls take {small} at 160 by 160, and {large} at 1872 by 1404")
  if large <= small * max_ratio { 0 } else { 1 }
}
