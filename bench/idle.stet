// Times polling an idle planner, and fails if that's far slower on a large panel.
import epaper { Cleaning, Picture, Planner, black }

// The large panel has 100 times the tiles, so this leaves room for a busy machine.
const max_ratio = 10

// The last thing that happened to an idle planner.
type History = woken | finished | planned_again | undone

fn idle_planner(page: Picture, history: History, is_cleaning: Bool) -> Planner {
  var planner = Planner.wake(page, 4), changed = copy page
  if is_cleaning { planner.set_cleaning(Cleaning { pause: 24h, threshold: 1 }) }
  if history is :woken { return planner }

  changed.set(0, 0, black)
  planner.submit(changed)
  if history is :undone {
    planner.submit(page)
    return planner
  }

  for update in planner.plan(20) { planner.finish(update.slot) }
  if history is :planned_again { _ = planner.plan(20) }
  planner
}

// The best of ten runs of 100,000 polls.
fn time_polling(take planner: Planner) -> Duration {
  var best = 1h
  for _ in 0..10 {
    began = Clock.monotonic()
    for _ in 0..100_000 {
      planner.report_time(1ms)
      if not planner.is_idle() or planner.next_cleaning() == 0s { panic("nothing is new or due") }
    }

    best = min(best, Clock.monotonic() - began)
  }

  best
}

fn main() -> u8 {
  Console.print("100,000 polls at 160 by 160, and at 1872 by 1404:")
  var is_quick = true
  for history in History.all {
    for is_cleaning in [false, true] {
      small = time_polling(idle_planner(Picture(160, 160), history, is_cleaning))
      large = time_polling(idle_planner(Picture(1872, 1404), history, is_cleaning))
      Console.print("{history}, cleaning {is_cleaning}: {small}, {large}")
      if large > small * max_ratio { is_quick = false }
    }
  }

  if is_quick { 0 } else { 1 }
}
