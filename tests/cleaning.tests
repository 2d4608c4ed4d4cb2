// Cleaning during pauses, as a caller sees it.
import ../epaper { Cleaning, Picture, Planner, Rect, Update, Wear, black, white }
import ../src/samples { rect }

const a = Rect { x: 0, y: 0, width: 16, height: 16 }
const b = Rect { x: 144, y: 144, width: 16, height: 16 }
const whole = Rect { x: 0, y: 0, width: 160, height: 160 }
const usual = Cleaning { pause: 2s, threshold: 6 }

// An idle planner whose panel is white, with cleaning on.
fn settled(slots: Int = 4) -> Planner {
  var planner = Planner(Picture(160, 160), slots)
  planner.set_cleaning(usual)
  run_round(edit planner)
  planner
}

fn draw(edit planner: Planner, area: Rect, level: Int) {
  var picture = copy planner.wanted
  picture.fill(area, level)
  planner.submit(picture)
}

fn run_round(edit planner: Planner) -> ignorable List<Update> {
  updates = planner.plan(20)
  for update in updates { planner.finish(update.slot) }
  updates
}

// Swaps the black and white of an area that's all one or the other, and returns the updates.
fn flip(edit planner: Planner, area: Rect, times: Int = 1) -> ignorable List<Update> {
  var updates = List<Update>()
  for _ in 0..times {
    draw(edit planner, area, white - planner.wanted.get(area.x, area.y))
    updates.append(run_round(edit planner))
  }

  updates
}

test "the next cleaning is a pause after the update that takes a tile to the threshold" {
  var planner = settled()
  flip(edit planner, a)
  planner.report_time(1s)
  expect planner.next_cleaning() is none
  flip(edit planner, a)
  expect planner.next_cleaning() == 2s
  planner.report_time(1_999_999us)
  expect planner.next_cleaning() == 1us
  planner.report_time(each(1us, 1h))
  expect planner.next_cleaning() == 0s
}

test "the setting can change at any moment, and time counts while it's off" {
  var planner = settled()
  flip(edit planner, a, 2)
  planner.set_cleaning(none)
  planner.report_time(500ms)
  expect planner.next_cleaning() is none
  planner.set_cleaning(usual)
  expect planner.next_cleaning() == 1500ms
  planner.set_cleaning(Cleaning { pause: 0s, threshold: 1 })
  expect planner.next_cleaning() == 0s
  planner.set_cleaning(Cleaning { pause: 0s, threshold: each(7, 65_542, Int.max_value()) })
  expect planner.next_cleaning() is none
}

test "a tile is left out while a change waits for it, and keeps its time if that's undone" {
  var planner = settled()
  flip(edit planner, a, 2)
  planner.report_time(500ms)
  flip(edit planner, b, 2)
  draw(edit planner, a, black)
  expect planner.next_cleaning() == 2s
  draw(edit planner, a, white)
  expect planner.next_cleaning() == 1500ms
  planner.request_flash(whole)
  expect planner.next_cleaning() is none
}

test "time still counts after the longest sleeps" {
  var planner = settled()
  endless = Duration.from_seconds(Int.max_value())
  for _ in 0..20 { planner.report_time(endless) }
  flip(edit planner, a, 2)
  planner.report_time(1ms)
  expect planner.next_cleaning() == 1999ms
  planner.set_cleaning(Cleaning { pause: endless, threshold: 6 })
  expect planner.next_cleaning() == endless - 1ms
  planner.report_time(endless)
  expect planner.next_cleaning() == 0s
}
