// Times the planner. It takes a width and a height, and otherwise uses those of a 10.3-inch panel.
import epaper { Cleaning, Picture, Planner, Rect, black, white }
import random

// Each case runs for about this long.
const time_per_case = 500ms

// Switches between a blank page and this one, and reports the mean time of each half of the work.
fn time_switching(name: Str, page: Picture) {
  blank = Picture(page.width, page.height)
  var planner = Planner(blank, 16)
  _ = draw(edit planner)

  var submitting = 0s, planning = 0s, rounds = 0, updates = 0
  while submitting + planning < time_per_case {
    began = Clock.monotonic()
    if rounds % 2 == 0 { planner.submit(page) } else { planner.submit(blank) }
    submitted = Clock.monotonic()
    updates += draw(edit planner)
    submitting += submitted - began
    planning += Clock.monotonic() - submitted
    rounds += 1
  }

  Console.print(
    "{name.pad_end(12)} submit {(submitting / rounds).micros()} us, plan {(planning / rounds).micros()} us, updates {updates / rounds}"
  )
}

// Ghosts the whole page, draws some dots that are too fresh to clean, and times a round of
// cleanings.
fn time_cleaning(name: Str, width: epaper.Length, height: epaper.Length, dots: Int) {
  var page = Picture(width, height), rng = random.new(1)
  var planner = Planner(page, 16)
  _ = draw(edit planner)
  page.fill(page.bounds(), black)
  planner.submit(page)
  _ = draw(edit planner)
  planner.report_time(1s)
  for _ in 0..dots {
    page.set(rng.below(width), rng.below(height), white)
    planner.submit(page)
    _ = draw(edit planner)
  }

  planner.set_cleaning(Cleaning { pause: 1s, threshold: 1 })
  began = Clock.monotonic()
  updates = draw(edit planner)
  planning = Clock.monotonic() - began
  Console.print("{name.pad_end(12)} plan {planning.micros()} us, updates {updates}")
}

// Reports time and polls, while a cleaning is still far off.
fn time_polling(page: Picture) {
  polls = 1_000_000
  var planner = Planner(Picture(page.width, page.height), 16), updates = 0
  planner.set_cleaning(Cleaning { pause: 24h, threshold: 1 })
  _ = draw(edit planner)
  planner.submit(page)
  _ = draw(edit planner)
  _ = draw(edit planner)

  began = Clock.monotonic()
  for _ in 0..polls {
    planner.report_time(1ms)
    updates += draw(edit planner)
  }

  nanos = (Clock.monotonic() - began).micros() * 1000 / polls
  Console.print("{"polling".pad_end(12)} plan {nanos} ns, updates {updates}")
}

fn draw(edit planner: Planner) -> Int {
  updates = planner.plan(20)
  for update in updates { planner.finish(update.slot) }
  updates.size
}

fn parse_length(text: [u8]) -> epaper.Length? { epaper.Length.of(try text.to_int()) }

fn blank_page() -> Picture? {
  match Env.args() {
    [] => Picture(1872, 1404)
    [width, height] => Picture(try parse_length(width), try parse_length(height))
    else => none
  }
}

fn main() -> u8 {
  var page = blank_page() else {
    Log.line("usage: bench [WIDTH HEIGHT], each from 1 to 65535")
    return 2
  }

  var rng = random.new(1)
  time_switching("no change", page)

  page.set(page.width / 2, page.height / 2, black)
  time_switching("one dot", page)

  for _ in 0..200 {
    page.set(rng.below(page.width), rng.below(page.height), black)
  }

  time_switching("200 dots", page)

  noise = rng.bytes(page.width.ceil_div(2) * page.height)
  time_switching("every tile", Picture.from_packed(page.width, page.height, noise))

  Console.print("With cleaning on:")
  time_polling(page)
  time_cleaning("whole page", page.width, page.height, 0)
  time_cleaning("30 dots", page.width, page.height, 30)
  0
}
