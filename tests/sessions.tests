// Whole sessions, judged by what the simulated panel sees. It panics if areas overlap, if a slot is
// busy, or if a waveform doesn't suit the levels or the temperature. A ledger in front of it
// follows each tile's wear.
import random { Rng }
import ../epaper { Allowance, Cleaning, Panel, Picture, Planner, black, drive, white }
import ../simulator { SimulatedPanel }
import ../src/samples { random_area, random_celsius, random_cleaning, rect }
import ./driving { Link }
import ./ledger { Ledger }

type Session { page: Picture, planner: Planner, panel: SimulatedPanel, ledger: Ledger }

fn Session.new(width: Int, height: Int, slots: Int, allowance: Allowance) -> Session {
  page = Picture(width, height)
  Session {
    page,
    planner: Planner(page, slots, allowance),
    panel: SimulatedPanel(width, height, slots),
    ledger: Ledger(width, height, allowance),
  }
}

fn Session.run(edit self, elapsed: Duration, link: Link = :sound) {
  with Panel = edit @panel {
    with Panel = edit @ledger {
      with Panel = link {
        drive(edit @planner) catch problem {
          match problem {
            :not_started => expect link is :loses_order | :loses_answer
            :no_temperature => expect link is :loses_temperature
            :no_status => expect link is :loses_status(_)
          }
        }
      }
    }
  }

  @panel.advance(elapsed)
  @planner.report_time(elapsed)
  if @planner.is_idle() { expect @panel.running() == [] and @panel.shown() == @page }
}

fn Session.spoil(edit self, slot: Size) {
  if @panel.spoil(slot) is some(update) { @ledger.doubt(update.area) }
}

// The program starts again, while the panel carries on with whatever it was doing.
fn Session.restart(edit self) {
  cleaning = @planner.cleaning
  @planner = Planner(@page, @planner.slot_count(), @planner.allowance)
  @planner.set_cleaning(cleaning)
  @ledger.doubt(@page.bounds())
}

// The program finishes drawing, powers down, and carries on from its packed frame. The panel and
// the ledger keep their wear.
fn Session.sleep_and_wake(edit self) {
  cleaning = @planner.cleaning
  @planner.set_cleaning(none)
  @panel.advance(10s)
  @run(10s)
  @run(0s)
  expect @planner.is_idle()

  shown = Picture.from_packed(@page.width, @page.height, @planner.frame.packed(@page.bounds()))
  @planner = Planner.wake(shown, @planner.slot_count(), @planner.allowance)
  @planner.set_cleaning(cleaning)
}

// Most marks are small and black or white, so that slots run side by side and tiles wear out.
fn Session.scribble(edit self, edit rng: Rng) {
  for _ in 0..=rng.below(4) {
    area = random_area(edit rng, @page.bounds())
    level = if rng.chance(0.7) { 15 * rng.below(2) } else { rng.below(16) }
    @page.fill(if rng.chance(0.2) { area } else { rect(area.x, area.y, 1, 1) }, level)
  }

  @planner.submit(@page)
}

fn Session.act(edit self, edit rng: Rng) {
  slots = @planner.slot_count()
  match rng.below(40) {
    0 => @panel.celsius = random_celsius(edit rng)
    1 => @spoil(rng.below(slots))
    2 => @planner.request_flash(random_area(edit rng, @page.bounds()))
    3 => @run(10ms, :loses_order)
    4 => @run(10ms, :loses_answer)
    5..=19 => @scribble(edit rng)
    20 => @restart()
    21 => @run(10ms, :loses_temperature)
    22 => @run(10ms, :loses_status([rng.below(slots)]))
    else => @run(rng.below(500) * 1ms)
  }
}

fn Session.expect_to_come_clean(edit self, edit rng: Rng) {
  threshold = 1 + rng.below(4)
  @planner.set_cleaning(Cleaning { pause: rng.below(3) * 1s, threshold })

  // One round draws all that's left, and each later one cleans a tile or more.
  for _ in 0..2 * @ledger.accounts.size + 4 {
    if @planner.is_idle() and @planner.next_cleaning() is none { break }
    @run(10s)
  }

  expect @planner.is_idle() and @panel.shown() == @page
  expect @panel.most_quick_updates <= @planner.allowance.quick_updates
  expect @ledger.accounts.all(account => account.ghost < threshold)

  @run(24h)
  @run(0s)
  expect @planner.is_idle()
}

test "the rules hold through random pictures, weather, faults and restarts" (seed: u32) {
  set_time_limit(120s)
  var rng = random.new(seed)
  allowance = Allowance { quick_updates: u16(rng.below(6)), ghost: u16(rng.below(30)) }
  slots = 1 + rng.below(5)
  var session = Session(1 + rng.below(130), 1 + rng.below(70), slots, allowance)
  session.panel.celsius = random_celsius(edit rng)
  for _ in 0..120 { session.act(edit rng) }

  // Once everything that's running has ended, one more round of updates draws all the rest.
  session.panel.advance(10s)
  session.run(10s)
  session.run(0s)
  expect session.planner.is_idle()
  expect session.panel.shown() == session.page
  expect session.panel.most_quick_updates <= allowance.quick_updates
}

test "they hold with cleaning on too, and the ghosts are gone in the end" (seed: u32) {
  set_time_limit(120s)
  var rng = random.new(seed)
  allowance = Allowance { quick_updates: u16(rng.below(12)), ghost: u16(rng.below(30)) }
  var session = Session(1 + rng.below(130), 1 + rng.below(70), 1 + rng.below(5), allowance)
  for step in 0..120 {
    if step % 20 == 0 { session.planner.set_cleaning(random_cleaning(edit rng)) }
    session.act(edit rng)
  }

  session.expect_to_come_clean(edit rng)
}

test "they hold however often the program wakes, and older ghosts are cleaned too" (seed: u32) {
  set_time_limit(120s)
  var rng = random.new(seed)
  allowance = Allowance { quick_updates: u16(rng.below(6)), ghost: u16(rng.below(30)) }
  var session = Session(1 + rng.below(130), 1 + rng.below(70), 1 + rng.below(5), allowance)
  if rng.chance(0.3) { session.planner.set_cleaning(random_cleaning(edit rng)) }
  for _ in 0..10 {
    for _ in 0..rng.below(20) { session.act(edit rng) }
    session.sleep_and_wake()
  }

  session.expect_to_come_clean(edit rng)
}

test "the page around a blinking cursor is cleaned" {
  var session = Session(80, 48, each(1..5), Allowance {})
  session.planner.set_cleaning(Cleaning { pause: 2s, threshold: 3 })
  session.run(1s)
  session.page.fill(session.page.bounds(), black)
  for tick in 0..1000 {
    if tick % 50 == 0 { session.page.set(40, 24, white - session.page.get(40, 24)) }
    session.planner.submit(session.page)
    session.run(10ms)
  }

  for account in session.ledger.accounts { expect account.ghost == 0 or account.area.has(40, 24) }
}

test "a change gets its turn among more animations than there are slots" {
  var session = Session(500, 1, each(1..4), Allowance {})
  session.run(1s)

  // The spots take turns to blink, so that their updates end at different times.
  still = each(0..5)
  for tick in 0..60 {
    spot = tick % 5
    if spot != still {
      session.page.set(100 * spot, 0, white - session.page.get(100 * spot, 0))
    }

    if tick == 20 { session.page.set(100 * still, 0, black) }
    session.planner.submit(session.page)
    session.run(40ms)
  }

  expect not session.planner.is_idle()
  expect session.panel.shown().get(100 * still, 0) == black
}

test "a change gets its turn even if every slot's area is always ready to run again" {
  var session = Session(500, 1, 2, Allowance {})
  session.run(1s)

  // The second spot starts late, so that the two slots are never free together.
  (still, first, second) = each((0, 250, 499), (499, 0, 250))
  for tick in 0..40 {
    gray = 1 + tick % 13
    session.page.set(first, 0, gray)
    if tick >= 3 { session.page.set(second, 0, gray) }
    if tick == 5 { session.page.set(still, 0, black) }
    session.planner.submit(session.page)
    session.run(40ms)
  }

  expect session.panel.shown().get(still, 0) == black
}
