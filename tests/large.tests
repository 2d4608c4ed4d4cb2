// Long runs with many tiles and slots, where a page has to be cut around many running updates. The
// simulated panel is too slow at this size, so each plan is audited a tile at a time.
import random { Rng }
import ../epaper { Allowance, Cleaning, black, white }
import ../src/samples { random_area, random_celsius, random_cleaning, rect }
import ./audit { Audit }

// Marks are mostly small, and each is planned at once, so that many slots are busy together.
fn Audit.act(edit self, edit rng: Rng, celsius: Int) {
  area = random_area(edit rng, @page.bounds())
  small = rect(area.x, area.y, min(area.width, 20), min(area.height, 20))
  level = if rng.chance(0.7) { 15 * rng.below(2) } else { rng.below(16) }
  match rng.below(24) {
    0 => @draw(area, level)
    1 => @request_flash(if rng.chance(0.3) { area } else { small })
    2..=5 => for _ in 0..=@running.size / 4 { @finish(rng.below(@running.size)) }
    else => @draw(small, level)
  }

  if rng.chance(0.8) { @plan(celsius) }
}

test "each plan is fair, apart and as quick as it may be, with up to 40 slots" (seed: u32) {
  set_time_limit(120s)
  var rng = random.new(seed)
  allowance = Allowance { quick_updates: u16(rng.below(6)), ghost: u16(rng.below(16)) }
  var audit = Audit(200 + rng.below(300), 150 + rng.below(200), 1 + rng.below(40), allowance)
  var celsius = random_celsius(edit rng)
  for _ in 0..150 {
    if rng.chance(0.05) { celsius = random_celsius(edit rng) }
    audit.act(edit rng, celsius)
  }

  audit.expect_to_settle()
}

test "cleaning keeps its rules among changes, sleeps and new settings" (seed: u32) {
  set_time_limit(120s)
  var rng = random.new(seed)
  allowance = Allowance { quick_updates: u16(rng.below(12)), ghost: u16(rng.below(32)) }
  slots = 1 + rng.below(if rng.chance(0.7) { 5 } else { 40 })
  var audit = Audit(1 + rng.below(250), 1 + rng.below(200), slots, allowance)
  audit.set_cleaning(random_cleaning(edit rng))
  var celsius = 20
  for _ in 0..200 {
    match rng.below(50) {
      0 => celsius = random_celsius(edit rng)
      1 => audit.set_cleaning(random_cleaning(edit rng))
      2 => audit.sleep(Duration.from_seconds(Int.max_value()))
      3..=14 => audit.sleep(rng.below(5) * 100ms)
      15..=24 => audit.finish(rng.below(slots))
      25..=34 => audit.plan(celsius)
      else => audit.act(edit rng, celsius)
    }

    audit.judge_answers(random_area(edit rng, audit.page.bounds()))
  }

  audit.expect_to_come_clean()
}

test "a woken planner's plans keep the same rules" (seed: u32) {
  set_time_limit(120s)
  var rng = random.new(seed)
  allowance = Allowance { quick_updates: u16(rng.below(12)), ghost: u16(rng.below(32)) }
  var audit = Audit(1 + rng.below(250), 1 + rng.below(200), 1 + rng.below(8), allowance)
  celsius = random_celsius(edit rng)
  for step in 0..90 {
    if step % 30 == 0 { audit.wake() }
    match rng.below(30) {
      0 => audit.set_cleaning(random_cleaning(edit rng))
      1..=5 => audit.sleep(rng.below(5) * 100ms)
      else => audit.act(edit rng, celsius)
    }

    audit.judge_answers(random_area(edit rng, audit.page.bounds()))
  }

  audit.expect_to_come_clean()
}

test "a page is cleaned around 30 fresh marks, on a real panel and on the longest ones" {
  set_time_limit(120s)
  (width, height) = each((1872, 1404), (65_535, 17), (17, 65_535))
  var rng = random.new(1), audit = Audit(width, height, 16, Allowance {})
  audit.draw(audit.page.bounds(), black)
  audit.expect_to_settle()
  audit.sleep(1s)
  for _ in 0..30 {
    audit.draw(rect(rng.below(width), rng.below(height), 1, 1), white)
    audit.plan(20)
    audit.finish_all()
  }

  audit.set_cleaning(Cleaning { pause: 1s, threshold: 3 })
  expect audit.plan(20).size == 15
  audit.expect_to_come_clean()
}

test "a page turn is cut around 30 running updates, on a real panel and on the longest ones" {
  set_time_limit(120s)
  (width, height) = each((1872, 1404), (65_535, 17), (17, 65_535))
  slots = each(31, 128)
  var rng = random.new(1), audit = Audit(width, height, slots, Allowance {})
  audit.draw(rect(width - 1, height - 1, 1, 1), black)
  audit.plan(20)
  while audit.running.count(slot => slot is not none) < 30 {
    audit.draw(rect(rng.below(width), rng.below(height), 1, 1), black)
    audit.plan(20)
  }

  audit.draw(audit.page.bounds(), 7)
  audit.plan(20)

  // With a slot to spare, all of the page around the dots has started.
  expect audit.running.has(none) == (slots == 128)
  audit.expect_to_settle()
}
