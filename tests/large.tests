// Sessions with many tiles and slots, where a page has to be cut around many running updates. The
// simulated panel is too slow at this size, so each plan is judged a tile at a time, by a ledger.
import random { Rng }
import ../epaper { Allowance, Picture, Planner, Rect, Update, black }
import ../src/samples { random_area, random_celsius, rect }
import ./ledger { Ledger }

type Session {
  page: Picture,
  planner: Planner,
  ledger: Ledger,
  running: List<Update?>,
  // For each of the ledger's accounts, the request since which it has needed drawing.
  waiting_since: List<Int?>,
  requests: Int = 0,
}

// A session whose first flash has finished.
fn Session.new(width: Int, height: Int, slots: Int, allowance: Allowance) -> Session {
  page = Picture(width, height)
  ledger = Ledger(width, height, allowance)
  var session = Session {
    page,
    planner: Planner(page, slots, allowance),
    ledger,
    running: List.filled(slots, none),
    waiting_since: List.filled(ledger.accounts.size, 0),
  }

  session.expect_to_settle()
  session
}

fn Session.draw(edit self, area: Rect, level: Int) {
  @page.fill(area, level)
  @planner.submit(@page)
  @note_request(area)
}

fn Session.request_flash(edit self, area: Rect) {
  @planner.request_flash(area)
  @ledger.doubt(area)
  @note_request(area)
}

fn Session.note_request(edit self, area: Rect) {
  @requests += 1
  for i, account in @ledger.accounts {
    if not account.area.overlaps(area) { continue }
    is_drawn = account.pixels == @page.packed(account.area)
    @waiting_since[i] = if is_drawn { none } else { @waiting_since[i] else @requests }
  }
}

fn Session.is_running_over(self, area: Rect) -> Bool {
  @running.any(slot => slot is some(update) and update.area.overlaps(area))
}

// The longest wait among the tiles in this area that nothing is driving.
fn Session.longest_wait(self, area: Rect) -> Int? {
  var longest: Int? = none
  for i, account in @ledger.accounts {
    since = @waiting_since[i] else continue
    if since < (longest else Int.max_value())
        and account.area.overlaps(area)
        and not @is_running_over(account.area) {
      longest = since
    }
  }

  longest
}

fn Session.plan(edit self, celsius: Int) -> ignorable List<Update> {
  updates = @planner.plan(celsius)
  for update in updates {
    area = update.area
    expect @running[update.slot] is none and not @is_running_over(area)
    expect @planner.frame.packed(area) == @page.packed(area)
    expect update.waveform == @ledger.quickest(area, @page, celsius)

    longest = @longest_wait(area)
    expect longest is not none and longest == @longest_wait(@page.bounds())

    @running[update.slot] = update
    @ledger.charge(update, @page, celsius)
    for i, account in @ledger.accounts {
      if account.area.overlaps(area) { @waiting_since[i] = none }
    }
  }

  // No slot is left free while there's something that it could draw.
  if @running.has(none) { expect @longest_wait(@page.bounds()) is none }
  updates
}

fn Session.finish(edit self, slot: Size) {
  if @running[slot].take() is not none { @planner.finish(slot) }
}

fn Session.finish_all(edit self) {
  for slot in 0..@running.size { @finish(slot) }
}

// Once everything that's running has ended, one more round of updates draws all the rest.
fn Session.expect_to_settle(edit self) {
  @finish_all()
  @plan(20)
  @finish_all()
  expect @planner.is_idle()
  expect @ledger.accounts.all(account => account.pixels == @page.packed(account.area))
}

// Marks are mostly small, and each is planned at once, so that many slots are busy together.
fn Session.act(edit self, edit rng: Rng, celsius: Int) {
  area = random_area(edit rng, @page.bounds())
  small = rect(area.x, area.y, min(area.width, 20), min(area.height, 20))
  level = if rng.chance(0.7) { 15 * rng.below(2) } else { rng.below(16) }
  match rng.below(24) {
    0 => @draw(area, level)
    1 => @request_flash(if rng.chance(0.3) { area } else { small })
    2..=5 => for _ in 0..=@running.size / 4 { @finish(rng.below(@running.size)) }
    else => @draw(small, level)
  }

  if rng.chance(0.8) { @plan(celsius) }
}

test "each plan is fair, apart and as quick as it may be, with up to 40 slots" (seed: u32) {
  set_time_limit(120s)
  var rng = random.new(seed)
  allowance = Allowance { quick_updates: u16(rng.below(6)), ghost: u16(rng.below(16)) }
  var session = Session(200 + rng.below(300), 150 + rng.below(200), 1 + rng.below(40), allowance)
  var celsius = random_celsius(edit rng)
  for _ in 0..150 {
    if rng.chance(0.05) { celsius = random_celsius(edit rng) }
    session.act(edit rng, celsius)
  }

  session.expect_to_settle()
}

test "a page turn is cut around 30 running updates, on a real panel and on the longest ones" {
  set_time_limit(120s)
  (width, height) = each((1872, 1404), (65_535, 17), (17, 65_535))
  slots = each(31, 128)
  var rng = random.new(1), session = Session(width, height, slots, Allowance {})
  session.draw(rect(width - 1, height - 1, 1, 1), black)
  session.plan(20)
  while session.running.count(slot => slot is not none) < 30 {
    session.draw(rect(rng.below(width), rng.below(height), 1, 1), black)
    session.plan(20)
  }

  session.draw(session.page.bounds(), 7)
  session.plan(20)

  // With a slot to spare, all of the page around the dots has started.
  expect session.running.has(none) == (slots == 128)
  session.expect_to_settle()
}
