// Sessions with many tiles and slots, where a page has to be cut around many running updates. The
// simulated panel is too slow at this size, so each plan is judged a tile at a time, by a ledger.
import random { Rng }
import ../epaper { Allowance, Cleaning, Picture, Planner, Rect, Update, Wear, black, white }
import ../src/samples { random_area, random_celsius, random_cleaning, rect }
import ./ledger { Ledger }

type Session {
  page: Picture,
  planner: Planner,
  ledger: Ledger,
  running: List<Update?>,
  // For each of the ledger's accounts, the request since which it has needed drawing.
  waiting_since: List<Int?>,
  requests: Int = 0,
  // For each account, the time that has passed since its last update ended.
  rested: List<Duration>,
  cleaning: Cleaning? = none,
  cleaning_slots: Set<Int> = Set(),
}

// A session whose first flash has finished.
fn Session.new(width: Int, height: Int, slots: Int, allowance: Allowance) -> Session {
  page = Picture(width, height)
  ledger = Ledger(width, height, allowance)
  var session = Session {
    page,
    planner: Planner(page, slots, allowance),
    ledger,
    running: List.filled(slots, none),
    waiting_since: List.filled(ledger.accounts.size, 0),
    rested: List.filled(ledger.accounts.size, 0s),
  }

  session.expect_to_settle()
  session
}

// The books are reopened with every tile's allowance used up, as NOTES.md has it.
fn Session.wake(edit self) {
  @set_cleaning(none)
  @expect_to_settle()
  @planner = Planner.wake(@page, @running.size, @ledger.allowance)
  @rested = List.filled(@rested.size, 0s)
  Allowance { quick_updates, ghost } = @ledger.allowance
  for edit account in @ledger.accounts {
    account.quick_updates = quick_updates
    account.ghost = ghost
  }
}

fn Session.draw(edit self, area: Rect, level: Int) {
  @page.fill(area, level)
  @planner.submit(@page)
  @note_request(area)
}

fn Session.request_flash(edit self, area: Rect) {
  @planner.request_flash(area)
  @ledger.doubt(area)
  @note_request(area)
}

fn Session.set_cleaning(edit self, cleaning: Cleaning?) {
  @planner.set_cleaning(cleaning)
  @cleaning = cleaning
}

fn Session.sleep(edit self, elapsed: Duration) {
  @planner.report_time(elapsed)
  for edit rested in @rested { rested += elapsed }
}

fn Session.note_request(edit self, area: Rect) {
  @requests += 1
  for i, account in @ledger.accounts {
    if not account.area.overlaps(area) { continue }
    is_drawn = account.pixels == @page.packed(account.area)
    @waiting_since[i] = if is_drawn { none } else { @waiting_since[i] else @requests }
  }
}

fn Session.is_running_over(self, area: Rect) -> Bool {
  @running.any(slot => slot is some(update) and update.area.overlaps(area))
}

// The longest wait among the tiles in this area that nothing is driving.
fn Session.longest_wait(self, area: Rect) -> Int? {
  var longest: Int? = none
  for i, account in @ledger.accounts {
    since = @waiting_since[i] else continue
    if since < (longest else Int.max_value())
        and account.area.overlaps(area)
        and not @is_running_over(account.area) {
      longest = since
    }
  }

  longest
}

// How long it is until this account's tile is quiet, or none if that depends on an update.
fn Session.until_quiet(self, i: Size) -> Duration? {
  pause = try @cleaning?.pause
  if @waiting_since[i] is not none or @is_running_over(@ledger.accounts[i].area) { return none }
  max(pause - @rested[i], 0s)
}

fn Session.until_due(self, i: Size) -> Duration? {
  if @ledger.accounts[i].ghost >= try @cleaning?.threshold { @until_quiet(i) } else { none }
}

// The longest rest among the due tiles in this area.
fn Session.longest_rest(self, area: Rect) -> Duration? {
  var rests = List<Duration>()
  for i, account in @ledger.accounts {
    if account.area.overlaps(area) and @until_due(i) == 0s { rests.push(@rested[i]) }
  }

  rests.max()
}

fn Session.has_spare_slot(self) -> Bool {
  @running.count(slot => slot is none) >= min(2, @running.size)
}

fn Session.judge_cleaning(self, update: Update) {
  expect update.waveform is :flash and @has_spare_slot()
  expect @longest_wait(@page.bounds()) is none
  for i, account in @ledger.accounts {
    if account.area.overlaps(update.area) { expect @until_quiet(i) == 0s }
  }

  longest = @longest_rest(update.area)
  expect longest is not none and longest == @longest_rest(@page.bounds())
}

// What a caller can ask agrees with the books.
fn Session.judge_answers(self, area: Rect) {
  var waits = List<Duration>()
  for i in 0..@rested.size {
    if @until_due(i) is some(wait) { waits.push(wait) }
  }

  expect @planner.next_cleaning() == waits.min()
  is_drawn = @running.all(slot => slot is none) and @waiting_since.all(since => since is none)
  expect @planner.is_idle() == (is_drawn and not waits.has(0s))

  touched = @ledger.accounts.filter(account => account.area.overlaps(area))
  Wear { quick_updates, ghost } = @planner.wear(area)
  expect touched.map(account => account.quick_updates).max() == Int(quick_updates)
  expect touched.map(account => account.ghost).max() == Int(ghost)
}

fn Session.plan(edit self, celsius: Int) -> ignorable List<Update> {
  is_in_round = @cleaning_slots.size > 0
  updates = @planner.plan(celsius)
  for update in updates {
    area = update.area
    expect @running[update.slot] is none and not @is_running_over(area)
    expect @planner.frame.packed(area) == @page.packed(area)
    if @longest_wait(area) is some(longest) {
      expect update.waveform == @ledger.quickest(area, @page, celsius)
      expect longest == @longest_wait(@page.bounds())
    } else {
      expect not is_in_round
      @judge_cleaning(update)
      @cleaning_slots.add(update.slot)
    }

    @running[update.slot] = update
    @ledger.charge(update, @page, celsius)
    for i, account in @ledger.accounts {
      if account.area.overlaps(area) { @waiting_since[i] = none }
    }
  }

  // No slot is left free while there's something that it could draw.
  if @running.has(none) { expect @longest_wait(@page.bounds()) is none }
  if @has_spare_slot() and not is_in_round { expect @longest_rest(@page.bounds()) is none }
  expect not @planner.may_have_updates()
  updates
}

fn Session.finish(edit self, slot: Size) {
  update = @running[slot].take() else return
  @planner.finish(slot)
  _ = @cleaning_slots.swap_remove(slot)
  for i, account in @ledger.accounts {
    if account.area.overlaps(update.area) { @rested[i] = 0s }
  }
}

fn Session.finish_all(edit self) {
  for slot in 0..@running.size { @finish(slot) }
}

// Once everything that's running has ended, one more round of updates draws all the rest.
fn Session.expect_to_settle(edit self) {
  @finish_all()
  @plan(20)
  @finish_all()
  expect @planner.is_idle()
  expect @ledger.accounts.all(account => account.pixels == @page.packed(account.area))
}

// Sleeping from one cleaning to the next leaves every tile below the threshold, for good.
fn Session.expect_to_come_clean(edit self) {
  @finish_all()
  @plan(20)
  @finish_all()

  // Each round cleans a tile or more.
  for _ in @ledger.accounts.map(account => account.area) {
    @sleep(@planner.next_cleaning() else break)
    expect @plan(20).size > 0
    @finish_all()
  }

  if @cleaning is some(cleaning) {
    expect @ledger.accounts.all(account => account.ghost < cleaning.threshold)
  }

  @sleep(24h)
  expect @plan(20) == []
  @expect_to_settle()
}

// Marks are mostly small, and each is planned at once, so that many slots are busy together.
fn Session.act(edit self, edit rng: Rng, celsius: Int) {
  area = random_area(edit rng, @page.bounds())
  small = rect(area.x, area.y, min(area.width, 20), min(area.height, 20))
  level = if rng.chance(0.7) { 15 * rng.below(2) } else { rng.below(16) }
  match rng.below(24) {
    0 => @draw(area, level)
    1 => @request_flash(if rng.chance(0.3) { area } else { small })
    2..=5 => for _ in 0..=@running.size / 4 { @finish(rng.below(@running.size)) }
    else => @draw(small, level)
  }

  if rng.chance(0.8) { @plan(celsius) }
}

test "each plan is fair, apart and as quick as it may be, with up to 40 slots" (seed: u32) {
  set_time_limit(120s)
  var rng = random.new(seed)
  allowance = Allowance { quick_updates: u16(rng.below(6)), ghost: u16(rng.below(16)) }
  var session = Session(200 + rng.below(300), 150 + rng.below(200), 1 + rng.below(40), allowance)
  var celsius = random_celsius(edit rng)
  for _ in 0..150 {
    if rng.chance(0.05) { celsius = random_celsius(edit rng) }
    session.act(edit rng, celsius)
  }

  session.expect_to_settle()
}

test "cleaning keeps its rules among changes, sleeps and new settings" (seed: u32) {
  set_time_limit(120s)
  var rng = random.new(seed)
  allowance = Allowance { quick_updates: u16(rng.below(12)), ghost: u16(rng.below(32)) }
  slots = 1 + rng.below(if rng.chance(0.7) { 5 } else { 40 })
  var session = Session(1 + rng.below(250), 1 + rng.below(200), slots, allowance)
  session.set_cleaning(random_cleaning(edit rng))
  var celsius = 20
  for _ in 0..200 {
    match rng.below(50) {
      0 => celsius = random_celsius(edit rng)
      1 => session.set_cleaning(random_cleaning(edit rng))
      2 => session.sleep(Duration.from_seconds(Int.max_value()))
      3..=14 => session.sleep(rng.below(5) * 100ms)
      15..=24 => session.finish(rng.below(slots))
      25..=34 => session.plan(celsius)
      else => session.act(edit rng, celsius)
    }

    session.judge_answers(random_area(edit rng, session.page.bounds()))
  }

  session.expect_to_come_clean()
}

test "a woken planner's plans keep the same rules" (seed: u32) {
  set_time_limit(120s)
  var rng = random.new(seed)
  allowance = Allowance { quick_updates: u16(rng.below(12)), ghost: u16(rng.below(32)) }
  var session = Session(1 + rng.below(250), 1 + rng.below(200), 1 + rng.below(8), allowance)
  celsius = random_celsius(edit rng)
  for step in 0..90 {
    if step % 30 == 0 { session.wake() }
    match rng.below(30) {
      0 => session.set_cleaning(random_cleaning(edit rng))
      1..=5 => session.sleep(rng.below(5) * 100ms)
      else => session.act(edit rng, celsius)
    }

    session.judge_answers(random_area(edit rng, session.page.bounds()))
  }

  session.expect_to_come_clean()
}

// The smallest rectangle around these tiles.
fn box_around(tiles: [Rect]) -> Rect? {
  x = try tiles.map(tile => tile.x).min()
  y = try tiles.map(tile => tile.y).min()
  right = try tiles.map(tile => tile.right()).max()
  bottom = try tiles.map(tile => tile.bottom()).max()
  rect(x, y, right - x, bottom - y)
}

// An area's tiles, times the table's milliseconds for the waveform that it would get.
fn Session.cost(self, area: Rect, celsius: Int) -> Int {
  waveform = @ledger.quickest(area, @page, celsius)
  area.width.ceil_div(16) * area.height.ceil_div(16) * waveform.base_time.ms()
}

// The most that's saved by drawing an area's changes as two rectangles, found by trying every line.
fn Session.best_saving(self, area: Rect, celsius: Int) -> Int {
  var changed = List<Rect>(), best = 0
  for i, account in @ledger.accounts {
    if @waiting_since[i] is not none and account.area.overlaps(area) { changed.push(account.area) }
  }

  var first_sides = List<Rect>()
  for width in 16..area.width by 16 { first_sides.push(Rect { ..area, width }) }
  for height in 16..area.height by 16 { first_sides.push(Rect { ..area, height }) }

  uncut = @cost(area, celsius)
  for side in first_sides {
    first = box_around(changed.filter(tile => tile.overlaps(side))) else continue
    second = box_around(changed.filter(tile => not tile.overlaps(side))) else continue
    best = max(best, uncut - @cost(first, celsius) - @cost(second, celsius))
  }

  best
}

test "a plan that leaves a slot free misses no cut that would really save enough" (seed: u32) {
  set_time_limit(120s)
  var rng = random.new(seed)
  allowance = Allowance { quick_updates: u16(1 + rng.below(4)), ghost: u16(3 + rng.below(16)) }
  var session = Session(40 + rng.below(140), 1 + rng.below(130), 2 + rng.below(10), allowance)
  if rng.chance(0.5) { session.wake() }
  celsius = random_celsius(edit rng)

  // The same few areas are drawn again and again, so that fresh tiles lie beside worn ones.
  areas = List.filled_by(6, _ => random_area(edit rng, session.page.bounds()))
  for _ in 0..20 {
    for _ in 0..=rng.below(3) {
      level = if rng.chance(0.8) { 15 * rng.below(2) } else { rng.below(16) }
      session.draw(areas[rng.below(areas.size)], level)
    }

    before = copy session
    updates = session.plan(celsius)
    if session.running.has(none) {
      for update in updates {
        expect before.best_saving(update.area, celsius)
          < before.cost(update.area, celsius) / 8 + 480
      }
    }

    for slot in 0..session.running.size {
      if rng.chance(0.7) { session.finish(slot) }
    }
  }
}

test "a page is cleaned around 30 fresh marks, on a real panel and on the longest ones" {
  set_time_limit(120s)
  (width, height) = each((1872, 1404), (65_535, 17), (17, 65_535))
  var rng = random.new(1), session = Session(width, height, 16, Allowance {})
  session.draw(session.page.bounds(), black)
  session.expect_to_settle()
  session.sleep(1s)
  for _ in 0..30 {
    session.draw(rect(rng.below(width), rng.below(height), 1, 1), white)
    session.plan(20)
    session.finish_all()
  }

  session.set_cleaning(Cleaning { pause: 1s, threshold: 3 })
  expect session.plan(20).size == 15
  session.expect_to_come_clean()
}

test "a page turn is cut around 30 running updates, on a real panel and on the longest ones" {
  set_time_limit(120s)
  (width, height) = each((1872, 1404), (65_535, 17), (17, 65_535))
  slots = each(31, 128)
  var rng = random.new(1), session = Session(width, height, slots, Allowance {})
  session.draw(rect(width - 1, height - 1, 1, 1), black)
  session.plan(20)
  while session.running.count(slot => slot is not none) < 30 {
    session.draw(rect(rng.below(width), rng.below(height), 1, 1), black)
    session.plan(20)
  }

  session.draw(session.page.bounds(), 7)
  session.plan(20)

  // With a slot to spare, all of the page around the dots has started.
  expect session.running.has(none) == (slots == 128)
  session.expect_to_settle()
}
