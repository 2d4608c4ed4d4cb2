// A planner whose every plan is judged against a ledger, with no panel. It works out each tile's
// wait and pause for itself, and shares no code with the planner.
import ../epaper { Allowance, Cleaning, Picture, Planner, Rect, Update, Wear }
import ./ledger { Ledger }

pub type Audit {
  pub readonly page: Picture,
  planner: Planner,
  pub readonly ledger: Ledger,
  pub readonly running: List<Update?>,
  // For each of the ledger's accounts, the request since which it has needed drawing.
  pub readonly waiting_since: List<Int?>,
  requests: Int = 0,
  // For each account, the time that has passed since its last update ended.
  rested: List<Duration>,
  cleaning: Cleaning? = none,
  cleaning_slots: Set<Int> = Set(),
}

// An audit whose first flash has finished.
pub fn Audit.new(width: Int, height: Int, slots: Int, allowance: Allowance) -> Audit {
  page = Picture(width, height)
  ledger = Ledger(width, height, allowance)
  var audit = Audit {
    page,
    planner: Planner(page, slots, allowance),
    ledger,
    running: List.filled(slots, none),
    waiting_since: List.filled(ledger.accounts.size, 0),
    rested: List.filled(ledger.accounts.size, 0s),
  }

  audit.expect_to_settle()
  audit
}

// The books are reopened with every tile's allowance used up, as README.md has it.
pub fn Audit.wake(edit self) {
  @set_cleaning(none)
  @expect_to_settle()
  @planner = Planner.wake(@page, @running.size, @ledger.allowance)
  @rested = List.filled(@rested.size, 0s)
  Allowance { quick_updates, ghost } = @ledger.allowance
  for edit account in @ledger.accounts {
    account.quick_updates = quick_updates
    account.ghost = ghost
  }
}

pub fn Audit.draw(edit self, area: Rect, level: Int) {
  @page.fill(area, level)
  @planner.submit(@page)
  @note_request(area)
}

pub fn Audit.request_flash(edit self, area: Rect) {
  @planner.request_flash(area)
  @ledger.doubt(area)
  @note_request(area)
}

pub fn Audit.set_cleaning(edit self, cleaning: Cleaning?) {
  @planner.set_cleaning(cleaning)
  @cleaning = cleaning
}

pub fn Audit.sleep(edit self, elapsed: Duration) {
  @planner.report_time(elapsed)
  for edit rested in @rested { rested += elapsed }
}

fn Audit.note_request(edit self, area: Rect) {
  @requests += 1
  for i, account in @ledger.accounts {
    if not account.area.overlaps(area) { continue }
    is_drawn = account.pixels == @page.packed(account.area)
    @waiting_since[i] = if is_drawn { none } else { @waiting_since[i] else @requests }
  }
}

fn Audit.is_running_over(self, area: Rect) -> Bool {
  @running.any(slot => slot is some(update) and update.area.overlaps(area))
}

// The longest wait among the tiles in this area that nothing is driving.
fn Audit.longest_wait(self, area: Rect) -> Int? {
  var longest: Int? = none
  for i, account in @ledger.accounts {
    since = @waiting_since[i] else continue
    if since < (longest else Int.max_value())
        and account.area.overlaps(area)
        and not @is_running_over(account.area) {
      longest = since
    }
  }

  longest
}

// How long it is until this account's tile is quiet, or none if that depends on an update.
fn Audit.until_quiet(self, i: Size) -> Duration? {
  pause = try @cleaning?.pause
  if @waiting_since[i] is not none or @is_running_over(@ledger.accounts[i].area) { return none }
  max(pause - @rested[i], 0s)
}

fn Audit.until_due(self, i: Size) -> Duration? {
  if @ledger.accounts[i].ghost >= try @cleaning?.threshold { @until_quiet(i) } else { none }
}

// The longest rest among the due tiles in this area.
fn Audit.longest_rest(self, area: Rect) -> Duration? {
  var rests = List<Duration>()
  for i, account in @ledger.accounts {
    if account.area.overlaps(area) and @until_due(i) == 0s { rests.push(@rested[i]) }
  }

  rests.max()
}

fn Audit.has_spare_slot(self) -> Bool {
  @running.count(slot => slot is none) >= min(2, @running.size)
}

fn Audit.judge_cleaning(self, update: Update) {
  expect update.waveform is :flash and @has_spare_slot()
  expect @longest_wait(@page.bounds()) is none
  for i, account in @ledger.accounts {
    if account.area.overlaps(update.area) { expect @until_quiet(i) == 0s }
  }

  longest = @longest_rest(update.area)
  expect longest is not none and longest == @longest_rest(@page.bounds())
}

// What a caller can ask agrees with the books.
pub fn Audit.judge_answers(self, area: Rect) {
  var waits = List<Duration>()
  for i in 0..@rested.size {
    if @until_due(i) is some(wait) { waits.push(wait) }
  }

  expect @planner.next_cleaning() == waits.min()
  is_drawn = @running.all(slot => slot is none) and @waiting_since.all(since => since is none)
  expect @planner.is_idle() == (is_drawn and not waits.has(0s))

  touched = @ledger.accounts.filter(account => account.area.overlaps(area))
  Wear { quick_updates, ghost } = @planner.wear(area)
  expect touched.map(account => account.quick_updates).max() == Int(quick_updates)
  expect touched.map(account => account.ghost).max() == Int(ghost)
}

pub fn Audit.plan(edit self, celsius: Int) -> ignorable List<Update> {
  is_in_round = @cleaning_slots.size > 0
  updates = @planner.plan(celsius)
  for update in updates {
    area = update.area
    expect @running[update.slot] is none and not @is_running_over(area)
    expect @planner.frame.packed(area) == @page.packed(area)
    if @longest_wait(area) is some(longest) {
      expect update.waveform == @ledger.quickest(area, @page, celsius)
      expect longest == @longest_wait(@page.bounds())
    } else {
      expect not is_in_round
      @judge_cleaning(update)
      @cleaning_slots.add(update.slot)
    }

    @running[update.slot] = update
    @ledger.charge(update, @page, celsius)
    for i, account in @ledger.accounts {
      if account.area.overlaps(area) { @waiting_since[i] = none }
    }
  }

  // No slot is left free while there's something that it could draw.
  if @running.has(none) { expect @longest_wait(@page.bounds()) is none }
  if @has_spare_slot() and not is_in_round { expect @longest_rest(@page.bounds()) is none }
  expect not @planner.may_have_updates()
  updates
}

pub fn Audit.finish(edit self, slot: Size) {
  update = @running[slot].take() else return
  @planner.finish(slot)
  _ = @cleaning_slots.swap_remove(slot)
  for i, account in @ledger.accounts {
    if account.area.overlaps(update.area) { @rested[i] = 0s }
  }
}

pub fn Audit.finish_all(edit self) {
  for slot in 0..@running.size { @finish(slot) }
}

// Once everything that's running has ended, one more round of updates draws all the rest.
pub fn Audit.expect_to_settle(edit self) {
  @finish_all()
  @plan(20)
  @finish_all()
  expect @planner.is_idle()
  expect @ledger.accounts.all(account => account.pixels == @page.packed(account.area))
}

// Sleeping from one cleaning to the next leaves every tile below the threshold, for good.
pub fn Audit.expect_to_come_clean(edit self) {
  @finish_all()
  @plan(20)
  @finish_all()

  // Each round cleans a tile or more.
  for _ in @ledger.accounts.map(account => account.area) {
    @sleep(@planner.next_cleaning() else break)
    expect @plan(20).size > 0
    @finish_all()
  }

  if @cleaning is some(cleaning) {
    expect @ledger.accounts.all(account => account.ghost < cleaning.threshold)
  }

  @sleep(24h)
  expect @plan(20) == []
  @expect_to_settle()
}
