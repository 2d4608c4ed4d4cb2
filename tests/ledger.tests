// A second set of books for each tile, kept only from the updates that start. Its figures come from
// README.md's table, and it shares none of the planner's arithmetic.
import ../epaper { Allowance, Panel, Picture, Rect, Update, Waveform }
import ../src/samples { rect }

// `pixels` is packed, and is none while nobody knows what the tile shows.
pub data Account { area: Rect, pixels: List<u8>? = none, quick_updates: Int = 0, ghost: Int = 0 }

pub data Ledger { accounts: List<Account>, allowance: Allowance }

pub fn Ledger.new(width: Int, height: Int, allowance: Allowance) -> Ledger {
  var accounts = List<Account>()
  for y in 0..height by 16 {
    for x in 0..width by 16 {
      accounts.push(Account { area: rect(x, y, min(16, width - x), min(16, height - y)) })
    }
  }

  Ledger { accounts, allowance }
}

// Charges an update to the tiles under it, and expects them all to stay within the allowance.
pub fn Ledger.charge(edit self, update: Update, frame: Picture, celsius: Int) {
  for edit account in @accounts {
    if not account.area.overlaps(update.area) { continue }

    pixels = frame.packed(account.area)
    if update.waveform is :flash {
      account.quick_updates = 0
      account.ghost = 0
    } else {
      expect account.pixels is not none
      account.quick_updates += 1
      if account.pixels != pixels { account.ghost += ghost_points(update.waveform, celsius) }
    }

    account.pixels = pixels
    expect account.quick_updates <= @allowance.quick_updates and account.ghost <= @allowance.ghost
  }
}

// Forgets what an area shows, so that only a flash may draw it next.
pub fn Ledger.doubt(edit self, area: Rect) {
  for edit account in @accounts {
    if account.area.overlaps(area) { account.pixels = none }
  }
}

// The first waveform in README.md's table that can draw this area of the frame.
pub fn Ledger.quickest(self, area: Rect, frame: Picture, celsius: Int) -> Waveform {
  var left: List<Waveform> = [:animation, :mono, :four_grays, :all_grays]
  left.retain(waveform => celsius >= if waveform is :animation { 15 } else { 5 })
  for account in @accounts {
    if not account.area.overlaps(area) { continue }
    before = account.pixels else return :flash
    if account.quick_updates >= @allowance.quick_updates { return :flash }

    after = frame.packed(account.area)
    if before == after { continue }
    left.retain(waveform => {
      account.ghost + ghost_points(waveform, celsius) <= @allowance.ghost
        and can_draw_all(waveform, before, after)
    })
  }

  left.first() else :flash
}

// In front of a panel, it's charged for each order that gets there.
pub Ledger is Panel {
  forward temperature, status

  fn start(edit self, update: Update, frame: Picture) -> Panel.start {
    :celsius(celsius) = Panel.temperature() else panic("the simulated panel always answers")
    @charge(update, frame, celsius)
    Panel.start(update, frame)
  }
}

fn ghost_points(waveform: Waveform, celsius: Int) -> Int {
  when_warm = match waveform {
    :animation => 3
    :mono | :four_grays => 2
    :all_grays => 1
    :flash => 0
  }

  when_warm * if celsius >= 15 { 1 } else if celsius >= 5 { 2 } else { 3 }
}

fn can_draw_all(waveform: Waveform, before: [u8], after: [u8]) -> Bool {
  for i, from in before {
    to = after[i]
    if from == to { continue }
    if not can_draw(waveform, from / 16, to / 16) or not can_draw(waveform, from % 16, to % 16) {
      return false
    }
  }

  true
}

fn can_draw(waveform: Waveform, from: u8, to: u8) -> Bool {
  from == to or match waveform {
    :animation => from is 0 | 15 and to is 0 | 15
    :mono => to is 0 | 15
    :four_grays => to is 0 | 5 | 10 | 15
    :all_grays | :flash => true
  }
}
