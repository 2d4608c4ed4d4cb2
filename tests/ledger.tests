// A second set of books for each tile, kept only from the updates that start. Its figures come from
// README.md's table, and it shares none of the planner's arithmetic.
import ../epaper { Allowance, Panel, Picture, Rect, Update, Waveform }
import ../src/samples { rect }

// `pixels` is packed, and is none while nobody knows what the tile shows.
pub data Account { area: Rect, pixels: List<u8>? = none, quick_updates: Int = 0, ghost: Int = 0 }

pub data Ledger { accounts: List<Account>, allowance: Allowance }

pub fn Ledger.new(width: Int, height: Int, allowance: Allowance) -> Ledger {
  var accounts = List<Account>()
  for y in 0..height by 16 {
    for x in 0..width by 16 {
      accounts.push(Account { area: rect(x, y, min(16, width - x), min(16, height - y)) })
    }
  }

  Ledger { accounts, allowance }
}

// Charges an update to the tiles under it, and expects them all to stay within the allowance.
pub fn Ledger.charge(edit self, update: Update, frame: Picture, celsius: Int) {
  for edit account in @accounts {
    if not account.area.overlaps(update.area) { continue }

    pixels = frame.packed(account.area)
    if update.waveform is :flash {
      account.quick_updates = 0
      account.ghost = 0
    } else {
      expect account.pixels is not none
      account.quick_updates += 1
      if account.pixels != pixels { account.ghost += ghost_points(update.waveform, celsius) }
    }

    account.pixels = pixels
    expect account.quick_updates <= @allowance.quick_updates and account.ghost <= @allowance.ghost
  }
}

// Forgets what an area shows, so that only a flash may draw it next.
pub fn Ledger.doubt(edit self, area: Rect) {
  for edit account in @accounts {
    if account.area.overlaps(area) { account.pixels = none }
  }
}

// In front of a panel, it's charged for each order that gets there.
pub Ledger is Panel {
  forward temperature, status

  fn start(edit self, update: Update, frame: Picture) -> Panel.start {
    :celsius(celsius) = Panel.temperature() else panic("the simulated panel always answers")
    @charge(update, frame, celsius)
    Panel.start(update, frame)
  }
}

fn ghost_points(waveform: Waveform, celsius: Int) -> Int {
  when_warm = match waveform {
    :animation => 3
    :mono | :four_grays => 2
    :all_grays => 1
    :flash => 0
  }

  when_warm * if celsius >= 15 { 1 } else if celsius >= 5 { 2 } else { 3 }
}
