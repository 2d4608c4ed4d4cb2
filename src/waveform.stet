// The panel's drive sequences, and the choice between them.
import ./change { Change }

// From the quickest to the slowest. All but `flash` are quick updates: they move only the pixels
// that change, and leave `ghost` points of ghosting. A flash drives every pixel, and cleans it.
pub table Waveform | base_time: Duration | ghost: u8 {
  animation        | 120ms               | 3
  mono             | 260ms               | 2
  four_grays       | 300ms               | 2
  all_grays        | 450ms               | 1
  flash            | 800ms               | 0
}

pub fn Waveform.is_quick(self) -> Bool { self is not :flash }

// Cold ink moves slowly, which multiplies both an update's time and its ghosting.
pub table Climate | sluggishness: u8 {
  cold            | 3
  cool            | 2
  warm            | 1
}

pub fn Climate.at(celsius: Int) -> Climate {
  claim (result is :cold) == (celsius < 5) and (result is :warm) == (celsius >= 15)

  if celsius < 5 { :cold } else if celsius < 15 { :cool } else { :warm }
}

pub fn Waveform.time(self, climate: Climate) -> Duration { @base_time * Int(climate.sluggishness) }

fn Waveform.ghost_in(self, climate: Climate) -> Int { Int(@ghost) * climate.sluggishness }

table hardest_change(waveform: Waveform) -> Change {
  :animation  => :mono_to_mono
  :mono       => :to_mono
  :four_grays => :to_four_grays
  :all_grays  => :to_any_gray
  :flash      => :reset
}

table works_in(waveform: Waveform, climate: Climate) -> Bool {
  :flash     | _     => true
  _          | :cold => false
  :animation | :cool => false
  _          | _     => true
}

// This and the next restate README.md's table in levels and degrees, without the two tables above.
pub spec fn Waveform.can_draw(self, from: Int, to: Int) -> Bool {
  from == to or match self {
    :animation => from is 0 | 15 and to is 0 | 15
    :mono => to is 0 | 15
    :four_grays => to is 0 | 5 | 10 | 15
    :all_grays | :flash => true
  }
}

pub spec fn Waveform.works_at(self, celsius: Int) -> Bool {
  self is :flash or celsius >= if self is :animation { 15 } else { 5 }
}

// Whether the waveform is fit for this change in this climate, however worn the tile is.
internal fn Waveform.can_make(self, change: Change, climate: Climate) -> Bool {
  works_in(self, climate) and not change.is_harder_than(hardest_change(self))
}

// What a tile may go through between flashes. With 0 for either, every update is a flash.
pub data Allowance { quick_updates: u16 = 16, ghost: u16 = 32 }

// What a tile has gone through since its last flash.
pub data Wear { quick_updates: u16 = 0, ghost: u16 = 0 }

internal spec fn Wear.is_within(self, allowance: Allowance) -> Bool {
  @quick_updates <= allowance.quick_updates and @ghost <= allowance.ghost
}

// What an update does to a tile's wear, if the tile's pixels change or if they don't.
internal spec fn Wear.follows(
  self,
  before: Wear,
  waveform: Waveform,
  is_changed: Bool,
  climate: Climate,
) -> Bool {
  if waveform is :flash { return @quick_updates == 0 and @ghost == 0 }
  @quick_updates == before.quick_updates + 1
    and @ghost == before.ghost + if is_changed { waveform.ghost * climate.sluggishness } else { 0 }
}

internal fn Wear.worst(self, other: Wear) -> Wear {
  Wear { quick_updates: max(@quick_updates, other.quick_updates), ghost: max(@ghost, other.ghost) }
}

internal fn Wear.can_afford(
  self,
  waveform: Waveform,
  climate: Climate,
  allowance: Allowance,
) -> Bool {
  if not waveform.is_quick() { return true }
  @quick_updates < allowance.quick_updates
    and @ghost + waveform.ghost_in(climate) <= allowance.ghost
}

// A quick update counts against every tile that it covers, but only ghosts those that change.
internal fn Wear.after(self, waveform: Waveform, change: Change, climate: Climate) -> Wear {
  proved require waveform is :flash or @quick_updates < u16.max_value()
  proved require change is :unchanged or @ghost + waveform.ghost_in(climate) <= u16.max_value()
  claim result.quick_updates == if waveform is :flash { 0 } else { @quick_updates + 1 }
  claim never panics

  if not waveform.is_quick() { return Wear {} }
  added = if change is :unchanged { 0 } else { waveform.ghost_in(climate) }
  Wear { quick_updates: @quick_updates + 1, ghost: u16(@ghost + added) }
}

// The quickest waveform that can make a change in this climate, and stay within the allowance.
pub fn choose(change: Change, wear: Wear, climate: Climate, allowance: Allowance) -> Waveform {
  claim suits(result, change, wear, climate, allowance)
  claim every other: Waveform {
    if suits(other, change, wear, climate, allowance) { result.base_time <= other.base_time }
  }

  // These don't go through `suits`, so they hold even if it's wrong.
  claim if wear.is_within(allowance) { wear.after(result, change, climate).is_within(allowance) }
  claim if climate is :cold or change is :reset { result is :flash }
  claim if result is :animation { climate is :warm and change is :unchanged | :mono_to_mono }

  for waveform in [Waveform.animation, :mono, :four_grays, :all_grays] {
    if suits(waveform, change, wear, climate, allowance) { return waveform }
  }

  :flash
}

fn suits(
  waveform: Waveform,
  change: Change,
  wear: Wear,
  climate: Climate,
  allowance: Allowance,
) -> Bool {
  waveform.can_make(change, climate) and wear.can_afford(waveform, climate, allowance)
}
