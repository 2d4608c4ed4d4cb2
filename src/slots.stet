// The panel's update slots, and what each one is running.
import ./geometry { Block, Rect, avoids }
import ./waveform { Waveform }

pub type SlotCount = Size where it >= 1

// An order to the panel: drive this area with this waveform, in this slot.
pub data Update { slot: Size, area: Rect, waveform: Waveform }

pub spec fn Update.covers_tile(self, index: Int, columns: Int) -> Bool {
  Block.covering(@area).has_tile(index, columns)
}

// Why an update is started. A flash that was requested counts as a change.
pub type Purpose = change | cleaning

pub data RunningUpdate { area: Rect, purpose: Purpose }

// A slot that's running nothing is free.
pub type Slots { pub readonly running: List<RunningUpdate?> }
  // No pixel is being driven by two slots.
  claim every i, first in @running {
    every j, second in @running {
      if i != j and first is some(a) and second is some(b) { not a.area.overlaps(b.area) }
    }
  }

pub fn Slots.new(count: SlotCount) -> Slots { Slots { running: List.filled(count, none) } }

pub fn Slots.first_free(self) -> Size? { @running.find_where(held => held is none) }

// A free slot that isn't the last free one, unless there's only one slot.
pub fn Slots.first_spare(self) -> Size? {
  claim (result is not none) == @have_one_to_spare()

  if @running.size == 1 or @running.count(held => held is none) > 1 { @first_free() } else { none }
}

pub spec fn Slots.free_count(self) -> Int { @running.count(held => held is none) }

pub spec fn Slots.have_one_to_spare(self) -> Bool {
  @free_count() >= if @running.size == 1 { 1 } else { 2 }
}

pub fn Slots.are_all_free(self) -> Bool { @running.all(held => held is none) }

pub fn Slots.have_a_cleaning(self) -> Bool { @running.any(held => held?.purpose == :cleaning) }

pub spec fn Slots.is_cleaning(self, slot: Int) -> Bool {
  0 <= slot < @running.size and @running[slot] is some(busy) and busy.purpose is :cleaning
}

// The tiles under each running update.
pub fn Slots.blocks(self) -> List<Block> {
  claim every block: Block { avoids(block, result) == @are_clear_of(block) }
  claim if @are_all_free() { result.size == 0 }

  @running.filter_map(held => held.map(busy => Block.covering(busy.area)))
}

pub spec fn Slots.are_clear_of(self, block: Block) -> Bool {
  every held in @running {
    if held is some(busy) { not Block.covering(busy.area).overlaps(block) }
  }
}

pub spec fn Slots.drive_tile(self, index: Int, columns: Int) -> Bool {
  any held in @running {
    held is some(busy) and Block.covering(busy.area).has_tile(index, columns)
  }
}

// Every update passes through here on its way out, and `plan` is proved to meet these terms.
pub fn Slots.occupy(edit self, update: Update, purpose: Purpose) {
  require update.slot < @running.size, @running[update.slot] is none
  require not @running.any(held => held is some(busy) and busy.area.overlaps(update.area))

  @running[update.slot] = RunningUpdate { area: update.area, purpose }
}

// Frees a slot, and returns the area that it was driving.
pub fn Slots.release(edit self, slot: Size) -> Rect {
  require slot < @running.size, @running[slot] is not none

  @running[slot].take()?.area else never
}
