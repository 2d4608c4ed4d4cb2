// The panel's update slots, and which area each one is driving.
import ./geometry { Block, Rect, avoids }
import ./waveform { Waveform }

pub type SlotCount = Size where it >= 1

// An order to the panel: drive this area with this waveform, in this slot.
pub data Update { slot: Size, area: Rect, waveform: Waveform }

pub spec fn Update.covers_tile(self, index: Int, columns: Int) -> Bool {
  Block.covering(@area).has_tile(index, columns)
}

pub type Slots { pub readonly areas: List<Rect?> }
  // No pixel is being driven by two slots.
  claim every i, first in @areas {
    every j, second in @areas {
      if i != j and first is some(a) and second is some(b) { not a.overlaps(b) }
    }
  }

pub fn Slots.new(count: SlotCount) -> Slots { Slots { areas: List.filled(count, none) } }

pub fn Slots.first_free(self) -> Size? { @areas.find_where(area => area is none) }

// A free slot that isn't the last free one, unless there's only one slot.
pub fn Slots.first_spare(self) -> Size? {
  claim (result is not none) == @have_one_to_spare()

  if @areas.size == 1 or @areas.count(area => area is none) > 1 { @first_free() } else { none }
}

pub spec fn Slots.free_count(self) -> Int { @areas.count(area => area is none) }

pub spec fn Slots.have_one_to_spare(self) -> Bool {
  @free_count() >= if @areas.size == 1 { 1 } else { 2 }
}

pub fn Slots.are_all_free(self) -> Bool { @areas.all(area => area is none) }

// The tiles under each running update.
pub fn Slots.blocks(self) -> List<Block> {
  claim every block: Block { avoids(block, result) == @are_clear_of(block) }
  claim if @are_all_free() { result.size == 0 }

  @areas.filter_map(area => area.map(Block.covering))
}

pub spec fn Slots.are_clear_of(self, block: Block) -> Bool {
  every area in @areas {
    if area is some(busy) { not Block.covering(busy).overlaps(block) }
  }
}

pub spec fn Slots.drive_tile(self, index: Int, columns: Int) -> Bool {
  any area in @areas {
    area is some(busy) and Block.covering(busy).has_tile(index, columns)
  }
}

// Every update passes through here on its way out, and `plan` is proved to meet these terms.
pub fn Slots.occupy(edit self, update: Update) {
  require update.slot < @areas.size, @areas[update.slot] is none
  require not @areas.any(area => area is some(busy) and busy.overlaps(update.area))

  @areas[update.slot] = update.area
}

// Frees a slot, and returns the area that it was driving.
pub fn Slots.release(edit self, slot: Size) -> Rect {
  require slot < @areas.size, @areas[slot] is not none

  @areas[slot].take() else never
}
