// The panel's update slots, and which area each one is driving.
import ./geometry { Rect }
import ./waveform { Waveform }

pub type SlotCount = Size where it >= 1

// An order to the panel: drive this area with this waveform, in this slot.
pub data Update { slot: Size, area: Rect, waveform: Waveform }

pub type Slots { pub readonly areas: List<Rect?> }
  // No pixel is being driven by two slots.
  claim every i, first in @areas {
    every j, second in @areas {
      if i != j and first is some(a) and second is some(b) { not a.overlaps(b) }
    }
  }

pub fn Slots.new(count: SlotCount) -> Slots { Slots { areas: List.filled(count, none) } }

pub fn Slots.first_free(self) -> Size? { @areas.find_where(area => area is none) }

pub fn Slots.are_all_free(self) -> Bool { @areas.all(area => area is none) }

// Every update passes through here on its way out, so a mistake in merging can't reach the panel.
pub fn Slots.occupy(edit self, update: Update) {
  require update.slot < @areas.size, @areas[update.slot] is none
  require not @areas.any(area => area is some(busy) and busy.overlaps(update.area))

  @areas[update.slot] = update.area
}

// Frees a slot, and returns the area that it was driving.
pub fn Slots.release(edit self, slot: Size) -> Rect {
  require slot < @areas.size

  @areas[slot].take() else panic("the slot isn't running")
}
