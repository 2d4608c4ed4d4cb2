// The panel's update slots, and which area each one is driving.
import ./geometry { Rect }
import ./waveform { Waveform }

pub type SlotCount = Size where it >= 1

// An order to the panel: drive this area with this waveform, in this slot.
pub data Update { slot: Size, area: Rect, waveform: Waveform }
