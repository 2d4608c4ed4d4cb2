// A driver for electronic paper, which chooses between quick partial updates and flashing ones.

pub module

import ./src/geometry
import ./src/picture
import ./src/planner
import ./src/slots
import ./src/waveform

pub type Coordinate = geometry.Coordinate

pub type Length = geometry.Length
pub type Rect = geometry.Rect
pub type Level = picture.Level
pub type Picture = picture.Picture
pub type WrongByteCount = picture.WrongByteCount
pub type Waveform = waveform.Waveform
pub type Climate = waveform.Climate
pub type Allowance = waveform.Allowance
pub type SlotCount = slots.SlotCount
pub type Update = slots.Update
pub type Planner = planner.Planner
pub type WrongSize = planner.WrongSize

pub const tile_size = geometry.tile_size
pub const black: picture.Level = picture.black
pub const white: picture.Level = picture.white
