// Detects and repairs slips in a shifting memory, by comparing what several spaced heads read.

pub module

import ./cells
import ./heads
import ./homing
import ./layout
import ./track

pub type ShiftNumber = track.ShiftNumber

pub type Cells = cells.Cells
pub type Homed = track.Homed
pub type Homing = homing.Homing
pub type HomingFailed = track.HomingFailed
pub type HomingStatus = homing.HomingStatus
pub type Layout = layout.Layout
pub type Mended = layout.Mended
pub type ReadError = layout.ReadError
pub type Recovered = track.Recovered
pub type SetupError = layout.SetupError
pub type Slip = track.Slip
pub type StillLost = track.StillLost
pub type SwitchError = heads.SwitchError
pub type TooWide = layout.TooWide
pub type Track = track.Track
