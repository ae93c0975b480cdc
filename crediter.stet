// Credits a panel's ten-second channel samples to broadcast programs, minute by minute.

pub module

import ./core/ledger
import ./core/schedule
import ./core/terms
import ./core/viewing

must only panic explicitly

pub type Home = terms.Home
pub type Channel = terms.Channel
pub type Program = terms.Program
pub type Second = terms.Second
pub type Minute = terms.Minute

pub type Slot = schedule.Slot
pub type Schedule = schedule.Schedule
pub type BadSchedule = schedule.BadSchedule

pub type Airing = viewing.Airing
pub type Viewing = viewing.Viewing

pub type Sample = ledger.Sample
pub type Conflict = ledger.Conflict
pub type Ledger = ledger.Ledger
pub type Correction = ledger.Correction
