// The ids and the units of time that the other modules share.

import time

pub type Home = distinct Text
pub type Channel = distinct Text
pub type Program = distinct Text

// A time in whole seconds since 1970. `Second.of(moment)` rounds a Moment down to one.
pub type Second = time.UnixSeconds

// A minute of the clock, counted from 1970. The range has every Second's minute and the one after,
// which a sample may run into.
pub type Minute = distinct Int where -1_036_120_320 <= it <= 4_223_371_680

pub fn Minute.containing(second: Second) -> Minute {
  claim result.start() <= Int(second) < result.end()

  // Other claims call `start`, so this ties it to the clock.
  claim result.start() == Int(second) - Int(second).floor_mod(60)

  Minute(Int(second).floor_div(60))
}

// The minute's first second, counted from 1970.
pub fn Minute.start(self) -> Int { Int(self) * 60 }

// The first second of the next minute.
pub fn Minute.end(self) -> Int {
  // Minutes meet exactly, so no second is in two of them, or in none.
  claim result == (Int(self) + 1) * 60

  @start() + 60
}

pub fn Minute.moment(self) -> Moment {
  claim result.micros() == Int(self) * 60_000_000

  Moment.from_seconds(@start())
}
