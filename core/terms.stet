// The ids and the units of time that the other modules share.

import time

pub type Home = distinct Text
pub type Channel = distinct Text
pub type Program = distinct Text

// A time in whole seconds since 1970. `Second.of(moment)` rounds a Moment down to one.
pub type Second = time.UnixSeconds
