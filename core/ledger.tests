fn sample(home: Str, at: Int, channel: Str) -> Sample {
  Sample { home: Home(home), at: Second(at), channel: Channel(channel) }
}

fn Ledger.everything(self) -> List<Viewing> { @minutes().flat_map(minute => @report(minute)) }

test "a sample near the end of a minute runs into the next" {
  var ledger = Ledger()
  expect ledger.record(sample("ann", 50, "one")) == [0]
  expect ledger.record(sample("bob", 51, "one")) == [0, 1]
  expect ledger.everything().map(viewing => (viewing.minute, viewing.home, viewing.seconds_viewed))
    == [(0, "ann", 10), (0, "bob", 9), (1, "bob", 1)]
}

test "a sample is cut short by an early one in the next minute" {
  var ledger = Ledger()
  ledger.record(sample("ann", 62, "two"))
  ledger.record(sample("ann", 58, "one"))
  expect ledger.credits("ann", 1).credits.map((airing, seconds) => (airing.channel, seconds))
    == [("one", 2), ("two", 10)]
}

test "samples that come 11 and 9 seconds apart in turn leave gaps that nothing fills" {
  var ledger = Ledger()
  for at in [0, 11, 20, 31, 40, 51] { ledger.record(sample("ames", at, "north")) }

  unscheduled = Airing { channel: "north", program: none }
  expect ledger.everything()
      .map(viewing => (viewing.minute, viewing.seconds_viewed, viewing.credits.into_list()))
    == [(0, 57, [(unscheduled, 57)]), (1, 1, [(unscheduled, 1)])]
}

test "a log that's uploaded twice counts once" {
  var ledger = Ledger()
  ledger.record(sample("ann", 55, "one"))
  before = ledger.everything()
  expect ledger.record(sample("ann", 55, "one")).is_empty()
  expect ledger.everything() == before
}

test "a second channel for the same second is refused, and the first stays" {
  var ledger = Ledger()
  ledger.record(sample("ann", 55, "one"))
  before = ledger.everything()
  expect ledger.record(sample("ann", 55, "two")) fails Conflict { already_logged: "one", .. }
  expect ledger.everything() == before
  expect "{Conflict { sample: sample("ann", 55, "two"), already_logged: "one" }}"
    == "ann logged both one and two at 1970-01-01T00:00:55.000Z"
}

test "a home that wasn't viewing has no credits" {
  var ledger = Ledger()
  ledger.record(sample("ann", 0, "one"))
  viewing = ledger.credits("bob", each(0, 1))
  expect viewing.seconds_viewed == 0 and viewing.credits.is_empty()
  expect ledger.report(1).is_empty()
}

test "the first and last times that a sample can have are credited in full" {
  var ledger = Ledger()
  ledger.record(sample("ann", 253_402_300_799, "one"))
  ledger.record(sample("ann", -62_167_219_200, "one"))
  expect ledger.everything().map(viewing => viewing.seconds_viewed) == [10, 1, 9]
}

test "ids that differ only in case or spaces are different homes and channels" {
  (home, channel) = each(("Ann", "One"), ("ann ", "one "))
  var ledger = Ledger()
  ledger.record(sample("ann", 0, "one"))
  expect ledger.record(sample("ann", 0, channel)) fails Conflict { .. }
  expect ledger.record(sample(home, 0, "one")) == [0]
  expect ledger.report(0).size == 2
}
