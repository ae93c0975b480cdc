fn log_of(readings: [(Int, Str)]) -> ReceiverLog {
  require Set.of(readings.map(reading => reading.0)).size == readings.size

  var log = ReceiverLog()
  for (at, channel) in readings {
    log.add(Reading { at: Second(at), channel: Channel(channel) })
  }

  log
}

test "a sample stands for the ten seconds that start with it" {
  log = log_of([(5, "one")])
  expect log.tuned_to(0, 60) == (none, 5)
  expect log.tuned_to(5, 60) == (Channel("one"), 15)
  expect log.tuned_to(14, 60) == (Channel("one"), 15)
  expect log.tuned_to(15, 60) == (none, 60)
}

test "a sample that comes early cuts the one before it short, whichever is added first" {
  log = log_of(each([(0, "one"), (7, "two")], [(7, "two"), (0, "one")]))
  expect log.tuned_to(0, 60) == (Channel("one"), 7)
  expect log.tuned_to(7, 60) == (Channel("two"), 17)
}

test "a gap between samples isn't filled in" {
  expect log_of([(0, "one"), (11, "one")]).tuned_to(10, 60) == (none, 11)
}

test "a sample is only logged at its own second" {
  log = log_of([(5, "one")])
  expect log.logged_at(5) == Channel("one") and log.logged_at(6) is none
}
