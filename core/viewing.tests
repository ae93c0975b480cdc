import ./receiver_log { Reading }
import ./schedule { Schedule, Slot }
import ./terms { Second }

const news = Airing { channel: "one", program: Program("News") }
const quiz = Airing { channel: "one", program: Program("Quiz") }

// Credits the minute from second 60 to 120, in which channel one changes programs at second 85.
fn credit_minute(readings: [(Int, Str)]) -> Viewing {
  var log = ReceiverLog()
  for (at, channel) in readings {
    log.add(Reading { at: Second(at), channel: Channel(channel) })
  }

  slots = [
    Slot { program: "News", start: 0, end: 85 },
    Slot { program: "Quiz", start: 85, end: 600 },
  ]
  var timeline = Timeline("one")
  timeline.replace_plain(Schedule("one", slots))
  credit("ann", 1, log, Map.of_pairs([(Channel("one"), timeline)]))
}

test "a minute that straddles a program change is split by the seconds on each side" {
  viewing =
    credit_minute([(60, "one"), (70, "one"), (80, "one"), (90, "one"), (100, "one"), (110, "one")])
  expect viewing.seconds_viewed == 60
  expect viewing.credits.into_list() == [(news, 25), (quiz, 35)]
}

test "a program gets nothing from a home that only watched the other side of the change" {
  viewing = credit_minute([(90, "one"), (100, "one")])
  expect viewing.seconds_of(news) == 0 and viewing.credits.into_list() == [(quiz, 20)]
}

test "a program that a home comes back to has one credit, in the place where it was first seen" {
  expect credit_minute([(60, "two"), (70, "one"), (80, "two"), (90, "one")]).credits.into_list()
    == [(Airing { channel: "two", program: none }, 20), (news, 10), (quiz, 10)]
}

test "only the part of a sample that's inside the minute counts" {
  expect credit_minute([(53, "one"), (118, "one")]).credits.into_list() == [(news, 3), (quiz, 2)]
}

test "a channel with no schedule keeps its seconds, and no other channel's program gets them" {
  expect credit_minute([(60, "one"), (70, "two")]).credits.into_list()
    == [(news, 10), (Airing { channel: "two", program: none }, 10)]
}

test "the sum rule notices a second that's been lost, or one too many" {
  var viewing = credit_minute([(80, "one")])
  expect viewing.adds_up()
  viewing.credits[each(news, quiz)] += each(-1, 1)
  expect not viewing.adds_up()
}

test "the sum rule isn't fooled by credits whose total would wrap around" {
  var viewing = credit_minute([(80, "one")])
  viewing.credits[news] = Int.max_value()
  viewing.credits[quiz] = Int.max_value()
  viewing.credits[Airing { channel: "one", program: none }] = 12
  expect viewing.seconds_viewed == 10 and not viewing.adds_up()
}
