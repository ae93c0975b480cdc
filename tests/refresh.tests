// Reads schedules through the fake that the package ships, as a user's tests would.

import crediter {
  Airing, Channel, Home, Ledger, Program, Sample, Schedule, ScheduleSource, Second, Slot, refresh,
}
import net { Host }
import sim
import tasks
import ./helpers { host, refusal }

with crediter

const news = Airing { channel: "one", program: Program("News") }

// The news is followed by a quiz.
fn news_until(end: Int, channel: Channel = "one") -> Schedule {
  Schedule(channel, [
    Slot { program: "News", start: 0, end: Second(end) },
    Slot { program: "Quiz", start: Second(end), end: 600 },
  ])
}

fn watching_for_a_minute() -> Ledger {
  var ledger = Ledger()
  for at in 0..60 by 10 {
    ledger.record(Sample { home: "ann", at: Second(at), channel: "one" })
  }

  ledger
}

fn seconds_of_news(ledger: Ledger) -> Int { ledger.credits("ann", 0).seconds_of(news) }

test "a schedule that's revised partway through a run re-credits the minute" {
  var ledger = watching_for_a_minute()
  ScheduleSource.publish(host, news_until(20))
  refresh(edit ledger, ScheduleSource.read(host, "one"))
  expect seconds_of_news(ledger) == 20

  ScheduleSource.publish(host, news_until(45))
  expect refresh(edit ledger, ScheduleSource.read(host, "one")).size == 1
  expect seconds_of_news(ledger) == 45
  expect refresh(edit ledger, ScheduleSource.read(host, "one")).is_empty()
}

test "a refresh returns the correction of every home and minute, in order" {
  var ledger = Ledger()
  for (home, at) in [("bob", 60), ("bob", 50), ("ann", 55)] {
    ledger.record(Sample { home: Home(home), at: Second(at), channel: "one" })
  }

  ledger.apply(news_until(20))
  ScheduleSource.publish(host, news_until(63))
  corrections = refresh(edit ledger, ScheduleSource.read(host, "one"))
  expect corrections.all(correction => correction.before.seconds_of(news) == 0)
  expect corrections
      .map(correction => correction.after)
      .map(after => (after.minute, after.home, after.seconds_of(news)))
    == [(0, "ann", 5), (0, "bob", 10), (1, "ann", 3), (1, "bob", 3)]
}

test "revisions can be lined up before the run starts, in any order" {
  ScheduleSource.publish_after(3, host, news_until(50))
  ScheduleSource.publish_after(2, host, news_until(45))
  ScheduleSource.publish(host, news_until(20))

  var ledger = watching_for_a_minute(), seen = List<Int>()
  for _ in 0..5 {
    refresh(edit ledger, ScheduleSource.read(host, "one"))
    seen.push(seconds_of_news(ledger))
  }

  expect seen == [20, 20, 45, 50, 50]
}

test "a channel is only known to the host that has published it" {
  var ledger = Ledger()
  ScheduleSource.publish(host, news_until(20))
  ScheduleSource.publish_after(1, host, news_until(20, "two"))
  expect refresh(edit ledger, ScheduleSource.read("other.example", "one")) fails :unknown_channel

  expect refresh(edit ledger, ScheduleSource.read(host, "two")) fails :unknown_channel
  expect refresh(edit ledger, ScheduleSource.read(host, "two")) succeeds
}

test "a failed read says why, and leaves the credits as they were" {
  var ledger = watching_for_a_minute()
  ScheduleSource.publish(host, news_until(20))
  refresh(edit ledger, ScheduleSource.read(host, "one"))

  (answer, reason): (ScheduleSource.read, Str) = each(
    (:unknown_channel, "the schedule host doesn't have that channel"),
    (:failed("status 503"), "can't read the schedule: status 503"),
    (:timed_out, "no complete answer came from the schedule host"),
    (:canceled, "no complete answer came from the schedule host"),
    (:malformed, "no complete answer came from the schedule host"),
    (:cut_short(:found(news_until(45))), "no complete answer came from the schedule host"),
    (:cut_short(:unknown_channel), "no complete answer came from the schedule host"),
  )

  ScheduleSource.read.answer_next(answer)
  expect refusal(() => refresh(edit ledger, ScheduleSource.read(host, "one"))) == reason
  expect seconds_of_news(ledger) == 20
}

type SlowSource { delay: Duration, schedule: Schedule }

SlowSource is ScheduleSource {
  fn read(self, _host: Host, _channel: Channel) -> ScheduleSource.read {
    Sim.delay(@delay.ms())
    :found(@schedule)
  }
}

test "a read may take 60 seconds, and no longer" {
  var ledger = watching_for_a_minute()
  with ScheduleSource = SlowSource { delay: 60.1s, schedule: news_until(20) } {
    expect refresh(edit ledger, ScheduleSource.read(host, "one")) fails :no_answer
  }

  expect seconds_of_news(ledger) == 0

  with ScheduleSource = SlowSource { delay: 59.9s, schedule: news_until(20) } {
    refresh(edit ledger, ScheduleSource.read(host, "one"))
  }

  expect seconds_of_news(ledger) == 20
}

// Answers with the same schedule, whichever channel was asked for.
type OneChannelSource { schedule: Schedule }

OneChannelSource is ScheduleSource {
  fn read(self, _host: Host, _channel: Channel) -> ScheduleSource.read { :found(@schedule) }
}

fn news_after_reading(channel: Channel) -> Int {
  var ledger = watching_for_a_minute()
  refresh(edit ledger, ScheduleSource.read(host, channel))
  seconds_of_news(ledger)
}

test "a source that answers for another channel is stopped before anything is applied" {
  sim.allow_panics(1)
  other: Channel = each("two", "One")
  with ScheduleSource = OneChannelSource { schedule: news_until(45) } {
    expect news_after_reading("one") == 45
    expect tasks.isolated(() => news_after_reading(other)) fails tasks.StopReport {
      reason: :panic,
      ..,
    }
  }
}

// Returns the seconds of news after each refresh.
fn poll() -> List<Int> {
  var ledger = watching_for_a_minute(), seen = List<Int>()
  for _ in 0..4 {
    _ = refresh(edit ledger, ScheduleSource.read(host, "one")) catch :no_answer {}
    seen.push(seconds_of_news(ledger))
    _ = tasks.sleep(1s)
  }

  seen
}

test "runs that poll while another task revises see whole schedules, and never go back" {
  ScheduleSource.publish(host, news_until(20))
  runs = simulate(() => tasks.map([0, 1, 2], task => {
    if task > 0 { return poll() }
    for end in [45, 50] {
      _ = tasks.sleep(1s)
      ScheduleSource.publish(host, news_until(end))
    }

    []
  }))

  expect runs.all(seen => seen.is_sorted() and seen.all(seconds => seconds is 0 | 20 | 45 | 50))
  expect poll() == [50, 50, 50, 50]
}
