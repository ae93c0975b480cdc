// Tests the fake source of editions that the package ships.

import crediter {
  Channel, Edition, EditionSource, Schedule, ScheduleSource, Span, refresh_editions,
}
import net { Host }
import tasks
import ./evening { after_all_three, as_planned, ledger_after, log, patch, patch_over_plan, plan }
import ./helpers { corrected, credits, host, span, the_day }

with crediter

fn editions_during(during: Span, from: Host = host, channel: Channel = "north") -> List<Edition> {
  :found(editions) = EditionSource.read(from, channel, during) else panic("the fake always answers")
  editions
}

test "a patch that's published partway through a run re-credits its minutes once" {
  EditionSource.publish(host, plan())
  EditionSource.publish_after(1, host, patch())

  var ledger = ledger_after([])
  for expected in [as_planned, patch_over_plan, []] {
    answer = EditionSource.read(host, "north", span("20:00:00", "21:00:00"))
    expect corrected(refresh_editions(edit ledger, answer)) == expected
  }

  expect editions_during(span("20:02:30", "21:00:00")) == [plan()]
}

test "one second in common brings the whole edition, and a span with no length brings none" {
  EditionSource.publish(host, patch())
  expect editions_during(span("20:00:00", "20:01:01")) == [patch()]
  expect editions_during(span("20:02:29", "21:00:00")) == [patch()]
  expect editions_during(span("20:00:00", "20:01:00")).is_empty()
  expect editions_during(span("20:02:00", each("20:02:00", "20:01:30"))).is_empty()
}

test "publish_after counts reads from now, of its own host and channel, whatever their span" {
  EditionSource.publish(host, plan())
  expect editions_during(the_day()) == [plan()]
  EditionSource.publish_after(2, host, log())

  // None of these counts, or has the plan.
  expect editions_during(the_day(), from: "mirror.example").is_empty()
  expect editions_during(the_day(), channel: "south").is_empty()
  expect ScheduleSource.read(host, "north") is :unknown_channel

  expect editions_during(span("01:00:00", "02:00:00")).is_empty()
  expect editions_during(the_day()) == [plan()]
  expect editions_during(the_day()) == [plan(), log()]
}

test "reads of editions that are made at the same time are each counted once" {
  EditionSource.publish(host, plan())
  EditionSource.publish_after(2, host, log())
  seen = simulate(only: [], () => tasks.map([0, 1, 2, 3, 4], _ => editions_during(the_day()).size))
  expect seen.sorted() == [1, 1, 2, 2, 2]
}

test "answers that are read while others publish may be applied in any order" {
  answers = simulate(() => tasks.map([plan(), log(), patch()], edition => {
    EditionSource.publish(host, edition)
    EditionSource.read(host, "north", the_day())
  }))

  // The newest answer comes first, so the others are all out of date.
  var ledger = ledger_after([])
  refresh_editions(edit ledger, EditionSource.read(host, "north", the_day()))
  for answer in answers {
    corrections = refresh_editions(edit ledger, answer) catch :no_answer { [] }
    expect corrections.is_empty()
  }

  expect credits(ledger) == after_all_three
}

test "a test can have a read fail, and the next one answers as usual" {
  EditionSource.publish(host, plan())
  EditionSource.read.answer_next(each(:unknown_channel, :failed("status 503")))

  var ledger = ledger_after([])
  expect refresh_editions(
    edit ledger,
    EditionSource.read(host, "north", the_day()),
  ) fails crediter.ReadError(_)
  expect editions_during(the_day()) == [plan()]
}
