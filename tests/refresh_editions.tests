// Reads editions from a source, and applies its answers.

import crediter { Channel, Clash, Edition, EditionSource, Ledger, Schedule, Span, refresh_editions }
import net { Host }
import sim
import tasks
import ./evening { after_all_three, altered_plan, as_planned, ledger_after, log, patch, plan }
import ./helpers { corrected, credits, describe, host, refusal, span, the_day }

// Gives the same answer, whatever was asked for.
type CannedSource { editions: List<Edition>, delay: Duration = 0s }

CannedSource is EditionSource {
  fn read(self, _host: Host, _channel: Channel, _span: Span) -> EditionSource.read {
    Sim.delay(@delay.ms())
    :found(@editions)
  }
}

fn refresh_from(edit ledger: Ledger, take source: CannedSource) -> List<crediter.Correction> {
  with EditionSource = take source {
    refresh_editions(edit ledger, EditionSource.read(host, "north", span("20:00:00", "21:00:00")))
  }
}

test "an answer is refused whole if one edition clashes, and otherwise corrects a minute once" {
  var ledger = ledger_after([plan()])
  expect refresh_from(edit ledger, CannedSource {
    editions: [patch(), altered_plan()],
  }) fails Clash { channel: "north", number: 1 }

  expect credits(ledger) == as_planned
  expect ledger.stretches("north", the_day())
    == ledger_after([plan()]).stretches("north", the_day())

  corrections = refresh_from(edit ledger, CannedSource { editions: [log(), patch()] })
  expect corrected(corrections) == after_all_three
  expect describe(corrections[1].before) == "20:01:00 News 25, Quiz 35"
}

test "an answer with no editions withdraws nothing" {
  var ledger = ledger_after([plan()])
  expect refresh_from(edit ledger, CannedSource { editions: [] }).is_empty()
  expect credits(ledger) == as_planned
}

test "an edition from outside the span that was asked for is applied too" {
  var ledger = ledger_after([])
  early = Edition(Schedule("north", []), span("05:00:00", "06:00:00"), 1)
  expect refresh_from(edit ledger, CannedSource { editions: [early] }).is_empty()
  expect ledger.stretches("north", early.span).map(stretch => stretch.number) == [1]
}

test "a failed read of editions says why, and changes nothing" {
  (answer, reason): (EditionSource.read, Str) = each(
    (:unknown_channel, "the schedule host doesn't have that channel"),
    (:failed("status 503"), "can't read the schedule: status 503"),
    (:timed_out, "no complete answer came from the schedule host"),
    (:canceled, "no complete answer came from the schedule host"),
    (:malformed, "no complete answer came from the schedule host"),
    (:cut_short(:found([log()])), "no complete answer came from the schedule host"),
    (:cut_short(:unknown_channel), "no complete answer came from the schedule host"),
  )

  var ledger = ledger_after([plan()])
  expect refusal(() => refresh_editions(edit ledger, answer)) == reason
  expect credits(ledger) == as_planned
}

test "a read of editions may take 60 seconds, and no longer" {
  var ledger = ledger_after([])
  expect refresh_from(edit ledger, CannedSource {
    editions: [plan()],
    delay: 60.1s,
  }) fails :no_answer

  expect corrected(refresh_from(edit ledger, CannedSource { editions: [plan()], delay: 59.9s }))
    == as_planned
}

test "a source is stopped if even one of its editions is another channel's" {
  sim.allow_panics(1)
  stray = Edition(Schedule(each("south", "North"), []), the_day(), 1)
  expect tasks.isolated(() => {
    var ledger = ledger_after([])
    refresh_from(edit ledger, CannedSource { editions: [plan(), stray] })
  }) fails tasks.StopReport { reason: :panic, .. }
}
