// Withdraws editions that were accepted by mistake.

import crediter {
  Channel, Clash, Edition, EditionSource, NoSuchEdition, Schedule, Span, Stretch, parse_schedule,
  refresh_editions,
}
import ./evening {
  after_all_three, altered_plan, as_planned, edition, ledger_after, log, patch, patch_over_plan,
  plan,
}
import ./helpers {
  at, changes, corrected, credits, host, refusal, slot, span, stretch, the_day, the_next_day,
}

const patch_undone: List<Text> = [
  "07 20:01:00 News 60 -> Film 60",
  "07 20:02:00 News 10, none 20, Film 30 -> Film 60",
]

const no_programs: List<Text> = ["20:00:00 none 60", "20:01:00 none 60", "20:02:00 none 60"]

test "the patch's seconds go back to the log" {
  var ledger = ledger_after([plan(), log(), patch()])
  expect changes(ledger.withdraw_edition("north", 3, at("20:01:00"))) == patch_undone
  expect ledger.stretches("north", span("05:00:00", "21:00:00"))
    == [stretch("05:00:00", "06:00:00", none), stretch("06:00:00", "21:00:00", 2)]
}

test "the log may be named by a second that the patch decides, which the patch keeps" {
  var ledger = ledger_after([plan(), log(), patch()])
  expect corrected(ledger.withdraw_edition("north", 2, at("20:01:30")))
    == ["20:00:00 News 60", "20:02:00 News 10, none 20, Quiz 30"]
  expect credits(ledger)[1] == "20:01:00 News 60"
}

test "withdrawing a hidden edition corrects nothing, and it isn't uncovered later" {
  var ledger = ledger_after([plan(), log()])
  expect ledger.withdraw_edition("north", 1, at("06:00:00")).is_empty()
  expect changes(ledger.withdraw_edition("north", 2, at("06:00:00"))) == [
    "07 20:00:00 Film 60 -> none 60",
    "07 20:01:00 Film 60 -> none 60",
    "07 20:02:00 Film 60 -> none 60",
  ]
  expect ledger.stretches("north", the_day())
    == [Stretch { start: the_day().start, end: the_day().end, number: none }]
}

test "the plain schedule counts where no edition remains" {
  var ledger = ledger_after([patch()])
  ledger.apply(Schedule("north", [slot("Sport", "20:00:00", "21:00:00")]))
  expect corrected(ledger.withdraw_edition("north", 3, at("20:02:00")))
    == ["20:01:00 Sport 60", "20:02:00 Sport 60"]
}

test "a withdrawal that fits no edition is refused, and changes nothing" {
  (channel, number, clock): (Channel, Int, Str) = each(
    ("north", 3, "20:00:59"),
    ("north", 3, "20:02:30"),
    ("north", 4, "20:01:00"),
    ("south", 3, "20:01:00"),
  )

  var ledger = ledger_after([plan(), log(), patch()])
  stretches = ledger.stretches("north", the_day())
  expect refusal(() => ledger.withdraw_edition(channel, number, at(clock)))
    == "{channel} has no edition numbered {number} to withdraw at 2027-01-07T{clock}.000Z"
  expect credits(ledger) == after_all_three
  expect ledger.stretches("north", the_day()) == stretches

  last = at("20:02:29")
  expect changes(ledger.withdraw_edition("north", 3, last)) == patch_undone
  expect ledger.withdraw_edition("north", 3, last) fails NoSuchEdition {
    channel: "north",
    number: 3,
    at: last,
  }
}

test "an edition with the same number for another span stays" {
  tomorrow = the_next_day()
  var ledger = ledger_after([plan(), edition(1, tomorrow, [])])
  expect ledger.withdraw_edition("north", 1, tomorrow.start).is_empty()

  (start, end) = (at("12:00:00"), at("12:00:00", 8))
  expect ledger.stretches("north", Span { start, end }) == [
    Stretch { start, end: tomorrow.start, number: 1 },
    Stretch { start: tomorrow.start, end, number: none },
  ]
}

test "a corrected edition can take a withdrawn one's number, for its span or one that overlaps" {
  during = each(the_day(), span("05:00:00", "21:00:00"))
  altered = Edition(altered_plan().schedule, during, 1)
  var ledger = ledger_after([plan()])
  expect ledger.apply_edition(altered) fails Clash { channel: "north", number: 1 }
  expect corrected(ledger.withdraw_edition("north", 1, at("20:00:00"))) == no_programs
  expect corrected(ledger.apply_edition(altered))
    == ["20:00:00 News 60", "20:01:00 News 26, Quiz 34", "20:02:00 Quiz 60"]
}

test "a minute isn't corrected if the edition under the withdrawn one says the same of it" {
  var ledger = ledger_after([plan(), Edition(altered_plan().schedule, the_day(), 2)])
  expect corrected(ledger.withdraw_edition("north", 2, at("06:00:00"))) == [as_planned[1]]
}

test "a log that was cut off after a row is mended under its own number, and the patch follows" {
  cut = "program,start,end\nDawn,2027-01-07T06:00:00Z,2027-01-07T07:00:00Z\n"
  rest = "Film,2027-01-07T20:00:00Z,2027-01-07T21:00:00Z\n"
  var ledger = ledger_after([plan(), Edition(parse_schedule("north", cut), the_day(), 2)])
  expect credits(ledger) == no_programs

  expect corrected(ledger.withdraw_edition("north", 2, the_day().start)) == as_planned
  ledger.apply_edition(Edition(parse_schedule("north", cut + rest), the_day(), 2))
  ledger.apply_edition(patch())
  expect credits(ledger) == after_all_three
}

test "a withdrawn edition that comes again is a repeat, and stays withdrawn" {
  var ledger = ledger_after([plan(), log()])
  ledger.withdraw_edition("north", 2, at("20:00:00"))
  ledger.apply(Schedule("north", []))

  expect ledger.apply_edition(log()).is_empty()
  expect credits(ledger) == as_planned
  expect ledger.withdraw_edition("north", 2, at("20:00:00")) fails NoSuchEdition { .. }
}

test "a withdrawn edition doesn't clash with its correction, whichever comes first" {
  var ledger = ledger_after([plan()])
  ledger.withdraw_edition("north", 1, at("20:00:00"))
  both = each([plan(), altered_plan()], [altered_plan(), plan()])
  expect ledger.apply_editions(both).size == 3
  expect ledger.apply_edition(plan()).is_empty()
  expect credits(ledger) == credits(ledger_after([altered_plan()]))

  // The correction can still be clashed with.
  expect ledger.apply_editions([plan(), plan("20:01:27")]) fails Clash { .. }
}

test "a host that still has a withdrawn edition can be polled as before" with crediter {
  EditionSource.publish(host, plan())
  EditionSource.publish(host, edition(2, the_day(), []))
  EditionSource.publish_after(2, host, patch())
  EditionSource.publish_after(3, host, log())

  var ledger = ledger_after([])
  refresh_editions(edit ledger, EditionSource.read(host, "north", the_day()))
  expect corrected(ledger.withdraw_edition("north", 2, at("20:00:00"))) == as_planned

  for expected in [[], patch_over_plan, [after_all_three[0], after_all_three[2]], []] {
    answer = EditionSource.read(host, "north", the_day())
    expect corrected(refresh_editions(edit ledger, answer)) == expected
  }
}

test "two editions may share out a withdrawn one's span under its number, and make one stretch" {
  var ledger = ledger_after([plan(), log(), patch()])
  ledger.withdraw_edition("north", 2, at("20:00:00"))
  ledger.apply_editions([
    edition(2, span("06:00:00", "06:00:01"), []),
    Edition(log().schedule, Span { ..the_day(), start: at("06:00:01") }, 2),
  ])

  expect credits(ledger) == after_all_three
  expect ledger.stretches("north", the_day())
    == ledger_after([plan(), log(), patch()]).stretches("north", the_day())
}
