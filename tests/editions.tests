// Applies a day's plan, log and patch, as an analyst would.

import crediter { Clash, Edition, Sample, Schedule, Span, Stretch, parse_schedule }
import ./evening {
  after_all_three, altered_plan, as_planned, edition, ledger_after, log, patch, patch_over_plan,
  plan,
}
import ./helpers {
  at, corrected, credits, describe, refusal, slot, span, stretch, the_day, the_next_day,
}

test "tomorrow's plan leaves today's credits alone, and may have the same number" {
  var ledger = ledger_after([])
  expect corrected(ledger.apply_edition(plan())) == as_planned

  tomorrows_plan = edition(1, the_next_day(), [slot("Film", "20:00:00", "22:00:00", 8)])
  expect ledger.apply_edition(tomorrows_plan).is_empty()
  expect credits(ledger) == as_planned

  (start, end) = (at("12:00:00"), at("12:00:00", 8))
  expect ledger.stretches("north", Span { start, end }) == [Stretch { start, end, number: 1 }]
}

test "a patch counts inside its span, and a lower log only around it" {
  var ledger = ledger_after([plan()])
  expect corrected(ledger.apply_edition(patch())) == patch_over_plan
  expect corrected(ledger.apply_edition(log()))
    == ["20:00:00 Film 60", "20:02:00 News 10, none 20, Film 30"]
}

test "all six orders end with the same credits, and a repeat corrects nothing" {
  var order: List<Edition> = [plan()]
  order.insert(each(0..2), log())
  order.insert(each(0..3), patch())

  var ledger = ledger_after(order)
  expect credits(ledger) == after_all_three
  expect ledger.apply_edition(order[each(0..3)]).is_empty()
  expect credits(ledger) == after_all_three
}

test "the plan is a repeat with its slots in the other order, or read from CSV" {
  listing = """
    program,start,end
    News,2027-01-07T20:00:00Z,2027-01-07T20:01:25Z
    Quiz,2027-01-07T20:01:25Z,2027-01-07T21:00:00Z

    """
  schedule =
    each(Schedule("north", plan().schedule.slots.reversed()), parse_schedule("north", listing))
  var ledger = ledger_after([plan(), log(), patch()])
  expect ledger.apply_edition(Edition(schedule, the_day(), 1)).is_empty()
}

test "another edition with the plan's number is refused if it overlaps, though the log hides both" {
  var ledger = ledger_after([plan(), log(), patch()])
  refused = each(altered_plan(), edition(1, span("05:00:00", "06:00:01"), []))
  expect refusal(() => ledger.apply_edition(refused))
    == "north has two different editions numbered 1, and their spans overlap"
  expect credits(ledger) == after_all_three

  // This one would clash with the second of those, if that had been kept.
  expect ledger.apply_edition(edition(1, span("05:00:00", "06:00:00"), [])).is_empty()
}

test "an edition is refused if it has no length, or a slot from the next day" {
  expect edition(1, span("20:00:00", "20:00:00"), []) fails :empty_span(_)

  expect refusal(() => edition(1, the_day(), [slot("Dawn", "06:00:00", "07:00:00", 8)]))
    == "Dawn at 2027-01-08T06:00:00.000Z is outside the edition's span"

  var ledger = ledger_after([])
  expect ledger.apply_edition(edition(1, the_day(), [
    slot("Dawn", "05:59:59", "07:00:00", 8),
  ])) succeeds
}

test "an edition with no slots takes the program from its seconds" {
  var ledger = ledger_after([plan()])
  expect corrected(ledger.apply_edition(edition(4, span("20:00:15", "20:00:45"), [])))
    == ["20:00:00 News 30, none 30"]
}

test "a plain schedule counts only where no edition does" {
  var ledger = ledger_after([patch()])
  expect corrected(ledger.apply(Schedule("north", [slot("Sport", "20:00:00", "21:00:00")])))
    == ["20:00:00 Sport 60", "20:02:00 News 10, none 20, Sport 30"]
  expect credits(ledger)[1] == "20:01:00 News 60"

  expect corrected(ledger.apply(Schedule("north", [])))
    == ["20:00:00 none 60", "20:02:00 News 10, none 50"]
  expect credits(ledger)[1] == "20:01:00 News 60"
}

test "editions that are applied together are all refused if two of them clash" {
  var ledger = ledger_after([])
  expect ledger.apply_editions([patch(), plan(), log(), altered_plan()]) fails Clash {
    channel: "north",
    number: 1,
  }

  expect credits(ledger) == credits(ledger_after([]))
  expect corrected(ledger.apply_editions([plan(), plan()])) == as_planned
}

test "if several channels' editions clash, the refusal names the first in the list" {
  south = Edition(Schedule("south", []), the_day(), 7)
  other_south = Edition(Schedule("south", []), span("20:00:00", "21:00:00"), 7)
  var ledger = ledger_after([])
  expect ledger.apply_editions([log(), south, plan(), altered_plan(), other_south]) fails Clash {
    channel: "south",
    number: 7,
  }
}

test "a change that a higher edition in the same step undoes isn't a correction" {
  var ledger = ledger_after([plan()])
  expect ledger.apply_editions([log(), Edition(plan().schedule, the_day(), 3)]).is_empty()
}

test "a span may cover all of time, or a single second at either end of a minute" {
  var ledger = ledger_after([])
  always_on = Span { start: -62_167_219_200, end: 253_402_300_799 }
  expect corrected(ledger.apply_edition(Edition(plan().schedule, always_on, 0))) == as_planned
  expect corrected(ledger.apply_editions([
    edition(1, span("20:02:00", "20:02:01"), []),
    edition(1, span("20:00:59", "20:01:00"), []),
  ])) == ["20:00:00 News 59, none 1", "20:02:00 none 1, Quiz 59"]
}

test "stretches say which edition counts, and where there's none" {
  var ledger = ledger_after([plan(), log(), patch()])

  // A plain schedule is no edition.
  ledger.apply(Schedule(each("north", "south"), [slot("Sport", "05:30:00", "21:00:00")]))

  expect ledger.stretches("north", span("05:00:00", "21:00:00")) == [
    stretch("05:00:00", "06:00:00", none),
    stretch("06:00:00", "20:01:00", 2),
    stretch("20:01:00", "20:02:30", 3),
    stretch("20:02:30", "21:00:00", 2),
  ]
  expect ledger.stretches("south", span("05:00:00", "21:00:00"))
    == [stretch("05:00:00", "21:00:00", none)]
}

test "a hidden edition doesn't break a stretch" {
  ledger = ledger_after([edition(1, span("20:00:00", "20:30:00"), []), log()])
  expect ledger.stretches("north", span("19:00:00", "21:00:00"))
    == [stretch("19:00:00", "21:00:00", 2)]
}

test "a span with no length has no stretches" {
  no_length = span("20:00:00", each("20:00:00", "19:59:59"))
  expect ledger_after([plan()]).stretches(each("north", "south"), no_length).is_empty()
}
