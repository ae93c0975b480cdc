// Reads schedules from CSV, as a user's provider would.

import crediter { Airing, Channel, Ledger, Program, Sample, Schedule, Second, Slot, parse_schedule }
import ./helpers { refusal }

fn all_minute(program: Str) -> Text {
  "program,start,end\n{program},1970-01-01T00:00:00Z,1970-01-01T00:01:00Z\n"
}

test "each channel's samples go to the programs in its own CSV" {
  var ledger = Ledger()
  ledger.apply(parse_schedule("north", all_minute("News")))
  ledger.apply(parse_schedule("south", all_minute("Sport")))
  ledger.record(Sample { home: "ann", at: 0, channel: "north" })
  ledger.record(Sample { home: "ann", at: 10, channel: "south" })
  expect ledger.credits("ann", 0).credits.into_list() == [
    (Airing { channel: "north", program: Program("News") }, 10),
    (Airing { channel: "south", program: Program("Sport") }, 10),
  ]
}

test "a bad schedule in CSV is refused before it can be applied" {
  text = "program,start,end\nQuiz,1970-01-01T00:10:00Z,1970-01-01T00:10:00Z\n"
  expect refusal(() => parse_schedule("one", text))
    == "Quiz at 1970-01-01T00:10:00.000Z doesn't end after it starts"
}

// Skipping it would withdraw its slot.
test "a slot that passes midnight with the same date is refused, even after a good one" {
  text = "{all_minute("News")}Film,1970-01-01T23:00:00Z,1970-01-01T01:00:00Z\n"
  expect parse_schedule("one", text) fails crediter.BadSchedule.no_length(_)
}

test "a year of half-hour slots is read to its end" {
  slots = List.filled_by(365 * 48, n => Slot {
    program: Program("Show {n}"),
    start: Second(n * 1800),
    end: Second(n * 1800 + 1800),
  })

  lines = slots.map(slot => "{slot.program},{slot.start.moment()},{slot.end.moment()}\n")
  expect parse_schedule("one", "program,start,end\n{lines.join("")}").slots == slots
}

// Any text can go in the name, between two letters that keep it from being blank.
data Row { name: Text, gap: u16, extra_length: u16 }
type Rows = List<Row> where it.size <= 50
type Start = Int where -60_000_000_000 <= it <= 250_000_000_000

test "any schedule reads back as it was written" (channel: Channel, first: Start, rows: Rows) {
  var slots = List<Slot>(), lines = List<Text>(), end = Second(first)
  for row in rows {
    start = Second(Int(end) + row.gap)
    end = Second(Int(start) + 1 + row.extra_length)
    program = "a{row.name}z"
    slots.push(Slot { program: Program(program), start, end })
    lines.push("\"{program.replace("\"", "\"\"")}\",{start.moment()},{end.moment()}\n")
  }

  schedule = parse_schedule(channel, "program,start,end\n{lines.reversed().join("")}")
  expect schedule.channel == channel and schedule.slots == slots
}

test "a program's name keeps its case and its spaces" {
  name = each("News", "NEWS", " news ")
  expect parse_schedule("one", all_minute(name)).slots[0].program == Program(name)
}
