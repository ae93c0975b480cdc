// Reads CSV that's written out by hand: first the header and the rows, then the channel column,
// byte order marks, and text that was cut off.

import crediter {
  Airing, BadListing, BadSchedule, Channel, Ledger, Minute, Program, Sample, Second, Slot,
  parse_schedule,
}
import csv
import ./helpers { at, refusal, slot }

fn parse_refusal(channel: Channel, text: Str) -> Text? {
  refusal(() => parse_schedule(channel, text))
}

fn all_minute(program: Str) -> Text {
  "program,start,end\n{program},1970-01-01T00:00:00Z,1970-01-01T00:01:00Z\n"
}

// The header and the rows.

test "columns are found by name, and times may have any offset" {
  text = """
    end,genre,program,start
    1970-01-01T01:01:30+01:00,news,"News, then weather",1970-01-01T00:00:00.000Z

    """

  expect parse_schedule("one", text).slots
    == [Slot { program: "News, then weather", start: 0, end: 90 }]
}

test "a header alone is a schedule with no slots" {
  expect parse_schedule("one", "program,start,end\n").slots.is_empty()
}

// Otherwise an empty reply or an error page would withdraw all of a channel's slots.
test "text without the header isn't an empty schedule" {
  expect parse_schedule("one", "") fails BadListing.no_last_line_break

  (text, missing) =
    each(("\n", "program"), ("Service unavailable\n", "program"), ("program,start\n", "end"))
  expect parse_schedule("one", text) fails csv.RecordError(e)
    and e.line == 1
    and e.column == missing
}

test "a program's name keeps its case and its spaces" {
  name = each("News", "NEWS", " news ")
  expect parse_schedule("one", all_minute(name)).slots[0].program == Program(name)
}

test "each channel's samples go to the programs in its own CSV" {
  var ledger = Ledger()
  ledger.apply(parse_schedule("north", all_minute("News")))
  ledger.apply(parse_schedule("south", all_minute("Sport")))
  ledger.record(Sample { home: "ann", at: 0, channel: "north" })
  ledger.record(Sample { home: "ann", at: 10, channel: "south" })
  expect ledger.credits("ann", 0).credits.into_list() == [
    (Airing { channel: "north", program: Program("News") }, 10),
    (Airing { channel: "south", program: Program("Sport") }, 10),
  ]
}

test "a year of half-hour slots is read to its end" {
  slots = List.filled_by(365 * 48, n => Slot {
    program: Program("Show {n}"),
    start: Second(n * 1800),
    end: Second(n * 1800 + 1800),
  })

  lines = slots.map(slot => "{slot.program},{slot.start.moment()},{slot.end.moment()}\n")
  expect parse_schedule("one", "program,start,end\n{lines.join("")}").slots == slots
}

test "a bad cell is refused, with its line and column" {
  (row, column) = each(
    (" ,1970-01-01T00:00:00Z,1970-01-01T00:01:00Z", "program"),
    ("News,1970-01-01T00:00:00,1970-01-01T00:01:00Z", "start"),
    ("News,1970-01-01T00:00:00Z,1970-01-01T00:01:00.5Z", "end"),
    ("News,1970-01-01T00:00:00Z,", "end"),
  )

  expect parse_schedule("one", "program,start,end\n{row}\n") fails csv.RecordError(e)
    and e.line == 2
    and e.column == column
}

// Skipping one would withdraw its slot.
test "a broken row refuses the whole text, even after a good one" {
  good = "program,start,end\nNews,1970-01-01T00:00:00Z,1970-01-01T00:01:00Z\n"
  expect parse_schedule("one", good).slots.size == 1

  not_a_time = "must be a date and time, such as 2026-01-02T03:04:05Z"
  (broken, reason) = each(
    ("Quiz,1970-01-01T00:01:00Z", "a row has a different number of cells than the header"),
    ("Quiz,1970-01-01T00:01:00Z,1970-01-01T00:0", "end: {not_a_time}"),
    ("\"Quiz,1970-01-01T00:01:00Z,1970-01-01T00:02:00Z", "a quote isn't closed"),
    ("Quiz,1970-01-01T00:01:00.001Z,1970-01-01T00:02:00Z", "start: must be a whole second"),
    ("Quiz,1970-02-30T00:00:00Z,1970-03-30T00:00:00Z", "start: {not_a_time}"),
    ("Quiz,1970-01-01T00:01:00Z,9999-12-31T23:59:59-01:00", "end: {not_a_time}"),
  )

  expect parse_refusal("one", "{good}{broken}\n") == "{reason}, on line 3"
}

test "a bad schedule in CSV is refused before it can be applied" {
  text = "program,start,end\nQuiz,1970-01-01T00:10:00Z,1970-01-01T00:10:00Z\n"
  expect parse_refusal("one", text)
    == "Quiz at 1970-01-01T00:10:00.000Z doesn't end after it starts"
}

// Skipping it would withdraw its slot.
test "a slot that passes midnight with the same date is refused, even after a good one" {
  text = "{all_minute("News")}Film,1970-01-01T23:00:00Z,1970-01-01T01:00:00Z\n"
  expect parse_schedule("one", text) fails BadSchedule.no_length(_)
}

// The channel column.

const listing = """
  program,start,end,channel
  News,2027-01-07T20:00:00Z,2027-01-07T20:30:00Z,north
  Film,2027-01-07T20:00:00Z,2027-01-07T21:00:00Z,south
  Quiz,2027-01-07T20:30:00Z,2027-01-07T21:00:00Z,north

  """

fn news() -> Slot { slot("News", "20:00:00", "20:30:00") }
fn quiz() -> Slot { slot("Quiz", "20:30:00", "21:00:00") }

test "a home isn't credited with a program that was on another channel" {
  text = """
    channel,program,start,end
    north,News,2027-01-07T20:00:00Z,2027-01-07T20:00:30Z
    south,Film,2027-01-07T20:00:30Z,2027-01-07T21:00:00Z

    """

  var ledger = Ledger()
  for seconds in 0..60 by 10 {
    ledger.record(Sample { home: "ames", at: at("20:00:{seconds.zero_pad(2)}"), channel: "north" })
  }

  ledger.apply(parse_schedule("north", text))
  viewing = ledger.credits("ames", Minute.containing(at("20:00:00")))
  expect viewing.seconds_viewed == 60
  expect viewing.credits.into_list() == [
    (Airing { channel: "north", program: Program("News") }, 30),
    (Airing { channel: "north", program: none }, 30),
  ]
}

test "each channel gets just its own rows" {
  expect parse_schedule("north", listing).slots == [news(), quiz()]
  expect parse_schedule("south", listing).slots == [slot("Film", "20:00:00", "21:00:00")]
}

// Otherwise a misspelled name would withdraw every slot.
test "a channel that has none of the rows is refused, by name" {
  name = each("North", "east", "north ", "nort", "")
  expect parse_refusal(Channel(name), listing) == "none of the rows is for the channel \"{name}\""
}

test "a header alone has no slots for any channel, even with empty rows after it" {
  text = "program,start,end,channel\n{each("", "\n", ",,,\n")}"
  expect parse_schedule("east", text).slots.is_empty()
}

// Otherwise an error page that happens to say "channel" would withdraw every slot.
test "a header with a channel column still needs the others" {
  (header, missing) = each(("channel", "program"), ("channel,program,start", "end"))
  expect parse_refusal("north", "{header}\n")
    == "{missing}: there's no column with this name, on line 1"
}

test "empty rows among a listing's are skipped, and a row with only a channel isn't empty" {
  expect parse_schedule("north", listing.replace("Film", "\n,,,\nFilm")).slots == [news(), quiz()]
  expect parse_refusal("north", "{listing},,,south\n") == "program: can't be blank, on line 5"
}

test "an unreadable row refuses the text, whichever channel it's for" {
  (good, bad, message) = each(
    ("south", "", "channel: can't be blank, on line 3"),
    ("south", " ", "channel: can't be blank, on line 3"),
    ("Film", "", "program: can't be blank, on line 3"),
    (
      "2027-01-07T21:00:00Z,south",
      "soon,south",
      "end: must be a date and time, such as 2026-01-02T03:04:05Z, on line 3",
    ),
  )

  expect parse_refusal(Channel(each("north", "south")), listing.replace(good, bad)) == message
}

test "an overlap only counts on its own channel" {
  text = "{listing}Sport,2027-01-07T20:30:00Z,2027-01-07T21:30:00Z,south\n"
  expect parse_schedule("north", text).slots == [news(), quiz()]
  expect parse_refusal("south", text)
    == "Film at 2027-01-07T20:00:00.000Z overlaps Sport at 2027-01-07T20:30:00.000Z"
}

test "a slot with no length only counts on its own channel" {
  text = "{listing}Sport,2027-01-07T22:00:00Z,2027-01-07T22:00:00Z,south\n"
  expect parse_schedule("north", text).slots == [news(), quiz()]
  expect parse_refusal("south", text)
    == "Sport at 2027-01-07T22:00:00.000Z doesn't end after it starts"
}

test "only a column named exactly channel picks the rows" {
  row = "south,News,2027-01-07T20:00:00Z,2027-01-07T20:30:00Z\n"
  other = each("Channel", " channel", "channels")
  expect parse_schedule("north", "{other},program,start,end\n{row}").slots == [news()]

  exact = each("\u{feff}channel", "\"channel\"", "\nchannel")
  expect parse_refusal("north", "{exact},program,start,end\n{row}")
    == "none of the rows is for the channel \"north\""
}

// Byte order marks.

test "a spreadsheet's byte order mark, line endings and blank rows are accepted" {
  text = "\u{feff}program,start,end\r\n,,\r\nNews,1970-01-01T00:00:00Z,1970-01-01T00:01:00Z\r\n"
  expect parse_schedule("one", text).slots == [Slot { program: "News", start: 0, end: 60 }]
}

test "byte order marks before the header are no part of its first name" {
  lead = each("\u{feff}\u{feff}", "\n\u{feff}", "\u{feff}\r\n\u{feff}\u{feff}")
  own = "News,2027-01-07T20:00:00Z,2027-01-07T20:00:30Z\n"
  other = "Film,2027-01-07T20:00:30Z,2027-01-07T21:00:00Z\n"
  text = each("channel,program,start,end\nnorth,{own}south,{other}", "program,start,end\n{own}")
  expect parse_schedule("north", lead + text).slots == [slot("News", "20:00:00", "20:00:30")]
}

test "an empty line among the marks still counts in a refusal's line number" {
  text = "\u{feff}\n\u{feff}program,start,end\n,2027-01-07T20:00:00Z,2027-01-07T21:00:00Z\n"
  expect parse_refusal("north", text) == "program: can't be blank, on line 3"
}

test "a byte order mark anywhere else is part of its name or its cell" {
  times = "2027-01-07T20:00:00Z,2027-01-07T20:30:00Z"
  header = each(
    "Channel,program",
    "channel\u{feff},program",
    " \u{feff}channel,program",
    "\"\u{feff}channel\",program",
  )

  expect parse_schedule("north", "\u{feff}{header},start,end\nsouth,News,{times}\n").slots
    == [news()]
  expect parse_refusal("north", "program,\u{feff}start,end\n")
    == "start: there's no column with this name (no field matches '\u{feff}start'), on line 1"
  expect parse_schedule("north", "program,start,end\n\u{feff}News,{times}\n").slots
    == [slot("\u{feff}News", "20:00:00", "20:30:00")]
}

// Text that was cut off.

const cut_off = "the text doesn't end in a line break, so it may have been cut off"

test "a time that lost the end of its offset is refused" {
  text = "program,start,end\nNews,2027-01-07T20:00:00+05:30,2027-01-07T20:30:00+05"
  expect parse_refusal("north", text + each("", ":30", ":30\r")) == cut_off
  expect parse_schedule("north", text + each(":30\n", ":30\r\n")).slots
    == [slot("News", "14:30:00", "15:00:00")]
}

test "a name that lost its end is refused" {
  text = "start,end,program\n2027-01-07T20:00:00Z,2027-01-07T20:30:00Z,Ne"
  expect parse_refusal("north", text) == cut_off
}

test "a header with no line break is refused, and so is empty text" {
  expect parse_refusal("north", each("program,start,end", "program,start,end,channel", ""))
    == cut_off
}

test "a listing that's cut is only accepted right after a line break" {
  var accepted = List<(Int, List<Slot>)>()
  for size in 0..listing.size {
    text = listing[..size]
    if parse_refusal("north", text) == cut_off { continue }
    expect text.ends_with("\n")
    accepted.push((text.count("\n"), parse_schedule("north", text).slots))
  }

  expect accepted == [(1, []), (2, [news()]), (3, [news()])]
}

test "a cut after a line break in a quoted cell is refused" {
  text = "program,start,end,synopsis\nNews,2027-01-07T20:00:00Z,2027-01-07T20:30:00Z,\"Floods.\n"
  expect parse_refusal("north", text) == "a quote isn't closed, on line 2"
  expect parse_schedule("north", "{text}Weather.\"\n").slots == [news()]
}
