// Reads listings that have several channels' rows.

import crediter { Airing, Channel, Ledger, Minute, Program, Sample, Second, Slot, parse_schedule }
import time

const listing = """
  program,start,end,channel
  News,2027-01-07T20:00:00Z,2027-01-07T20:30:00Z,north
  Film,2027-01-07T20:00:00Z,2027-01-07T21:00:00Z,south
  Quiz,2027-01-07T20:30:00Z,2027-01-07T21:00:00Z,north

  """

fn at(time_of_day: Str) -> Second {
  Second.of(time.parse("2027-01-07T{time_of_day}Z") else panic("the tests' times are valid"))
}

fn slot(program: Program, start: Str, end: Str) -> Slot {
  Slot { program, start: at(start), end: at(end) }
}

fn news() -> Slot { slot("News", "20:00:00", "20:30:00") }
fn quiz() -> Slot { slot("Quiz", "20:30:00", "21:00:00") }

// The message that the text is refused with.
fn refusal(channel: Channel, text: Str) -> Text {
  _ = parse_schedule(channel, text) catch e { return "{e}" }
  "it wasn't refused"
}

test "a home isn't credited with a program that was on another channel" {
  text = """
    channel,program,start,end
    north,News,2027-01-07T20:00:00Z,2027-01-07T20:00:30Z
    south,Film,2027-01-07T20:00:30Z,2027-01-07T21:00:00Z

    """

  var ledger = Ledger()
  for seconds in 0..60 by 10 {
    ledger.record(Sample { home: "ames", at: at("20:00:{seconds.zero_pad(2)}"), channel: "north" })
  }

  ledger.apply(parse_schedule("north", text))
  viewing = ledger.credits("ames", Minute.containing(at("20:00:00")))
  expect viewing.seconds_viewed == 60
  expect viewing.credits.into_list() == [
    (Airing { channel: "north", program: Program("News") }, 30),
    (Airing { channel: "north", program: none }, 30),
  ]
}

test "each channel gets just its own rows" {
  expect parse_schedule("north", listing).slots == [news(), quiz()]
  expect parse_schedule("south", listing).slots == [slot("Film", "20:00:00", "21:00:00")]
}

// Otherwise a misspelled name would withdraw every slot.
test "a channel that has none of the rows is refused, by name" {
  name = each("North", "east", "north ", "nort", "")
  expect refusal(Channel(name), listing) == "none of the rows is for the channel \"{name}\""
}

test "a header alone has no slots for any channel, even with empty rows after it" {
  text = "program,start,end,channel\n{each("", "\n", ",,,\n")}"
  expect parse_schedule("east", text).slots.is_empty()
}

test "an unreadable row refuses the text, whichever channel it's for" {
  (good, bad, message) = each(
    ("south", "", "channel: can't be blank, on line 3"),
    ("south", " ", "channel: can't be blank, on line 3"),
    ("Film", "", "program: can't be blank, on line 3"),
    (
      "2027-01-07T21:00:00Z,south",
      "soon,south",
      "end: must be a date and time, such as 2026-01-02T03:04:05Z, on line 3",
    ),
  )

  expect refusal(Channel(each("north", "south")), listing.replace(good, bad)) == message
}

test "an overlap only counts on its own channel" {
  text = "{listing}Sport,2027-01-07T20:30:00Z,2027-01-07T21:30:00Z,south\n"
  expect parse_schedule("north", text).slots == [news(), quiz()]
  expect refusal("south", text)
    == "Film at 2027-01-07T20:00:00.000Z overlaps Sport at 2027-01-07T20:30:00.000Z"
}

test "a slot with no length only counts on its own channel" {
  text = "{listing}Sport,2027-01-07T22:00:00Z,2027-01-07T22:00:00Z,south\n"
  expect parse_schedule("north", text).slots == [news(), quiz()]
  expect refusal("south", text) == "Sport at 2027-01-07T22:00:00.000Z doesn't end after it starts"
}

test "only a column named exactly channel picks the rows" {
  row = "south,News,2027-01-07T20:00:00Z,2027-01-07T20:30:00Z\n"
  other = each("Channel", " channel", "channels")
  expect parse_schedule("north", "{other},program,start,end\n{row}").slots == [news()]

  exact = each("\u{feff}channel", "\"channel\"", "\nchannel")
  expect refusal("north", "{exact},program,start,end\n{row}")
    == "none of the rows is for the channel \"north\""
}
