// Writes generated schedules and listings as CSV, and compares what's read with what was written.

import crediter { Channel, Program, Second, Slot, parse_schedule }

// Any text can go in the name, between two letters that keep it from being blank.
data Show { name: Text, gap: u16, extra_length: u16 }
type Shows = List<Show> where it.size <= 50
type Start = Int where -60_000_000_000 <= it <= 250_000_000_000

test "any schedule reads back as it was written" (channel: Channel, first: Start, shows: Shows) {
  var slots = List<Slot>(), lines = List<Text>(), end = Second(first)
  for show in shows {
    start = Second(Int(end) + show.gap)
    end = Second(Int(start) + 1 + show.extra_length)
    program = "a{show.name}z"
    slots.push(Slot { program: Program(program), start, end })
    lines.push("\"{program.replace("\"", "\"\"")}\",{start.moment()},{end.moment()}\n")
  }

  schedule = parse_schedule(channel, "program,start,end\n{lines.reversed().join("")}")
  expect schedule.channel == channel and schedule.slots == slots
}

// The names are few and alike, so that rows often share one, and a loose comparison shows.
table Station | id: Str {
  north       | "north"
  capital     | "North"
  spaced      | "north "
  longer      | "north 2"
}

type Column = channel | program | start | end | synopsis

// Any text can go in the name, after a letter that keeps it from being blank.
data Entry { station: Station, name: Text, synopsis: Text, gap: u8, extra_length: u8 }
type Entries = List<Entry> where it.size <= 6

// The columns are written in the order of their ranks.
data Listing { entries: Entries, ranks: [u8; 5], uses_crlf: Bool }

data Row { station: Station, slot: Slot, synopsis: Text }

// A station's slots follow one another, so they only overlap other stations'.
fn Listing.rows(self) -> List<Row> {
  var rows = List<Row>()
  for entry in @entries {
    earlier = rows.last_where(row => row.station == entry.station)
    start = Int(earlier?.slot.end else Second(0)) + entry.gap
    slot = Slot {
      program: Program("a{entry.name}"),
      start: Second(start),
      end: Second(start + 1 + entry.extra_length),
    }

    rows.push(Row { station: entry.station, slot, synopsis: entry.synopsis })
  }

  rows
}

fn Row.cell(self, column: Column) -> Text {
  match column {
    :channel => @station.id
    :program => "{@slot.program}"
    :start => "{@slot.start.moment()}"
    :end => "{@slot.end.moment()}"
    :synopsis => @synopsis
  }
}

fn quoted_if_needed(cell: Str) -> Text {
  if cell.bytes.all(byte => byte is not ('"' | ',' | '\r' | '\n')) { return cell }
  "\"{cell.replace("\"", "\"\"")}\""
}

// The header and then each row, with their line breaks.
fn Listing.lines(self, included: [Column]) -> List<Text> {
  columns = included.sorted_by(column => @ranks[Int(column)])
  line_break = if @uses_crlf { "\r\n" } else { "\n" }
  var lines: List<Text> = ["{columns.map(column => column.name).join(",")}{line_break}"]
  for row in @rows() {
    lines.push("{columns.map(column => quoted_if_needed(row.cell(column))).join(",")}{line_break}")
  }

  lines
}

// The slots that the rows give a station, or none if they should be refused.
fn expected_slots(rows: [Row], station: Station) -> List<Slot>? {
  var slots = List<Slot>()
  for row in rows {
    if row.station == station { slots.push(row.slot) }
  }

  if rows.size > 0 and slots.size == 0 { none } else { slots }
}

fn read_slots(text: Str, station: Station) -> List<Slot>? {
  schedule = parse_schedule(Channel(station.id), text) catch _ { return none }
  schedule.slots
}

test "every channel gets all the rows listed for it, and no others" (listing: Listing) {
  text = listing.lines(Column.all).join("")
  for station in Station.all {
    expect read_slots(text, station) == expected_slots(listing.rows(), station)
  }
}

// Cuts the text at every length, and reads it for north. What's left has to be refused, unless it
// stops right after one of the lines, and then it has to give just the rows up to there.
fn expect_only_whole_rows(listing: Listing, columns: [Column]) {
  var whole = ""
  for rows_kept, line in listing.lines(columns) {
    for size in 0..line.size {
      part = line.first_bytes(size)
      if not part.is_empty() { expect read_slots(whole + part, :north) is none }
    }

    whole.add(line)
    expect read_slots(whole, :north) == expected_slots(listing.rows()[..rows_kept], :north)
  }
}

test "a cut listing never gives part of a row" (listing: Listing) {
  expect_only_whole_rows(listing, Column.all)
}

test "a cut schedule with no channel column never gives part of a row" (listing: Listing) {
  entries = listing.entries.map(entry => Entry { ..entry, station: :north })
  expect_only_whole_rows(Listing { ..listing, entries }, [:program, :start, :end, :synopsis])
}

table Lead | text: Str {
  mark     | "\u{feff}"
  lf       | "\n"
  crlf     | "\r\n"
}

// The slots, or the refusal with its line number.
fn outcome(text: Str, station: Station) -> (List<Slot>, Text) {
  schedule = parse_schedule(Channel(station.id), text) catch e { return ([], "{e}") }
  (schedule.slots, "")
}

test "marks before the header change nothing, whichever name is first" (
  listing: Listing,
  leads: List<Lead>,
) {
  marked = leads.map(lead => lead.text).join("")
  unmarked = leads.filter(lead => lead != :mark).map(lead => lead.text).join("")
  text = listing.lines(Column.all).join("")
  for station in Station.all {
    expect read_slots(marked + text, station) == expected_slots(listing.rows(), station)
  }

  // The first name may be in quotes, and a refusal still names the same line.
  (first, rest) = text.cut(',')
  for other in ["\"{first}\",{rest else ""}", "{text}a row that's too short\n", "\n"] {
    expect outcome(marked + other, :north) == outcome(unmarked + other, :north)
  }
}
