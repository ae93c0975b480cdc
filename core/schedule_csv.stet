// Reads a channel's slots from CSV, for a ScheduleSource whose host serves that.

import csv
import format { Flat }
import time { Timestamp }
import ./schedule { Slot }
import ./terms { Channel, Program, Second }

type Name = Text where not it.is_blank(), "can't be blank"

// Credits are in whole seconds, and rounding a boundary would move one between programs unnoticed.
type WholeSecond = Timestamp where it.to_parts().1 == 0, "must be a whole second"

data Row { program: Name, start: WholeSecond, end: WholeSecond }
Row is csv.Csv

// A row of a listing that has a `channel` column.
data ListedRow { channel: Name, row: Flat<Row> }
ListedRow is csv.Csv

// Why CSV whose rows may all be readable was refused.
pub type BadListing = no_last_line_break | channel_not_listed(Channel)

BadListing is Shown {
  fn text(self) -> Text {
    match self {
      :no_last_line_break => "the text doesn't end in a line break, so it may have been cut off"
      :channel_not_listed(channel) => "none of the rows is for the channel \"{channel}\""
    }
  }
}

pub fn parse_slots(channel: Channel, text: Str) -> List<Slot>
    fails csv.ParseError | csv.RecordError | BadListing {
  spec has_last_line_break = text.bytes.last() == '\n'
  claim (fails BadListing.no_last_line_break) == not has_last_line_break

  // A channel gets every row that's listed for it, and none that's only listed for another.
  claim if has_last_line_break
      and without_leading_marks(text) returns unmarked
      and has_channel_column(unmarked) returns true {
    if csv.decode<ListedRow>(unmarked, ',') returns all {
      succeeds == (all.is_empty() or any listed in all { Channel(listed.channel) == channel })
        and if succeeds {
          every slot: Slot {
            result.has(slot) == any listed in all {
              Channel(listed.channel) == channel and listed.row.value.slot() == slot
            }
          }
        }
    } else {
      fails
    }
  }

  // A last cell that was cut off may still be readable, as +05 is. The reader itself refuses a cut
  // after a line break that's inside quotes.
  if not text.ends_with("\n") { fail BadListing.no_last_line_break }

  listing = without_leading_marks(text)
  if not has_channel_column(listing) { return csv.decode<Row>(listing, ',').map(row => row.slot()) }

  // Other channels' rows are read too, since damage to one of them casts doubt on the whole text.
  rows = csv.decode<ListedRow>(listing, ',')
  own = rows.filter(listed => Channel(listed.channel) == channel)

  // Otherwise a misspelled name would withdraw every slot.
  if own.is_empty() and not rows.is_empty() { fail BadListing.channel_not_listed(channel) }
  own.map(listed => listed.row.value.slot())
}

// Drops the byte order marks before the header, since the reader only skips one at the very start.
// Empty lines among them stay, so that a refusal names the right line.
fn without_leading_marks(text: Str) -> Text {
  var empty_lines = "", rest = text
  loop {
    decreases rest.size

    if rest.strip_prefix("\u{feff}") is some(after) {
      rest = after
    } else if (rest.strip_prefix("\n") else rest.strip_prefix("\r\n")) is some(after) {
      empty_lines.push('\n')
      rest = after
    } else {
      return empty_lines + rest
    }
  }
}

fn has_channel_column(text: Str) -> Bool { csv.named_reader(text, ',').names.has("channel") }

fn Row.slot(self) -> Slot {
  Slot {
    program: Program(@program),
    start: Second.of(@start.moment()),
    end: Second.of(@end.moment()),
  }
}
