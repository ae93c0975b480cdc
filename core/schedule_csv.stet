// Reads a channel's slots from CSV, for a ScheduleSource whose host serves that.

import csv
import time { Timestamp }
import ./schedule { Slot }
import ./terms { Program, Second }

type Name = Text where not it.is_blank(), "can't be blank"

// Credits are in whole seconds, and rounding a boundary would move one between programs unnoticed.
type WholeSecond = Timestamp where it.to_parts().1 == 0, "must be a whole second"

data Row { program: Name, start: WholeSecond, end: WholeSecond }
Row is csv.Csv

pub fn parse_slots(text: Str) -> List<Slot> fails csv.ParseError | csv.RecordError {
  csv.decode<Row>(text, ',').map(row => Slot {
    program: Program(row.program),
    start: Second.of(row.start.moment()),
    end: Second.of(row.end.moment()),
  })
}
