// Credits two homes' viewing around half past eight, and then hears that the news overran.

import crediter { Channel, Home, Ledger, Sample, ScheduleSource, Second, Viewing }
import net { Host }
import time

const host: Host = "schedules.example"

// The empty last line ends each text in a line break, which parse_schedule requires.
const as_planned = """
  program,start,end
  Evening News,2027-01-07T20:00:00Z,2027-01-07T20:30:25Z
  Quiz Night,2027-01-07T20:30:25Z,2027-01-07T21:00:00Z

  """

const as_aired = """
  program,start,end
  Evening News,2027-01-07T20:00:00Z,2027-01-07T20:31:15Z
  Quiz Night,2027-01-07T20:31:15Z,2027-01-07T21:00:00Z

  """

// A real source would fetch the text from the host.
type CannedSource { listing: Text }

CannedSource is ScheduleSource {
  fn read(self, _host: Host, channel: Channel) -> ScheduleSource.read {
    if channel != "north" { return :unknown_channel }
    :found(crediter.parse_schedule(channel, @listing) catch e { return :failed("{e}") })
  }
}

fn watch(edit ledger: Ledger, home: Home, channel: Channel, from: Str, samples: Int) {
  start = time.parse("2027-01-07T{from}Z") else panic("the demo's times are valid")
  for n in 0..samples {
    ledger.record(Sample { home, at: Second.of(start + 10s * n), channel })
  }
}

fn describe(viewing: Viewing) -> Text {
  parts = viewing.credits.map((airing, seconds) => {
    "{airing.program else "unscheduled"} on {airing.channel} {seconds}s"
  })

  "{time.time_of_day(viewing.minute.moment())} {viewing.home}: {parts.join(", ")}"
}

fn main() {
  var ledger = Ledger()
  with ScheduleSource = CannedSource { listing: as_planned } {
    crediter.refresh(edit ledger, ScheduleSource.read(host, "north"))
  }

  watch(edit ledger, "ames", "north", "20:29:00", 24)
  watch(edit ledger, "boyd", "north", "20:30:33", 2)
  watch(edit ledger, "boyd", "south", "20:30:53", 4)

  Console.print("As planned")
  for minute in ledger.minutes() {
    for viewing in ledger.report(minute) { Console.print("  {describe(viewing)}") }
  }

  corrections = with ScheduleSource = CannedSource { listing: as_aired } {
    crediter.refresh(edit ledger, ScheduleSource.read(host, "north"))
  }

  Console.print("Re-credited after the news overran")
  for correction in corrections { Console.print("  {describe(correction.after)}") }
}
