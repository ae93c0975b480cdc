// A week of a panel's viewing, and each way to re-credit it, for the scripts that compare times.

import crediter { Channel, Ledger, Program, Sample }
import ./timing { cpu_time }
import ./world {
  channel_of, days_in_week, edition_of, evening, home_of, minutes_an_evening, samples_an_evening,
  schedule_of, whole_days,
}

// Each step changes the program of every minute that was watched.
pub type Step = plain_schedule | first_edition | replacement | withdrawal | second_edition

pub type Panel { homes: Size, channels: List<Channel>, pub ledger: Ledger, turn: Int = 0 }

// Home h watches channel h mod the number of channels, from 18:00 to 22:00 each day. The samples
// come in order of time, which leaves each channel's logs scattered among the others'.
pub fn Panel.new(homes: Size, channel_count: Size) -> Panel {
  ids = List.filled_by(homes, home_of)
  channels = List.filled_by(channel_count, channel_of)
  var ledger = Ledger()
  for day in 0..days_in_week {
    for n in 0..samples_an_evening {
      at = evening(day, n * 10)
      for number, home in ids {
        ledger.record(Sample { home, at, channel: channels[number % channel_count] })
      }
    }
  }

  Panel { homes, channels, ledger }
}

// Returns the number of corrections. A plain schedule is for the whole week, and comes on day 0.
fn Panel.take_step(edit self, step: Step, channel: Channel, day: Int) -> Int {
  program = Program("{step.name} {@turn}")
  span = whole_days(day)
  match step {
    :plain_schedule if day == 0 =>
      @ledger.apply(schedule_of(channel, program, whole_days(0, days_in_week))).size
    :plain_schedule => 0
    :first_edition => @ledger.apply_edition(edition_of(channel, program, span, 1)).size
    :replacement => @ledger.replace_edition(edition_of(channel, program, span, 1)).size
    :withdrawal => @ledger.withdraw_edition(channel, 1, span.start).size
    :second_edition => @ledger.apply_edition(edition_of(channel, program, span, 2)).size
  }
}

// Withdraws what the steps left in force, so that they can all be taken again.
pub fn Panel.start_over(edit self) {
  for day in 0..days_in_week {
    for channel in @channels { @ledger.withdraw_edition(channel, 2, whole_days(day).start) }
  }

  @turn += 1
}

// Takes the step for each day and channel, and returns how long that took.
pub fn Panel.time(edit self, step: Step) -> Duration {
  start = cpu_time()
  var corrections = 0
  for day in 0..days_in_week {
    for channel in copy @channels { corrections += @take_step(step, channel, day) }
  }

  if corrections != @homes * days_in_week * minutes_an_evening {
    panic("the wrong number of minutes was corrected")
  }

  cpu_time() - start
}
