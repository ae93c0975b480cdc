// A week of a panel's viewing, and each way to re-credit it, for the scripts that compare times.

import crediter { Channel, Edition, Home, Ledger, Program, Sample, Schedule, Second, Slot, Span }
import unix

pub const days = 7
const samples_a_day = 4 * 60 * 6
const half_hour = 1800

// Each step changes the program of every minute that was watched.
pub type Step = plain_schedule | first_edition | replacement | withdrawal | second_edition

pub type Panel { homes: Size, channels: List<Channel>, pub ledger: Ledger, turn: Int = 0 }

// Home h watches channel h mod the number of channels, from 18:00 to 22:00 each day. The samples
// come in order of time, which leaves each channel's logs scattered among the others'.
pub fn Panel.new(homes: Size, channel_count: Size) -> Panel {
  ids = List.filled_by(homes, n => Home("home {n}"))
  channels = List.filled_by(channel_count, n => Channel("channel {n}"))
  var ledger = Ledger()
  for day in 0..days {
    for n in 0..samples_a_day {
      at = Second(day * 86_400 + 18 * 3600 + n * 10)
      for number, home in ids {
        ledger.record(Sample { home, at, channel: channels[number % channel_count] })
      }
    }
  }

  Panel { homes, channels, ledger }
}

fn schedule_of(channel: Channel, program: Program, first_day: Int, day_count: Size) -> Schedule {
  slots = List.filled_by(day_count * 48, n => {
    start = first_day * 86_400 + n * half_hour
    Slot { program, start: Second(start), end: Second(start + half_hour) }
  })

  Schedule(channel, slots)
}

fn edition_of(channel: Channel, program: Program, day: Int, number: Int) -> Edition {
  span = Span { start: Second(day * 86_400), end: Second((day + 1) * 86_400) }
  Edition(schedule_of(channel, program, day, 1), span, number)
}

// Returns the number of corrections. A plain schedule is for the whole week, and comes on day 0.
fn Panel.take_step(edit self, step: Step, channel: Channel, day: Int) -> Int {
  program = Program("{step.name} {@turn}")
  match step {
    :plain_schedule if day == 0 => @ledger.apply(schedule_of(channel, program, 0, days)).size
    :plain_schedule => 0
    :first_edition => @ledger.apply_edition(edition_of(channel, program, day, 1)).size
    :replacement => @ledger.replace_edition(edition_of(channel, program, day, 1)).size
    :withdrawal => @ledger.withdraw_edition(channel, 1, Second(day * 86_400)).size
    :second_edition => @ledger.apply_edition(edition_of(channel, program, day, 2)).size
  }
}

// Withdraws what the steps left in force, so that they can all be taken again.
pub fn Panel.start_over(edit self) {
  for day in 0..days {
    for channel in @channels { @ledger.withdraw_edition(channel, 2, Second(day * 86_400)) }
  }

  @turn += 1
}

// This is CPU time, so that the scripts that run side by side count for little.
pub fn cpu_time() -> Duration { 1us * (unix.Process.read_clock(:thread) / 1000) }

// Takes the step for each day and channel, and returns how long that took.
pub fn Panel.time(edit self, step: Step) -> Duration {
  start = cpu_time()
  var corrections = 0
  for day in 0..days {
    for channel in copy @channels { corrections += @take_step(step, channel, day) }
  }

  if corrections != @homes * days * 4 * 60 { panic("the wrong number of minutes was corrected") }
  cpu_time() - start
}
