// Re-credits the same week of viewing on one channel and spread over 100, which may take twice as
// long at most. 1,000 homes each watch from 18:00 to 22:00, which is ten million samples.

import crediter { Channel, Edition, Home, Ledger, Program, Sample, Schedule, Second, Slot, Span }
import unix

const homes = 1000
const days = 7
const samples_a_day = 4 * 60 * 6
const half_hour = 1800

// Each step changes the program of every minute that was watched.
type Step = plain_schedule | first_edition | replacement | withdrawal | second_edition

type Panel { channels: List<Channel>, ledger: Ledger }

// Home h always watches channel h mod the number of channels.
fn Panel.new(channel_count: Size) -> Panel {
  channels = List.filled_by(channel_count, n => Channel("channel {n}"))
  var ledger = Ledger()
  for number in 0..homes {
    home = Home("home {number}")
    channel = channels[number % channel_count]
    for day in 0..days {
      for n in 0..samples_a_day {
        ledger.record(Sample { home, at: Second(day * 86_400 + 18 * 3600 + n * 10), channel })
      }
    }
  }

  Panel { channels, ledger }
}

fn schedule_of(channel: Channel, program: Program, first_day: Int, day_count: Size) -> Schedule {
  slots = List.filled_by(day_count * 48, n => {
    start = first_day * 86_400 + n * half_hour
    Slot { program, start: Second(start), end: Second(start + half_hour) }
  })

  Schedule(channel, slots)
}

fn edition_of(channel: Channel, program: Program, day: Int, number: Int) -> Edition {
  span = Span { start: Second(day * 86_400), end: Second((day + 1) * 86_400) }
  Edition(schedule_of(channel, program, day, 1), span, number)
}

// Returns the number of corrections. A plain schedule is for the whole week, and comes on day 0.
fn take_step(edit ledger: Ledger, step: Step, channel: Channel, day: Int) -> Int {
  match step {
    :plain_schedule if day == 0 => ledger.apply(schedule_of(channel, "Listing", 0, days)).size
    :plain_schedule => 0
    :first_edition => ledger.apply_edition(edition_of(channel, "Plan", day, 1)).size
    :replacement => ledger.replace_edition(edition_of(channel, "Log", day, 1)).size
    :withdrawal => ledger.withdraw_edition(channel, 1, Second(day * 86_400)).size
    :second_edition => ledger.apply_edition(edition_of(channel, "Log", day, 2)).size
  }
}

// This is CPU time, so that the scripts that run beside this one count for little.
fn cpu_ms() -> Int { unix.Process.read_clock(:thread) / 1_000_000 }

// Takes the step for each day and channel, and returns how many milliseconds that took.
fn Panel.time(edit self, step: Step) -> Int {
  start = cpu_ms()
  var corrections = 0
  for day in 0..days {
    for channel in @channels { corrections += take_step(edit @ledger, step, channel, day) }
  }

  if corrections != 1_680_000 { panic("the wrong number of minutes was corrected") }
  cpu_ms() - start
}

fn main() {
  var one = Panel(1), many = Panel(100), is_slow = false
  for step in Step.all {
    (on_one, on_many) = (one.time(step), many.time(step))
    Console.print("{step.name}: {on_one} ms on one channel, and {on_many} ms on 100")
    if on_many > 2 * on_one { is_slow = true }
  }

  if is_slow { panic("re-crediting slows down with the number of channels") }
}
