// Re-crediting a channel shouldn't cost more because of what the ledger holds for other channels,
// whatever that is. This times each kind of step for two homes, alone and in each kind of crowd.

import crediter { Channel, Edition, Home, Ledger, Sample, Schedule }
import ./panel { Panel, Step }
import ./world { days_in_week, evening, hours, minutes_an_evening }

type Crowd = nobody | in_the_same_minutes | in_other_minutes | of_editions

fn add_crowd(edit ledger: Ledger, crowd: Crowd) {
  for number in 0..1000 {
    home = Home("other home {number}")
    channel = Channel("other channel {number % 50}")
    for day in 0..days_in_week {
      later_day = day + (number + 1) * days_in_week
      match crowd {
        :nobody => {}
        :in_the_same_minutes => record_each_minute(edit ledger, home, channel, day)
        :in_other_minutes => record_each_minute(edit ledger, home, channel, later_day)
        :of_editions =>
          ledger.apply_edition(Edition(Schedule(channel, []), hours(day, 18, 19), number))
      }
    }
  }
}

fn record_each_minute(edit ledger: Ledger, home: Home, channel: Channel, day: Int) {
  for n in 0..minutes_an_evening {
    ledger.record(Sample { home, at: evening(day, n * 60), channel })
  }
}

// The steps are short, so the crowds take many turns, and the best time counts.
fn best_times() -> Map<(Crowd, Step), Duration> {
  var panels = Map.of(Crowd.all, crowd => (crowd, Panel(2, 1)))
  for crowd in Crowd.all { add_crowd(edit panels[crowd].ledger, crowd) }

  var best = Map<(Crowd, Step), Duration>()
  for _ in 0..20 {
    for crowd in Crowd.all {
      for step in Step.all {
        time = panels[crowd].time(step)
        best[(crowd, step)] = min(time, best.get((crowd, step)) else time)
      }

      panels[crowd].start_over()
    }
  }

  best
}

fn main() {
  times = best_times()
  var is_slow = false
  for (crowd, step), time in times {
    Console.print("{step.name}, {crowd.name}: {time}")

    // A larger ledger misses the cache more, which may double the time. A pass over the crowd takes
    // twenty times as long or more.
    if time > times[(:nobody, step)] * 5 { is_slow = true }
  }

  if is_slow { panic("re-crediting a channel is slowed by the others") }
}
