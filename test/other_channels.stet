// Re-crediting a channel shouldn't cost more because of what the ledger holds for other channels,
// whatever that is. This times each kind of step for two homes, alone and in each kind of crowd.

import crediter { Channel, Edition, Home, Ledger, Sample, Schedule, Second, Span }
import ./panel { Panel, Step, days }

type Crowd = nobody | in_the_same_minutes | in_other_minutes | of_editions

fn add_crowd(edit ledger: Ledger, crowd: Crowd) {
  for number in 0..1000 {
    home = Home("other home {number}")
    channel = Channel("other channel {number % 50}")
    for n in 0..days * 240 {
      evening = n / 240 * 86_400 + 18 * 3600 + n % 240 * 60
      later = evening + (number + 1) * days * 86_400
      match crowd {
        :nobody => {}
        :in_the_same_minutes => ledger.record(Sample { home, at: Second(evening), channel })
        :in_other_minutes => ledger.record(Sample { home, at: Second(later), channel })
        :of_editions => if n % 240 == 0 {
          span = Span { start: Second(evening), end: Second(evening + 3600) }
          ledger.apply_edition(Edition(Schedule(channel, []), span, number))
        }
      }
    }
  }
}

// The steps are short, so the crowds take many turns, and the best time counts.
fn best_times() -> Map<(Crowd, Step), Duration> {
  var panels = Map.of(Crowd.all, crowd => (crowd, Panel(2, 1)))
  for crowd in Crowd.all { add_crowd(edit panels[crowd].ledger, crowd) }

  var best = Map<(Crowd, Step), Duration>()
  for _ in 0..20 {
    for crowd in Crowd.all {
      for step in Step.all {
        time = panels[crowd].time(step)
        best[(crowd, step)] = min(time, best.get((crowd, step)) else time)
      }

      panels[crowd].start_over()
    }
  }

  best
}

fn main() {
  times = best_times()
  var is_slow = false
  for (crowd, step), time in times {
    Console.print("{step.name}, {crowd.name}: {time}")

    // A larger ledger misses the cache more, which may double the time. A pass over the crowd takes
    // twenty times as long or more.
    if time > times[(:nobody, step)] * 5 { is_slow = true }
  }

  if is_slow { panic("re-crediting a channel is slowed by the others") }
}
