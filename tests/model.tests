// Compares the package with a plain model that looks at one second at a time. The model is written
// from the spec and NOTES.md, and calls none of the package's functions.

import crediter {
  Airing, Channel, Home, Ledger, Minute, Program, Sample, Schedule, Second, Slot, Viewing,
}

// The world is small, so that steps often meet. It starts before 1970, where division rounds the
// other way.
type Person = ann | bob
type Station = one | two
type Show = news | quiz
type Time = Int where -90 <= it <= 100
type Length = Int where 1 <= it <= 80
type Burst = Int where 1 <= it <= 8
type Interval = Int where 8 <= it <= 12

// A piece with no show is a gap in the schedule.
data Piece { show: Show?, length: Length }

type Step =
  | watch(Person, Station, Time, Burst, Interval)
  | publish(Station, Time, List<Piece>)
  | rename(Station, Time, Show)

type Model { samples: List<Sample> = [], slots: Map<Channel, List<Slot>> = Map() }

fn Model.viewing(self, home: Home, minute: Int) -> Viewing {
  own = @samples.filter(sample => sample.home == home)
  var credits = Map<Airing, Int>(), seconds_viewed = 0
  for second in minute * 60..minute * 60 + 60 {
    latest =
      own.filter(sample => Int(sample.at) <= second).max_by(sample => sample.at) else continue
    if second - Int(latest.at) >= 10 { continue }

    var program: Program? = none
    for slot in @slots_of(latest.channel) {
      if Int(slot.start) <= second < Int(slot.end) { program = slot.program }
    }

    credits.increment(Airing { channel: latest.channel, program })
    seconds_viewed += 1
  }

  Viewing { home, minute: Minute(minute), seconds_viewed, credits }
}

fn Model.slots_of(self, channel: Channel) -> List<Slot> { @slots.get(channel) else [] }

// Every home's minutes, by minute and then by home, whether or not it was viewing.
fn Model.everything(self) -> List<Viewing> {
  var all = List<Viewing>()
  for minute in -3..5 {
    for person in Person.all { all.push(@viewing(Home(person.name), minute)) }
  }

  all
}

// `==` ignores the order of a minute's credits, which are to be in the order watched.
fn expect_same(actual: Viewing, expected: Viewing) {
  expect actual == expected and actual.credits.keys() == expected.credits.keys()
}

fn record(edit ledger: Ledger, edit model: Model, sample: Sample) {
  match model.samples.find_where(other => other.home == sample.home and other.at == sample.at) {
    none => {
      minutes = ledger.record(sample).map(minute => Int(minute))
      expect minutes.first() == Int(sample.at).floor_div(60)
      expect minutes.last() == (Int(sample.at) + 9).floor_div(60)
      model.samples.push(sample)
    }
    some(at) => if model.samples[at] == sample {
      expect ledger.record(sample).is_empty()
    } else {
      expect ledger.record(sample) fails crediter.Conflict { .. }
    }
  }
}

fn apply(edit ledger: Ledger, edit model: Model, channel: Channel, slots: [Slot]) {
  old_slots = model.slots_of(channel)
  changed =
    old_slots.filter(slot => not slots.has(slot)) + slots.filter(slot => not old_slots.has(slot))
  earlier = model.everything()
  model.slots[channel] = slots

  var expected = List<crediter.Correction>()
  for at, after in model.everything() {
    if after != earlier[at] {
      expected.push(crediter.Correction { before: earlier[at], after })
    }
  }

  corrections = ledger.apply(Schedule(channel, slots.reversed()))
  expect corrections == expected
  for at, correction in corrections {
    expect_same(correction.before, expected[at].before)
    expect_same(correction.after, expected[at].after)
    start = Int(correction.after.minute) * 60
    expect changed.any(slot => Int(slot.start) < start + 60 and start < Int(slot.end))
  }

  expect ledger.apply(Schedule(channel, slots)).is_empty()
}

fn lay_out(first: Time, pieces: [Piece]) -> List<Slot> {
  var slots = List<Slot>(), start = Second(first)
  for piece in pieces {
    end = start + Second(piece.length)
    if piece.show is some(show) { slots.push(Slot { program: Program(show.name), start, end }) }
    start = end
  }

  slots
}

test "any run of samples and revisions is credited as the model says" (steps: List<Step>) {
  var ledger = Ledger(), model = Model {}
  for step in steps {
    match step {
      :watch(person, station, first, count, interval) => for n in 0..count {
        at = Second(first + n * interval)
        record(edit ledger, edit model, Sample {
          home: Home(person.name),
          at,
          channel: Channel(station.name),
        })
      }
      :publish(station, first, pieces) => {
        apply(edit ledger, edit model, Channel(station.name), lay_out(first, pieces))
      }
      :rename(station, second, show) => {
        var slots = model.slots_of(Channel(station.name))
        for edit slot in slots {
          if slot.start <= Second(second) < slot.end { slot.program = Program(show.name) }
        }

        apply(edit ledger, edit model, Channel(station.name), slots)
      }
    }
  }

  expected = model.everything()
  for viewing in expected {
    expect_same(ledger.credits(viewing.home, viewing.minute), viewing)
  }

  reported = ledger.minutes().flat_map(minute => ledger.report(minute))
  expect reported == expected.filter(viewing => viewing.seconds_viewed > 0)
  expect reported.all(viewing => viewing.adds_up())
  expect ledger.minutes().all(minute => not ledger.report(minute).is_empty())
}
