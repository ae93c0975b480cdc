// Compares the package with a plain model that looks at one second at a time. The model is written
// from the spec and NOTES.md, and calls none of the package's functions.

import crediter {
  Airing, Channel, Correction, Edition, Home, Ledger, Minute, Program, Sample, Schedule, Second,
  Slot, Span, Stretch, Viewing,
}

// The world is small, so that steps often meet. It starts before 1970, where division rounds the
// other way.
type Person = ann | bob
type Station = one | two
type Show = news | quiz
type Time = Int where -90 <= it <= 100
type Length = Int where 1 <= it <= 80
type Burst = Int where 1 <= it <= 8
type Interval = Int where 8 <= it <= 12
type Number = Int where -2 <= it <= 3
type Choice = Int where 0 <= it <= 7

// A piece with no show is a gap in the schedule.
data Piece { show: Show?, length: Length }

// An edition, whose pieces are laid out from `first`. Those that miss its span are left out.
data Draft {
  station: Station,
  number: Number,
  start: Time,
  length: Length,
  first: Time,
  pieces: List<Piece>,
}

type Step =
  | watch(Person, Station, Time, Burst, Interval)
  | publish(Station, Time, List<Piece>)
  | rename(Station, Time, Show)
  | issue(Draft)
  | answer(List<Draft>)
  | resend(Station, Draft?)
  | withdraw(Station, Number, Time)
  | withdraw_one(Choice, Length)
  | replace(Draft)
  | replace_one(Choice, Draft)
  | replace_with_sent(Choice)

data Issue { channel: Channel, number: Int, start: Int, end: Int, slots: List<Slot> }

type Model {
  samples: List<Sample> = [],
  slots: Map<Channel, List<Slot>> = Map(),
  issues: List<Issue> = [],
  withdrawn: List<Issue> = [],
}

fn Model.decider(self, channel: Channel, second: Int) -> Issue? {
  @issues
    .filter(issue => issue.channel == channel and issue.start <= second < issue.end)
    .max_by(issue => issue.number)
}

fn Model.viewing(self, home: Home, minute: Int) -> Viewing {
  own = @samples.filter(sample => sample.home == home)
  var credits = Map<Airing, Int>(), seconds_viewed = 0
  for second in minute * 60..minute * 60 + 60 {
    latest =
      own.filter(sample => Int(sample.at) <= second).max_by(sample => sample.at) else continue
    if second - Int(latest.at) >= 10 { continue }

    var program: Program? = none
    for slot in @decider(latest.channel, second)?.slots else @slots_of(latest.channel) {
      if Int(slot.start) <= second < Int(slot.end) { program = slot.program }
    }

    credits.increment(Airing { channel: latest.channel, program })
    seconds_viewed += 1
  }

  Viewing { home, minute: Minute(minute), seconds_viewed, credits }
}

fn Model.slots_of(self, channel: Channel) -> List<Slot> { @slots.get(channel) else [] }

// Every home's minutes, by minute and then by home, whether or not it was viewing.
fn Model.everything(self) -> List<Viewing> {
  var all = List<Viewing>()
  for minute in -3..5 {
    for person in Person.all { all.push(@viewing(Home(person.name), minute)) }
  }

  all
}

// `==` ignores the order of a minute's credits, which are to be in the order watched.
fn expect_same(actual: Viewing, expected: Viewing) {
  expect actual == expected and actual.credits.keys() == expected.credits.keys()
}

fn record(edit ledger: Ledger, edit model: Model, sample: Sample) {
  match model.samples.find_where(other => other.home == sample.home and other.at == sample.at) {
    none => {
      minutes = ledger.record(sample).map(minute => Int(minute))
      expect minutes.first() == Int(sample.at).floor_div(60)
      expect minutes.last() == (Int(sample.at) + 9).floor_div(60)
      model.samples.push(sample)
    }
    some(position) => if model.samples[position] == sample {
      expect ledger.record(sample).is_empty()
    } else {
      expect ledger.record(sample) fails crediter.Conflict { .. }
    }
  }
}

fn expect_corrections(corrections: [Correction], earlier: [Viewing], model: Model) {
  var expected = List<Correction>()
  for position, after in model.everything() {
    if after != earlier[position] {
      expected.push(Correction { before: earlier[position], after })
    }
  }

  expect corrections == expected
  for position, correction in corrections {
    expect_same(correction.before, expected[position].before)
    expect_same(correction.after, expected[position].after)
  }
}

fn apply(edit ledger: Ledger, edit model: Model, channel: Channel, slots: [Slot]) {
  old_slots = model.slots_of(channel)
  changed =
    old_slots.filter(slot => not slots.has(slot)) + slots.filter(slot => not old_slots.has(slot))
  earlier = model.everything()
  model.slots[channel] = slots

  corrections = ledger.apply(Schedule(channel, slots.reversed()))
  expect_corrections(corrections, earlier, model)
  for correction in corrections {
    start = Int(correction.after.minute) * 60
    expect changed.any(slot => Int(slot.start) < start + 60 and start < Int(slot.end))
  }

  expect ledger.apply(Schedule(channel, slots)).is_empty()
}

fn lay_out(first: Time, pieces: [Piece]) -> List<Slot> {
  var slots = List<Slot>(), start = Second(first)
  for piece in pieces {
    end = start + Second(piece.length)
    if piece.show is some(show) { slots.push(Slot { program: Program(show.name), start, end }) }
    start = end
  }

  slots
}

fn Draft.issue(self) -> Issue {
  (start, end) = (Int(@start), @start + @length)
  slots = lay_out(@first, @pieces).filter(slot => Int(slot.start) < end and start < Int(slot.end))
  Issue { channel: Channel(@station.name), number: @number, start, end, slots }
}

fn Issue.edition(self) -> Edition {
  Edition(
    Schedule(@channel, @slots.reversed()),
    Span { start: Second(@start), end: Second(@end) },
    @number,
  )
}

fn clash(a: Issue, b: Issue) -> Bool {
  a != b and a.channel == b.channel and a.number == b.number and a.start < b.end and b.start < a.end
}

fn apply_issues(edit ledger: Ledger, edit model: Model, issues: [Issue]) {
  editions = issues.map(issue => issue.edition())
  standing = issues.filter(issue => not model.withdrawn.has(issue))
  all = model.issues + standing
  if standing.first_where(issue => all.any(other => clash(issue, other))) is some(refused) {
    expect ledger.apply_editions(editions) fails crediter.Clash {
      channel: refused.channel,
      number: refused.number,
    }

    return
  }

  earlier = model.everything()
  for issue in standing { model.issues.push_unique(issue) }
  expect_corrections(ledger.apply_editions(editions), earlier, model)
}

fn withdraw(edit ledger: Ledger, edit model: Model, channel: Channel, number: Int, second: Int) {
  at = Second(second)
  position = model.issues.find_where(issue => {
    issue.channel == channel and issue.number == number and issue.start <= second < issue.end
  }) else {
    expect ledger.withdraw_edition(channel, number, at) fails crediter.NoSuchEdition {
      channel,
      number,
      at,
    }

    return
  }

  earlier = model.everything()
  model.withdrawn.push(model.issues.remove(position))
  expect_corrections(ledger.withdraw_edition(channel, number, at), earlier, model)
}

// The corrected issue ends up in force, and only those that it clashes with go. Then it's done
// again, as a retry would.
fn replace_issue(edit ledger: Ledger, edit model: Model, corrected: Issue) {
  earlier = model.everything()
  model.withdrawn += model.issues.filter(issue => clash(corrected, issue))
  model.withdrawn.retain(issue => issue != corrected)
  model.issues.retain(issue => not clash(corrected, issue))
  model.issues.push_unique(corrected)

  expect_corrections(ledger.replace_edition(corrected.edition()), earlier, model)
  expect ledger.replace_edition(corrected.edition()).is_empty()
}

fn Model.stretches(self, channel: Channel, start: Int, end: Int) -> List<Stretch> {
  var stretches = List<Stretch>()
  for second in start..end {
    number = @decider(channel, second)?.number
    from = if stretches.last() is some(last) and last.number == number {
      stretches.remove(stretches.size - 1).start
    } else {
      Second(second)
    }

    stretches.push(Stretch { start: from, end: Second(second + 1), number })
  }

  stretches
}

test "any run of samples, revisions, editions, withdrawals and replacements matches the model" (
  steps: List<Step>,
  from: Time,
  to: Time,
) {
  var ledger = Ledger(), model = Model {}
  for step in steps {
    match step {
      :watch(person, station, first, count, interval) => for n in 0..count {
        at = Second(first + n * interval)
        record(edit ledger, edit model, Sample {
          home: Home(person.name),
          at,
          channel: Channel(station.name),
        })
      }
      :publish(station, first, pieces) => {
        apply(edit ledger, edit model, Channel(station.name), lay_out(first, pieces))
      }
      :rename(station, second, show) => {
        var slots = model.slots_of(Channel(station.name))
        for edit slot in slots {
          if slot.start <= Second(second) < slot.end { slot.program = Program(show.name) }
        }

        apply(edit ledger, edit model, Channel(station.name), slots)
      }
      :issue(draft) => apply_issues(edit ledger, edit model, [draft.issue()])
      :answer(drafts) => apply_issues(edit ledger, edit model, drafts.map(draft => draft.issue()))
      :resend(station, added) => {
        sent = model.issues + model.withdrawn
        var issues = sent.filter(issue => issue.channel == Channel(station.name)).reversed()
        if added is some(draft) { issues += [draft.issue(), draft.issue()] }
        apply_issues(edit ledger, edit model, issues)
      }
      :withdraw(station, number, second) => {
        withdraw(edit ledger, edit model, Channel(station.name), number, second)
      }
      // A withdrawal that's drawn freely seldom fits, so this one is aimed at an edition.
      :withdraw_one(choice, offset) => if not model.issues.is_empty() {
        issue = model.issues[choice % model.issues.size]
        second = issue.start + offset % (issue.end - issue.start)
        withdraw(edit ledger, edit model, issue.channel, issue.number, second)
      }
      :replace(draft) => replace_issue(edit ledger, edit model, draft.issue())
      // This one takes an edition's channel and number, so it often clashes.
      :replace_one(choice, draft) => if not model.issues.is_empty() {
        wrong = model.issues[choice % model.issues.size]
        corrected = Issue { ..draft.issue(), channel: wrong.channel, number: wrong.number }
        replace_issue(edit ledger, edit model, corrected)
      }
      :replace_with_sent(choice) => {
        sent = model.withdrawn + model.issues
        if not sent.is_empty() {
          replace_issue(edit ledger, edit model, sent[choice % sent.size])
        }
      }
    }
  }

  for station in Station.all {
    channel = Channel(station.name)
    for (start, end) in [(-100, 200), (Int(from), Int(to))] {
      expect ledger.stretches(channel, Span { start: Second(start), end: Second(end) })
        == model.stretches(channel, start, end)
    }
  }

  expected = model.everything()
  for viewing in expected {
    expect_same(ledger.credits(viewing.home, viewing.minute), viewing)
  }

  reported = ledger.minutes().flat_map(minute => ledger.report(minute))
  expect reported == expected.filter(viewing => viewing.seconds_viewed > 0)
  expect reported.all(viewing => viewing.adds_up())
  expect ledger.minutes().all(minute => not ledger.report(minute).is_empty())
}
