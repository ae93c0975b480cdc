import ./terms { Program }

fn span(start: Int, end: Int) -> Span { Span { start: Second(start), end: Second(end) } }

fn showing(program: Str, start: Int, end: Int) -> Schedule {
  Schedule("one", [Slot { program: Program(program), start: Second(start), end: Second(end) }])
}

test "spans overlap just when they have a second in common" {
  a = span(each(0..4), each(0..4))
  b = span(each(0..4), each(0..4))
  expect a.overlaps(b) == [0, 1, 2, 3].any(second => a.covers(second) and b.covers(second))
}

test "an edition's span has to end after it starts" {
  expect Edition(Schedule("one", []), span(60, each(60, 59)), 1) fails :empty_span(_)
  expect "{BadEdition.empty_span(span(60, 60))}"
    == "the edition's span from 1970-01-01T00:01:00.000Z doesn't end after it starts"
}

test "an edition may have no slots, and any number" {
  number = each(Int.min_value(), -1, 0, Int.max_value())
  expect Edition(Schedule("one", []), span(60, 61), number).number == number
}

test "a slot may cross either edge of the span, and is kept whole" {
  (start, end) = each((0, 61), (119, 180), (0, 180))
  schedule = showing("News", start, end)
  expect Edition(schedule, span(60, 120), 1).schedule == schedule
}

test "a slot that only touches the span is refused, and named" {
  (start, end) = each((0, 60), (120, 180))
  stray = showing("Dawn", start, end).slots[0]
  schedule = Schedule("one", [stray, Slot { program: "News", start: 60, end: 120 }])
  expect Edition(schedule, span(60, 120), 1) fails :outside_span(stray)
  expect "{BadEdition.outside_span(stray)}"
    == "Dawn at {stray.start.moment()} is outside the edition's span"
}

test "editions clash if they differ, but share a channel, a number and a second" {
  news = showing("News", 60, 120)
  first = Edition(news, span(60, 120), 1)
  expect first.clashes_with(Edition(showing("Quiz", 60, 120), span(60, 120), 1))
  expect first.clashes_with(Edition(news, span(119, 180), 1))

  // The slots differ only outside the span.
  expect first.clashes_with(Edition(showing("News", 60, 121), span(60, 120), 1))

  expect not first.clashes_with(first)
  expect not first.clashes_with(Edition(news, span(60, 120), 2))
  expect not first.clashes_with(Edition(Schedule("one", []), span(120, 180), 1))
  expect not first.clashes_with(Edition(Schedule("two", []), span(60, 120), 1))
}
