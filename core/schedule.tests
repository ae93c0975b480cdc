fn slot(program: Str, start: Int, end: Int) -> Slot {
  Slot { program: Program(program), start: Second(start), end: Second(end) }
}

test "slots may come in any order, and may touch" {
  news = slot("News", 0, 90)
  quiz = slot("Quiz", 90, 200)
  expect Schedule("one", [quiz, news]).slots == [news, quiz]
}

test "slots that share even one second are refused" {
  news = slot("News", 0, 91)
  quiz = slot("Quiz", 90, 200)
  expect Schedule("one", [quiz, news]) fails :overlap(_, _)
  expect Schedule("one", [news, slot("Flash", 0, 10)]) fails :overlap(_, _)
  expect "{BadSchedule.overlap(news, quiz)}"
    == "News at 1970-01-01T00:00:00.000Z overlaps Quiz at 1970-01-01T00:01:30.000Z"
}

test "a slot that's given twice overlaps itself" {
  news = slot("News", 0, 90)
  expect Schedule("one", [news, slot("Quiz", 90, 200), news]) fails :overlap(news, news)
}

test "a slot has to end after it starts" {
  expect Schedule("one", [slot("News", 60, each(60, 59))]) fails :no_length(_)
}

test "a slot has its first second, and not the one that it ends at" {
  schedule = Schedule("one", [slot("News", 10, 20), slot("Quiz", 20, 30), slot("Film", 40, 50)])
  expect schedule.on_air(0, 60) == (none, 10)
  expect schedule.on_air(10, 60) == (Program("News"), 20)
  expect schedule.on_air(20, 25) == (Program("Quiz"), 25)
  expect schedule.on_air(30, 60) == (none, 40)
  expect schedule.on_air(50, 60) == (none, 60)
}
