import ./edition { Span }
import ./schedule { Slot }

fn span(start: Int, end: Int) -> Span { Span { start: Second(start), end: Second(end) } }

// The program's slot runs past both ends of any span in these tests.
fn showing(program: Str) -> Schedule {
  Schedule("one", [Slot { program: Program(program), start: -100, end: 100 }])
}

fn timeline_of(editions: [Edition]) -> Timeline {
  var timeline = Timeline("one")
  for edition in editions { timeline.add(edition) }
  timeline
}

// Has a letter for the program of each second from 0 to 9, or a dot if there's none.
fn Timeline.picture(self) -> Text {
  var picture = "", second = 0
  while second < 10 {
    (program, until) = @on_air(second, 10)
    picture.add("{program else "."}".repeat(until - second))
    second = until
  }

  picture
}

test "a slot counts only inside its edition's span" {
  expect timeline_of([Edition(showing("a"), span(2, 5), 1)]).picture() == "..aaa....."
}

test "the higher edition decides, whichever came first" {
  lower = Edition(showing("a"), span(1, 9), each(Int.min_value(), 1))
  (higher, picture) = each(
    (span(3, 5), ".aabbaaaa."),
    (span(0, 2), "bbaaaaaaa."),
    (span(1, 9), ".bbbbbbbb."),
    (span(9, 10), ".aaaaaaaab"),
    (span(0, 10), "bbbbbbbbbb"),
  )

  editions = [lower, Edition(showing("b"), higher, each(2, Int.max_value()))]
  expect timeline_of(editions).picture() == picture
  expect timeline_of(editions.reversed()).picture() == picture
}

test "a gap in the deciding edition has no program, whatever lies under it" {
  var timeline =
    timeline_of([Edition(showing("a"), span(2, 8), 1), Edition(Schedule("one", []), span(6, 9), 2)])

  timeline.replace_plain(showing("p"))
  expect timeline.picture() == "ppaaaa...p"
}

test "a plain schedule lies under even a negative number, and replaces only the last plain one" {
  var timeline = timeline_of([Edition(showing("a"), span(2, 5), -1)])
  timeline.replace_plain(showing("p"))
  expect timeline.picture() == "ppaaappppp"

  timeline.replace_plain(Schedule("one", []))
  expect timeline.picture() == "..aaa....."
}

test "each second of a withdrawn edition goes to the highest that remains, or the plain schedule" {
  wrong = Edition(showing("x"), span(1, 9), 3)
  var editions: List<Edition> = [
    Edition(showing("a"), span(2, 6), Int.min_value()),
    Edition(showing("b"), span(4, 7), 2),
    Edition(showing("c"), span(8, 10), 4),
  ]

  if each(false, true) { editions.reverse() }
  editions.insert(each(0..4), wrong)

  var timeline = timeline_of(editions)
  timeline.replace_plain(showing("p"))
  expect timeline.picture() == "pxxxxxxxcc"

  timeline.withdraw(wrong)
  expect timeline.picture() == "ppaabbbpcc"
}

test "a hidden edition that's withdrawn doesn't show when the one over it goes too" {
  lower = Edition(showing("a"), span(2, 5), 1)
  higher = Edition(showing("b"), span(2, 8), 2)
  var timeline = timeline_of([lower, higher])
  timeline.withdraw(lower)
  expect timeline.picture() == "..bbbbbb.."

  timeline.withdraw(higher)
  expect timeline.picture() == ".........."

  timeline.add(Edition(showing("c"), span(4, 9), 1))
  expect timeline.picture() == "....ccccc."
}
