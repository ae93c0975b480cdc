import ./terms { Program }

fn schedule_of(channel: Str, slots: [(Str, Int, Int)]) -> Schedule {
  Schedule(
    Channel(channel),
    slots.map(((program, start, end)) => {
      Slot { program: Program(program), start: Second(start), end: Second(end) }
    }),
  )
}

fn describe(viewing: Viewing) -> Text {
  parts = viewing.credits.map((airing, seconds) => "{airing.program else "unscheduled"} {seconds}")
  "{viewing.home} {viewing.minute}: {parts.join(", ")}"
}

// For five minutes, Ann watches channel one, where the news ends at 2:30, and Bob watches channel
// two.
fn evening() -> Ledger {
  var ledger = Ledger()
  ledger.apply(schedule_of("one", [("News", 0, 150), ("Quiz", 150, 240), ("Film", 240, 300)]))
  ledger.apply(schedule_of("two", [("Sport", 0, 300)]))
  for at in 0..300 by 10 {
    ledger.record(sample("ann", at, "one"))
    ledger.record(sample("bob", at, "two"))
  }

  ledger
}

const overrun = [("News", 0, 195), ("Quiz", 195, 240), ("Film", 240, 300)]

test "an overrun corrects just the minutes between the old and the new ending" {
  var ledger = evening()
  corrections = ledger.apply(schedule_of("one", overrun))
  expect corrections.map(correction => describe(correction.before))
    == ["ann 2: News 30, Quiz 30", "ann 3: Quiz 60"]
  expect corrections.map(correction => describe(correction.after))
    == ["ann 2: News 60", "ann 3: News 15, Quiz 45"]
  expect ledger.everything().filter(viewing => not evening().everything().has(viewing))
    == corrections.map(correction => correction.after)
}

test "applying the same schedule twice changes nothing, whatever the order of its slots" {
  var ledger = evening()
  ledger.apply(schedule_of("one", overrun))
  before = ledger.everything()
  expect ledger.apply(schedule_of("one", each(copy overrun[..], overrun.reversed()))).is_empty()
  expect ledger.everything() == before
}

test "a slot that a revision leaves out becomes unscheduled" {
  var ledger = evening()
  corrections = ledger.apply(schedule_of("one", [("News", 0, 150), ("Quiz", 150, 240)]))
  expect corrections.map(correction => describe(correction.after)) == ["ann 4: unscheduled 60"]
}

test "cutting a slot in two corrects nothing, since the program is the same" {
  var ledger = evening()
  expect ledger.apply(schedule_of("two", [("Sport", 0, 95), ("Sport", 95, 300)])).is_empty()
}

test "a name that changes only in case or spaces is another program, or another channel" {
  var ledger = evening()
  expect ledger.apply(schedule_of(each("Two", "two "), [("Darts", 0, 300)])).is_empty()
  expect ledger.apply(schedule_of("two", [(each("SPORT", "Sport "), 0, 300)])).size == 5
}

test "programs that swap places within a minute keep their seconds, so nothing is corrected" {
  var ledger = evening()
  ledger.apply(schedule_of("two", [("Golf", 0, 30), ("Darts", 30, 60)]))
  expect ledger.apply(schedule_of("two", [("Darts", 0, 30), ("Golf", 30, 60)])).is_empty()
  expect describe(ledger.credits("bob", 0)) == "bob 0: Darts 30, Golf 30"
}

test "a schedule with no slots withdraws them all, and going back restores the credits" {
  var ledger = evening()
  expect ledger.apply(schedule_of("two", [])).map(correction => describe(correction.after))
    == List.filled_by(5, minute => "bob {minute}: unscheduled 60")
  expect ledger.apply(schedule_of("two", [("Sport", 0, 300)])).size == 5
  expect ledger.everything() == evening().everything()
}

test "a first schedule corrects the samples that came before it, by minute and then by home" {
  var ledger = Ledger()
  for (home, at) in [("bob", 60), ("bob", 0), ("ann", 55)] {
    ledger.record(sample(home, at, "one"))
  }

  expect ledger.apply(schedule_of("one", [("News", 0, 65)]))
      .map(correction => describe(correction.after))
    == ["ann 0: News 5", "bob 0: News 10", "ann 1: News 5", "bob 1: News 5, unscheduled 5"]
}

test "a late sample goes by the revised schedule, and changes only its own minutes" {
  var ledger = evening()
  ledger.apply(schedule_of("one", overrun))
  before = ledger.everything()
  expect ledger.record(sample("cat", 178, "one")) == [2, 3]
  expect ledger.everything().filter(viewing => viewing.home != "cat") == before
  expect ledger.everything().filter(viewing => viewing.home == "cat").map(describe)
    == ["cat 2: News 2", "cat 3: News 8"]
}

test "a slot that's thousands of years long takes no longer to apply" {
  var ledger = evening()
  expect ledger.apply(schedule_of("two", [("Test card", -62_167_219_200, 253_402_300_799)])).size
    == 5
}
