// Re-credits the same week of viewing on one channel and spread over 100, which may take twice as
// long at most. 1,000 homes each watch from 18:00 to 22:00, which is ten million samples.

import ./panel { Panel, Step }

// A busy machine can spoil one timing, so a step has three turns to come within the bound.
fn main() {
  var one = Panel(1000, 1), many = Panel(1000, 100), slow = Set.of(Step.all)
  for _ in 0..3 {
    for step in Step.all {
      (on_one, on_many) = (one.time(step), many.time(step))
      Console.print("{step.name}: {on_one} on one channel, and {on_many} on 100")
      if on_many <= on_one * 2 { slow.swap_remove(step) }
      if slow.is_empty() { return }
    }

    one.start_over()
    many.start_over()
  }

  panic("re-crediting slows down with the number of channels")
}
