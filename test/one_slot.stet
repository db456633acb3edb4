// Four real threads pass 100,000 numbers through a one-slot buffer, which is of the class that all
// their private objects are in.

import biaslock { Locks, Object, Thread }
import cores

const count = 50_000
const empty = 0

fn put(edit thread: Thread<Int>, slot: Object, number: Int) {
  thread.enter(slot)
  while thread.value(slot) != empty { _ = thread.wait(slot) }
  thread.value(slot) = number
  _ = thread.notify_all(slot)
  thread.leave(slot)
}

fn get(edit thread: Thread<Int>, slot: Object) -> Int {
  thread.enter(slot)
  while thread.value(slot) == empty { _ = thread.wait(slot) }
  number = replace(edit thread.value(slot), empty)
  _ = thread.notify_all(slot)
  thread.leave(slot)
  number
}

fn main() {
  with Locks = biaslock.new<Int>() {
    class = biaslock.define_class("Cell")
    (slot, total) = Thread<Int>.attach(
      (edit thread) => (
        thread.create(class, empty),
        thread.create(biaslock.define_class("Total"), 0),
      )
    )

    start = Clock.monotonic()
    cores.each(4, id => Thread<Int>.attach((edit thread) => {
      own = List.filled_by(1000, _ => thread.create(class, 0))
      for object in own {
        thread.visit(object, (edit _) => {})
      }

      var sum = 0
      for number in 1..=count {
        if id < 2 { put(edit thread, slot, number) } else { sum += get(edit thread, slot) }
      }

      thread.visit(total, (edit value) => { value += sum })
      if not own.all(object => thread.has_bias(object)) { panic("waiting cost a thread a bias") }
    }))

    report = biaslock.report()
    Console.print(
      "{report}\nEach number took {((Clock.monotonic() - start) / (2 * count)).micros()} us."
    )
    if Thread<Int>.attach((edit thread) => thread.visit(total, (edit sum) => sum))
        != 2_500_050_000 {
      panic("a number was lost, or taken twice")
    }

    if report.classes[0].policy != :biased or report.classes[0].revocations > 2 {
      panic("waiting counted against the class")
    }
  }
}
