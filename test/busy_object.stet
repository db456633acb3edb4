// Four real threads share one object of the class that all their private objects are in.

import biaslock { Locks, Thread }
import cores

fn main() {
  with Locks = biaslock.new<Int>() {
    class = biaslock.define_class("Counter")
    total = Thread<Int>.attach((edit thread) => thread.create(class, 0))
    cores.each(4, _ => Thread<Int>.attach((edit thread) => {
      own = List.filled_by(100_000, _ => thread.create(class, 0))
      for _ in 0..200 {
        for object in own {
          thread.visit(object, (edit count) => { count += 1 })
        }

        thread.visit(total, (edit count) => { count += 1 })
      }
    }))

    report = biaslock.report()
    Console.print("{report}")
    if Thread<Int>.attach((edit thread) => thread.visit(total, (edit count) => count)) != 800 {
      panic("an update of the shared object was lost")
    }

    counter = report.classes[0]
    if counter.policy != :biased or counter.revocations > 2 or counter.entries.biased < 79_600_000 {
      panic("one busy object cost its class some biases")
    }
  }
}
