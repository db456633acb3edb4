// Four real threads share 100 objects, and move each to the other class at every entry.

import biaslock { Entries, Locks, Thread, Thresholds }
import cores

const thresholds = Thresholds {
  rebias_at: 1_000_000,
  ordinary_at: 2_000_000,
  object_ordinary_at: none,
}

fn main() {
  with Locks = biaslock.new<Int>() {
    even = biaslock.define_class("Even", thresholds)
    odd = biaslock.define_class("Odd", thresholds)
    objects = Thread<Int>.attach((edit thread) => List.filled_by(100, _ => thread.create(even, 0)))
    cores.each(4, _ => Thread<Int>.attach((edit thread) => {
      for _ in 0..1000 {
        for object in objects {
          thread.enter(object)
          thread.value(object) += 1
          thread.set_class(object, if thread.value(object) % 2 == 1 { odd } else { even })
          thread.leave(object)
        }
      }
    }))

    report = biaslock.report()
    Console.print("{report}")
    Thread<Int>.attach((edit thread) => {
      for object in objects {
        if thread.visit(object, (edit count) => count) != 4000 { panic("an update was lost") }
      }
    })

    if report.classes.any(class => class.entries != Entries { locked: 200_000 }) {
      panic("an entry was reported in the wrong class, or as the wrong kind")
    }
  }
}
