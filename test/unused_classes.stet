// Times a class's objects with and without 65,536 unused classes before it.

import biaslock { Class, Entries, Locks, Thread }
import ../tests/helpers { visit_all }

data Times { visits: Duration = forever, changes: Duration = forever }

fn timed<E>(work: fn() fails E) -> Duration {
  start = Clock.monotonic()
  work()
  Clock.monotonic() - start
}

// Takes a class through both changes of policy.
fn switch_to_ordinary(edit a: Thread<Int>, class: Class) {
  for _ in 0..2 {
    objects = List.filled_by(20, _ => a.create(class, 0))
    visit_all(edit a, objects)
    a.blocking(() => Thread<Int>.attach((edit other) => visit_all(edit other, objects)))
  }
}

// Returns the better of this run's times and the best so far, since other work shares the machine.
fn run(unused: Int, best: Times) -> Times {
  with Locks = biaslock.new<Int>() {
    for _ in 0..unused { _ = biaslock.define_class("Unused") }
    private = biaslock.define_class("Private")
    (visits, changes) = Thread<Int>.attach((edit a) => {
      objects = List.filled_by(1_000_000, _ => a.create(private, 0))
      (
        timed(() => for _ in 0..21 { visit_all(edit a, objects) }),
        timed(
          () => for _ in 0..200 { switch_to_ordinary(edit a, biaslock.define_class("Shared")) }
        ),
      )
    })

    classes = biaslock.report().classes
    if classes[unused].policy != :biased
        or classes[unused].entries != Entries { biased: 20_000_000, locked: 1_000_000 }
        or classes[unused + 1..].any(
          class => class.policy != :ordinary or class.revocations != 40
        ) {
      panic("the report is wrong")
    }

    Times { visits: min(visits, best.visits), changes: min(changes, best.changes) }
  }
}

fn main() {
  var early = Times {}, late = Times {}
  for _ in 0..5 { (early, late) = (run(0, early), run(65_536, late)) }
  Console.print("Without the unused classes: {early}\nWith them: {late}")
  if late.visits > 2 * early.visits or late.changes > 2 * early.changes {
    panic("unused classes made another class slow")
  }
}
