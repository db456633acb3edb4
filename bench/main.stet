// Times the package on four threads and four million objects, beside a plain table of locks.

import biaslock { Class, Locks, Object, Thread, Thresholds }
import cores

const threads = 4
const objects_per_thread = 1_000_000
const no_changes = Thresholds { rebias_at: Size.largest(), ordinary_at: Size.largest() }

// The plain version, at its best: each thread's counters are behind a lock that no other wants.
locked port Plain = Counters { bump }

type Counters { counts: List<Int>, padding: [u8; 128] = [0; 128] }

fn Counters.bump(edit self, _thread: Int, index: Int) { @counts[index] += 1 }

// Prints the time that one thread took for each of its steps.
fn timed<E>(is_shown: Bool, label: Str, steps: Int, work: fn() fails E) {
  start = Clock.monotonic()
  work()
  nanoseconds = (Clock.monotonic() - start).float_seconds() * 1e9 / F64(steps)
  if is_shown {
    Console.print("{label.pad_end(44)}{nanoseconds.to_fixed(1).pad_start(9)} ns")
  }
}

fn visit_all(edit thread: Thread<Int>, objects: [Object], rounds: Int) {
  for _ in 0..rounds {
    for object in objects {
      thread.visit(object, (edit count) => { count += 1 })
    }
  }
}

fn enter_all(edit thread: Thread<Int>, objects: [Object], rounds: Int) {
  for _ in 0..rounds {
    for object in objects {
      thread.enter(object)
      thread.value(object) += 1
      thread.leave(object)
    }
  }
}

fn create_all(edit thread: Thread<Int>, class: Class) -> List<Object> {
  List.filled_by(objects_per_thread, _ => thread.create(class, 0))
}

fn turn_over(edit thread: Thread<Int>, class: Class, count: Int) {
  for _ in 0..count {
    object = thread.create(class, 0)
    visit_all(edit thread, [object], 2)
    thread.enter(object)
    _ = thread.remove(object)
  }
}

fn move_all(edit thread: Thread<Int>, objects: [Object], class: Class) {
  for object in objects {
    thread.enter(object)
    thread.set_class(object, class)
    thread.leave(object)
  }
}

fn time_plain_locks() {
  with Plain =
      List.filled_by(threads, _ => Counters { counts: List.filled(objects_per_thread, 0) }) {
    timed(
      true,
      "a plain uncontended lock",
      10 * objects_per_thread,
      () => cores.each(threads, id => {
        for _ in 0..10 {
          for index in 0..objects_per_thread { Plain.bump(id, index) }
        }
      }),
    )
  }
}

fn time_owners() {
  class = biaslock.define_class("Private")
  n = objects_per_thread
  cores.each(threads, id => Thread<Int>.attach((edit thread) => {
    var objects = List<Object>()
    timed(id == 0, "create", n, () => { objects = create_all(edit thread, class) })
    timed(id == 0, "first use", n, () => visit_all(edit thread, objects, 1))
    timed(id == 0, "biased visit", 50 * n, () => visit_all(edit thread, objects, 50))
    timed(
      id == 0,
      "biased visit, 1,000 objects",
      50 * n,
      () => visit_all(edit thread, objects[..1000], n / 20),
    )
    timed(
      id == 0,
      "biased enter, value and leave",
      50 * n,
      () => enter_all(edit thread, objects, 50),
    )
    timed(
      id == 0,
      "create, three entries and remove",
      5 * n,
      () => turn_over(edit thread, class, 5 * n),
    )
    timed(id == 0, "checkpoint", n, () => {
      for _ in 0..n { thread.checkpoint() }
    })

    timed(id == 0, "blocking", n, () => {
      for _ in 0..n {
        thread.blocking(() => {})
      }
    })
  }))
}

fn time_ordinary_locks() {
  class = biaslock.define_class("Ordinary", Thresholds { ordinary_at: 0 })
  other = biaslock.define_class("Moved")
  cores.each(threads, id => Thread<Int>.attach((edit thread) => {
    objects = create_all(edit thread, class)
    timed(id == 0, "ordinary visit", 5 * objects.size, () => visit_all(edit thread, objects, 5))
    timed(
      id == 0,
      "enter, set_class and leave",
      objects.size,
      () => move_all(edit thread, objects, other),
    )
  }))

  hot = Thread<Int>.attach((edit thread) => thread.create(class, 0))
  timed(true, "ordinary visit, all threads at one object", threads * 100_000, () => {
    cores.each(
      threads,
      _ => Thread<Int>.attach((edit thread) => visit_all(edit thread, [hot], 100_000)),
    )
  })
}

fn time_transfers(label: Str, thresholds: Thresholds) {
  class = biaslock.define_class(label, thresholds)
  Thread<Int>.attach((edit owner) => {
    objects = create_all(edit owner, class)
    visit_all(edit owner, objects, 1)
    owner.blocking(() => Thread<Int>.attach((edit heir) => {
      timed(
        true,
        "taking from a blocked owner: {label}",
        objects.size,
        () => visit_all(edit heir, objects, 1),
      )
    }))
  })
}

fn time_exits() {
  class = biaslock.define_class("Inherited")
  objects = Thread<Int>.attach((edit thread) => create_all(edit thread, class))
  timed(true, "first use, and giving back at an exit", objects.size, () => {
    Thread<Int>.attach((edit thread) => visit_all(edit thread, objects, 1))
  })

  timed(true, "a thread that enters ten objects", 1000, () => {
    for n in 0..1000 {
      spread = List.filled_by(10, k => objects[k * 100_000 + n])
      Thread<Int>.attach((edit thread) => visit_all(edit thread, spread, 1))
    }
  })
}

fn main() {
  time_plain_locks()
  with Locks = biaslock.new<Int>() {
    time_owners()
    time_ordinary_locks()
    time_exits()
    time_transfers("Revoked", no_changes)
    time_transfers("Rebiased", Thresholds {})
    Console.print("\n{biaslock.report()}")
  }
}
