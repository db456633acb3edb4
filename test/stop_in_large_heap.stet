// Threads are stopped under CPU limits, in a heap that's too large to read within them.

import biaslock { CantEnter, Locks, Object, Thread }
import cores
import tasks
import ./arrivals { Arrivals, wait_for }
import ../tests/helpers { crash, visit_all }

const heap_size = 60_000_000

// Runs `work` as a thread, and then panics, in a unit of work with a CPU limit.
fn panic_after<E: Copy>(limit: Duration, work: concurrent fn(edit Thread<Int>) fails E) {
  tasks.isolated(limits: tasks.Limits { cpu: :total(limit) }, () => {
    Thread<Int>.attach((edit thread) => {
      work(edit thread)
      crash()
    })
  }) catch tasks.StopReport(_) {}
}

fn expect_lost<E>(deadline: Duration, work: fn() fails CantEnter | E) {
  tasks.limit_waits(deadline, work) catch CantEnter(reason) {
    if reason == :lost { return }
  }

  panic("a thread wasn't told that its object was lost")
}

fn later_requesters_are_told(x: Object, y: Object, limit: Duration) {
  panic_after(limit, (edit a) => visit_all(edit a, [x, y]))

  Thread<Int>.attach((edit b) => {
    for object in [x, y] { expect_lost(1s, () => b.enter(object)) }
  })
}

fn waiters_are_told(x: Object) {
  with Arrivals = arrivals.Counter.new() {
    cores.each(3, who => {
      wait_for(who)
      match who {
        0 => Thread<Int>.attach((edit c) => {
          c.enter(x)
          Arrivals.add()
          expect_lost(3s, () => _ = c.wait(x))
        })
        1 => panic_after(100ms, (edit a) => {
          a.enter(x)
          Arrivals.add()
          wait_for(3)
          _ = tasks.sleep(100ms)
        })
        else => Thread<Int>.attach((edit b) => {
          Arrivals.add()
          expect_lost(3s, () => b.enter(x))
        })
      }
    })
  }
}

// Stet also limits the time that all of one unit's cleanups take together.
fn all_threads_of_a_unit_are_lost(objects: [Object]) {
  with Arrivals = arrivals.Counter.new() {
    _ = tasks.all(
      () => panic_after(
        100ms,
        (edit _) => _ = tasks.all(
          () => tasks.map(objects, object => Thread<Int>.attach((edit a) => {
            a.enter(object)
            Arrivals.add()
            _ = tasks.sleep(1h)
          })),
          () => {
            wait_for(2 * objects.size)
            crash()
          },
        ),
      ),
      () => tasks.map(objects, object => Thread<Int>.attach((edit b) => {
        wait_for(objects.size)
        Arrivals.add()
        expect_lost(30s, () => b.enter(object))
      })),
    )
  }
}

fn main() {
  with Locks = biaslock.new<Int>() {
    class = biaslock.define_class("Point")

    // `early` begins at number 64,512, in the last stripe to be read. `late` ends with the last.
    var early = List<Object>(), late = List<Object>()
    Thread<Int>.attach((edit thread) => {
      for n in 0..heap_size {
        object = thread.create(class, 0)
        if 64_512 <= n < 64_600 { early.push(object) }
        if n >= heap_size - 2 { late.push(object) }
      }
    })

    later_requesters_are_told(early[0], late[1], 100ms)
    later_requesters_are_told(early[1], late[0], 50ms)
    Console.print("{biaslock.report()}")
    if biaslock.report().classes[0].revocations != 0 { panic("a request counted as a revocation") }

    waiters_are_told(early[2])
    all_threads_of_a_unit_are_lost(early[3..])
  }
}
