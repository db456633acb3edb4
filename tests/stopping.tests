import biaslock { Entries, Locks, Object, Thread, Thresholds }
import cores
import sim
import tasks
import ./helpers { crash, gets_bias, new_object, new_objects, read_value, revocations, visit_all }

with Locks = biaslock.new<Int>()

// Runs a thread that panics, in a unit of work of its own.
fn run_until_stopped<E: Copy>(work: concurrent fn(edit Thread<Int>) fails E) {
  sim.allow_panics(1)
  tasks.isolated(() => Thread<Int>.attach(work)) catch tasks.StopReport(_) { return }
  panic("the thread wasn't stopped")
}

test "a requester is told when its object is lost to a panic, and other objects are unharmed" {
  objects = new_objects(2)
  _ = tasks.all(
    () => run_until_stopped((edit thread) => {
      thread.visit(objects[0], (edit _) => {})
      _ = tasks.sleep(5s)
      crash()
    }),
    () => {
      _ = tasks.sleep(1s)
      expect read_value<Int>(objects[0]) fails :lost
    },
  )

  expect read_value<Int>(objects[0]) fails :lost
  expect read_value<Int>(objects[1]) == 1
}

test "an owner that's stopped while it blocks loses only what it was inside" {
  objects = new_objects(2)
  run_until_stopped((edit thread) => {
    thread.visit(objects[0], (edit value) => { value = 7 })
    thread.enter(objects[1])
    thread.blocking(crash)
  })

  expect read_value<Int>(objects[0]) == 7
  expect read_value<Int>(objects[1]) fails :lost
}

test "taking an object that a stopped thread had left isn't a revocation" {
  object = new_object()
  run_until_stopped((edit thread) => {
    thread.visit(object, (edit value) => { value = 7 })
    thread.blocking(crash)
  })

  expect read_value<Int>(object) == 7
  expect biaslock.report().classes[0].revocations == 0
}

test "requesters and a stopped thread's cleanup give each of its objects back just once" {
  class = biaslock.define_class("Counter", Thresholds { object_ordinary_at: each(none, 2) })
  objects = new_objects(2, class)
  simulate(only: [], () => cores.each(3, who => {
    if who == 0 {
      run_until_stopped((edit thread) => {
        visit_all(edit thread, objects, adding: 10)
        thread.blocking(() => if tasks.sleep(1s) is :woke { crash() })
      })
    } else {
      _ = tasks.sleep(1s)
      Thread<Int>.attach((edit thread) => visit_all(edit thread, objects, adding: 10))
    }
  }))

  expect objects.map(object => read_value<Int>(object)) == [30, 31]
}

test "a thread that was swapped with another is still cleaned up when it's stopped" {
  object = new_object()
  run_until_stopped((edit outer) => {
    Thread<Int>.attach((edit inner) => swap(edit outer, edit inner))
    outer.enter(object)
    crash()
  })

  expect tasks.limit_waits(1h, () => read_value<Int>(object)) fails :lost
}

// Each new thread makes its objects in the next stripe of headers.
fn one_in_each_stripe() -> List<Object> { List.filled_by(64, _ => new_object()) }

test "a stopped thread loses all that it was inside, wherever the headers are" {
  objects = one_in_each_stripe()
  blocks = each(true, false)
  run_until_stopped((edit thread) => {
    for object in objects { thread.enter(object) }
    if blocks { thread.blocking(crash) } else { crash() }
  })

  for object in objects { expect read_value<Int>(object) fails :lost }
}

test "a waiter that's stopped doesn't hold up those behind it" {
  object = one_in_each_stripe()[each(0, 1, 63)]
  Thread<Int>.attach((edit owner) => {
    owner.enter(object)
    _ = tasks.all(
      () => {
        _ = owner.blocking(() => tasks.sleep(10s))
        owner.leave(object)
      },
      () => {
        _ = tasks.sleep(2s)
        expect read_value<Int>(object) == 0
      },
      () => stop_in_line(object),
    )
  })
}

// Gets in line, and is stopped there after 5 s, when another task of its unit panics.
fn stop_in_line(object: Object) {
  run_until_stopped((edit thread) => {
    _ = tasks.all(() => thread.enter(object), () => if tasks.sleep(5s) is :woke { crash() })
  })
}

// Attaches a thread for each item of `swaps`, one inside another. Each enters an object, and may
// trade places with the next. The panic comes once the innermost `crash_at` calls have returned.
fn nest(edit outer: Thread<Int>, objects: [Object], swaps: [Bool], crash_at: Int) {
  outer.enter(objects[swaps.size])
  if swaps.last() is some(is_swapped) {
    Thread<Int>.attach((edit inner) => {
      if is_swapped { swap(edit outer, edit inner) }
      nest(edit inner, objects, swaps[..swaps.size - 1], crash_at)
    })
  }

  if swaps.size == crash_at {
    outer.enter(objects[objects.size - 1])
    crash()
  }
}

test "wherever Threads are moved, a stop leaves no object with one of them" (swaps: [Bool; 4]) {
  crash_at = each(0..=swaps.size)
  objects = new_objects(swaps.size + 2)
  run_until_stopped((edit thread) => nest(edit thread, objects, swaps, crash_at))
  for n, object in objects {
    expect (tasks.limit_waits(1h, () => read_value<Int>(object)) catch :lost { n }) == n
  }

  expect read_value<Int>(objects[objects.size - 1]) fails :lost
}

// Two threads are stopped together, and either is inside the gate. The simulation lets the third
// act at any point of their cleanups. A revocation would give its object an ordinary lock.
test "once a thread has been told of a stop, nothing that it takes is a revocation" {
  (blocks, outer_has_gate) = (each(true, false), each(true, false))
  sim.set_max_delay(0ms)
  gate = new_object()
  objects = List.filled_by(4, _ => new_object(biaslock.define_class("Counter", Thresholds {
    object_ordinary_at: 1,
  })))

  simulate(only: [], () => cores.each(2, who => if who == 0 {
    run_until_stopped((edit outer) => Thread<Int>.attach((edit inner) => {
      visit_all(edit outer, objects[..2], adding: 10)
      visit_all(edit inner, objects[2..], adding: 10)
      if outer_has_gate { outer.enter(gate) } else { inner.enter(gate) }
      if blocks { outer.blocking(() => inner.blocking(crash_later)) } else { crash_later() }
    }))
  } else {
    _ = tasks.sleep(1m)
    Thread<Int>.attach((edit thread) => {
      expect thread.enter(gate) fails :lost
      for object in reverse objects {
        if blocks {
          expect gets_bias(edit thread, object)
        } else {
          expect gets_bias(edit thread, object) fails :lost
        }
      }
    })
  }))

  expect revocations() == [1, 0, 0, 0, 0]
}

fn crash_later() {
  if tasks.sleep(1h) is :woke { crash() }
}

test "a blocked thread's stop keeps its writes, and only the counts that it had published" {
  x = new_object()
  run_until_stopped((edit a) => {
    visit_all(edit a, [x, x, x])
    a.publish_counts()
    visit_all(edit a, [x, x, x, x])
    a.blocking(crash)
  })

  Thread<Int>.attach((edit b) => {
    b.enter(x)
    expect b.value(x) == 7
  })

  expect revocations() == [0] and biaslock.report().total() == Entries { biased: 2, locked: 2 }
}
