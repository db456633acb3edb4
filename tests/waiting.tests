// Threads wait on an object and notify it. Each has a task of its own, and times are exact.

import biaslock { Entries, Locks, NotInside, Object, Thread, Thresholds }
import sim
import tasks
import ./helpers { attach_after, crash, new_object, new_objects, pause, revocations }

shared port Journal = Lines { add, all }

type Lines { lines: List<Text> = [] }

fn Lines.add(edit self, line: Str) { @lines.push(line) }

fn Lines.all(self) -> List<Text> { @lines }

with Locks = biaslock.new<Int>(), Journal = Lines {}

test "a wait leaves the object wholly, and comes back to what the notifier wrote" {
  sim.set_max_delay(0ms)
  x = new_object()
  _ = tasks.all(
    () => attach_after(0ms, (edit a) => {
      for _ in 0..3 { a.enter(x) }
      a.value(x) = 1
      expect a.wait(x) == :notified
      expect a.value(x) == 2 and a.depth(x) == 3

      a.publish_counts()
      expect revocations() == [0]
      expect biaslock.report().total() == Entries { biased: 0, locked: 3, nested: 2 }
      for _ in 0..3 { a.leave(x) }
      a.visit(x, (edit _) => {})
      expect not a.has_bias(x)
      pause(edit a, 1s)
    }),
    () => attach_after(10ms, (edit b) => {
      b.enter(x)
      expect replace(edit b.value(x), 2) == 1
      expect b.notify(x) and not b.notify(x) and b.depth(x) == 1
      b.leave(x)
      b.publish_counts()
      pause(edit b, 10ms)
      b.visit(x, (edit _) => {})
      expect not b.has_bias(x)
    }),
  )

  expect revocations() == [0]
}

test "those who are picked join the back of the line, in the order that they began to wait" {
  sim.set_max_delay(0ms)
  x = new_object()
  tasks.each_index(6, n => attach_after(n * 10ms, (edit thread) => {
    name = ["A", "B", "C", "D", "E", "F"][n]
    thread.enter(x)
    if name is "A" | "B" | "C" { expect thread.wait(x) == :notified }
    if name == "D" {
      pause(edit thread, 15ms)
      expect thread.notify(x)
      pause(edit thread, 10ms)
      expect thread.notify_all(x) == 2
    } else {
      Journal.add(name)
    }

    thread.leave(x)
  }))

  expect Journal.all() == ["E", "A", "F", "B", "C"]
}

test "a sleeper keeps what it's inside, and is told when its own object is removed or lost" {
  sim.set_max_delay(0ms)
  is_stopped = each(false, true)
  [x, y, z] = new_objects(3) else panic("there are three")
  sim.allow_panics(1)
  _ = tasks.all(
    () => attach_after(0ms, (edit a) => {
      a.visit(y, (edit _) => {})
      for object in [z, z, x] { a.enter(object) }
      if is_stopped { expect a.wait(x) fails :lost } else { expect a.wait(x) fails :removed }
      expect a.depth(x) == 0 and a.depth(z) == 2
    }),
    () => tasks.isolated(() => attach_after(10ms, (edit b) => {
      b.visit(y, (edit _) => {})
      expect b.has_bias(y)
      expect tasks.limit_waits(10ms, () => b.enter(z)) fails :interrupted
      b.enter(x)
      if is_stopped { crash() }
      _ = b.remove(x)
    })) catch tasks.StopReport(_) {
      expect is_stopped
    },
  )

  expect revocations() == [2]
}

test "a wait comes back at any depth" {
  sim.set_max_delay(0ms)
  (x, depth) = (new_object(), each(1, 126, 127, 1000))
  _ = tasks.all(
    () => attach_after(0ms, (edit a) => {
      for _ in 0..depth { a.enter(x) }
      expect a.wait(x) == :notified
      for _ in 0..depth { a.leave(x) }
      expect a.leave(x) fails NotInside {}
      pause(edit a, 1s)
    }),
    () => attach_after(10ms, (edit b) => {
      b.enter(x)
      expect b.notify_all(x) == 1
      b.leave(x)
      tasks.limit_waits(1ms, () => b.enter(x))
    }),
  )
}

test "a sleeper that's interrupted fails, even if the object is free, and isn't counted" {
  sim.set_max_delay(0ms)
  x = new_object()
  attach_after(0ms, (edit a) => {
    a.enter(x)
    a.value(x) = 5

    // These aren't remembered.
    expect not a.notify(x) and a.notify_all(x) == 0
    expect tasks.limit_waits(each(0ms, 1h), () => a.wait(x)) fails :interrupted
    expect a.depth(x) == 0

    a.enter(x)
    expect a.value(x) == 5 and not a.notify(x)
  })

  expect biaslock.report().total() == Entries { locked: 2 }
}

test "a wait that times out ends the object's bias for life, though notifying doesn't" {
  sim.set_max_delay(0ms)
  class = biaslock.define_class("Monitor", Thresholds { object_ordinary_at: none })
  attach_after(0ms, (edit a) => {
    x = a.create(class, 0)
    a.enter(x)
    expect not a.notify(x) and a.notify_all(x) == 0 and a.has_bias(x)

    start = Clock.monotonic()
    expect a.wait(x, 10ms) == :timed_out and Clock.monotonic() - start == 10ms
    expect a.depth(x) == 1 and not a.has_bias(x)
    a.leave(x)
    expect a.wait(x) fails NotInside {}
    expect a.notify(x) fails NotInside {}
    expect a.notify_all(x) fails NotInside {}
    a.publish_counts()
    expect biaslock.report().total() == Entries { locked: 2 }

    a.enter(x)
    expect not a.has_bias(x)
    _ = a.remove(x)
    heirs = List.filled_by(100_000, _ => a.create(class, 0))
    for heir in heirs {
      a.visit(heir, (edit _) => {})
    }

    expect heirs.all(heir => a.has_bias(heir))
  })
}

test "a timeout ends the chance of being picked, and doesn't limit the time in line" {
  sim.set_max_delay(0ms)
  (x, start) = (new_object(), Clock.monotonic())
  _ = tasks.all(
    () => tasks.each_index(2, n => attach_after(n * 1ms, (edit thread) => {
      thread.enter(x)
      wakeup = thread.wait(x, 50ms)
      Journal.add("{["A", "B"][n]} {wakeup.name} at {(Clock.monotonic() - start).ms()}")
      pause(edit thread, 5ms)
      thread.leave(x)
    })),
    () => attach_after(10ms, (edit c) => {
      c.enter(x)
      expect c.notify(x)
      pause(edit c, 90ms)
      expect c.notify_all(x) == 0
      pause(edit c, 100ms)
      c.leave(x)
    }),
  )

  expect Journal.all() == ["A notified at 200", "B timed_out at 205"]
}

test "a wait with no time goes straight to the back of the line" {
  sim.set_max_delay(0ms)
  (x, timeout) = (new_object(), each(0ms, -1h))
  _ = tasks.all(
    () => attach_after(0ms, (edit a) => {
      a.enter(x)

      // Either A has answered B's request by the time that it waits, or it hasn't.
      if each(true, false) { pause(edit a, 20ms) } else { _ = tasks.sleep(20ms) }
      expect revocations() == [1]
      expect a.wait(x, timeout) == :timed_out
      expect a.value(x) == 1 and not a.has_bias(x)

      // With nobody in line, it comes straight back.
      expect a.wait(x, timeout) == :timed_out and a.depth(x) == 1
    }),
    () => attach_after(10ms, (edit b) => {
      b.enter(x)
      b.value(x) += 1
      expect not b.has_bias(x) and not b.notify(x)
      b.leave(x)
    }),
  )

  expect revocations() == [1]
}

test "a thread that has timed out fails in line as one that's entering would" {
  sim.set_max_delay(0ms)
  (x, timeout, removes) = (new_object(), each(0ms, 10ms), each(false, true))
  _ = tasks.all(
    () => attach_after(0ms, (edit a) => {
      a.enter(x)
      pause(edit a, 10ms)
      tasks.limit_waits(100ms, () => if removes {
        expect a.wait(x, timeout) fails :removed
      } else {
        expect a.wait(x, timeout) fails :interrupted
      })

      expect a.depth(x) == 0
    }),
    () => attach_after(5ms, (edit b) => {
      b.enter(x)
      pause(edit b, 50ms)
      if removes { _ = b.remove(x) } else { pause(edit b, 1s) }
    }),
  )
}

type Ending = deadline | stop

// Waits on an object in a task that's interrupted or stopped after a time.
fn wait_in_vain(object: Object, ending: Ending, time: Duration) {
  sim.allow_panics(2)
  tasks.isolated(() => Thread<Int>.attach((edit thread) => {
    thread.enter(object)
    match ending {
      :deadline => {
        start = Clock.monotonic()
        expect tasks.limit_waits(time, () => thread.wait(object)) fails :interrupted
        expect Clock.monotonic() - start == time and thread.depth(object) == 0
      }
      :stop =>
        _ = tasks.all(() => thread.wait(object), () => if tasks.sleep(time) is :woke { crash() })
    }
  })) catch tasks.StopReport(_) {
    expect ending == :stop
  }
}

test "a pick by notify passes on from each thread that's interrupted or stopped" {
  sim.set_max_delay(0ms)
  (x, start) = (new_object(), Clock.monotonic())
  endings = each(
    [Ending.deadline][..],
    [Ending.stop][..],
    [Ending.deadline, :stop][..],
    [Ending.stop, :deadline][..],
  )
  _ = tasks.all(
    () => tasks.each_index(endings.size, n => {
      _ = tasks.sleep(n * 1ms)
      wait_in_vain(x, endings[n], 50ms)
    }),
    () => attach_after(5ms, (edit b) => {
      b.enter(x)
      expect b.wait(x) == :notified and Clock.monotonic() - start == 100ms and b.value(x) == 9
    }),
    () => attach_after(10ms, (edit c) => {
      c.enter(x)
      c.value(x) = 9
      expect c.notify(x)
      pause(edit c, 90ms)
      c.leave(x)
    }),
  )
}

test "only a pick by notify passes on, even to a thread that fell asleep after it" {
  sim.set_max_delay(0ms)
  (x, ending, call) = (new_object(), each(Ending.all), each("notify", "notify_all", "neither"))
  _ = tasks.all(
    () => wait_in_vain(x, ending, 50ms),
    () => attach_after(10ms, (edit b) => {
      b.enter(x)

      // C gets in line first, and keeps the object until the first thread has gone.
      pause(edit b, 10ms)
      if call == "notify" { expect b.notify(x) }
      if call == "notify_all" { expect b.notify_all(x) == 1 }
      expect b.wait(x, 1s) == if call == "notify" { :notified } else { :timed_out }
    }),
    () => attach_after(15ms, (edit c) => {
      c.enter(x)
      pause(edit c, 100ms)
    }),
  )
}

test "past its deadline, a thread comes back from a wait only if it had no time to sleep" {
  x = new_object()
  Thread<Int>.attach((edit a) => {
    for _ in 0..2 { a.enter(x) }
    tasks.limit_waits(1ms, () => {
      _ = tasks.sleep(1s)
      expect a.wait(x, 0s) == :timed_out and a.depth(x) == 2
      expect a.wait(x, 1s) fails :interrupted
      expect a.depth(x) == 0
    })
  })

  expect biaslock.report().total() == Entries { locked: 2, nested: 1 }
}
