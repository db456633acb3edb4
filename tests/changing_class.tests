// An object changes its class. Each thread is blocked whenever it has nothing to do.

import biaslock { Class, Entries, Locks, NotInside, Object, Policy, Thread, Thresholds }
import sim
import tasks
import ./helpers { attach_after, gets_bias, new_object, pause, revocations, two_threads }

with Locks = biaslock.new<Int>()

type Who = a | b

fn two_classes(p: Thresholds = Thresholds {}, q: Thresholds = Thresholds {}) -> (Class, Class) {
  (biaslock.define_class("P", p), biaslock.define_class("Q", q))
}

// Attaches a thread after a delay, and keeps it blocked for a while after its work.
fn attach_and_linger<E>(delay: Duration, work: fn(edit Thread<Int>) fails E) {
  attach_after(delay, (edit thread) => {
    work(edit thread)
    pause(edit thread, 1s)
  })
}

// Has the two visit an object in the order given, and returns which of the visits got its bias.
fn visits(edit a: Thread<Int>, edit b: Thread<Int>, object: Object, order: [Who]) -> List<Bool> {
  order.map(who => match who {
    :a => b.blocking(() => gets_bias(edit a, object))
    :b => a.blocking(() => gets_bias(edit b, object))
  })
}

fn move_to(edit thread: Thread<Int>, object: Object, class: Class) {
  thread.enter(object)
  thread.set_class(object, class)
  thread.leave(object)
}

// These are for P and then Q, as `revocations` is.
fn entries() -> List<Entries> { biaslock.report().classes.map(class => class.entries) }

fn policies() -> List<Policy> { biaslock.report().classes.map(class => class.policy) }

test "an object keeps its value and its depth, and its later entries go to the new class" {
  (p, q) = two_classes()
  x = new_object(p)
  Thread<Int>.attach((edit a) => {
    for _ in 0..2 { _ = gets_bias(edit a, x) }
    for _ in 0..2 { a.enter(x) }
    a.value(x) = 7
    a.set_class(x, q)
    expect a.value(x) == 7 and a.depth(x) == 2 and not a.has_bias(x)

    a.enter(x)
    for _ in 0..3 { a.leave(x) }
    for _ in 0..2 { expect gets_bias(edit a, x) }
  })

  expect entries()
    == [Entries { biased: 2, locked: 1, nested: 1 }, Entries { biased: 1, locked: 1, nested: 1 }]
  expect revocations() == [0, 0]
}

test "only a thread that's inside can set a class, and the same class changes nothing" {
  (p, q) = two_classes()
  x = new_object(p)
  two_threads((edit a, edit b) => {
    _ = gets_bias(edit a, x)
    expect a.set_class(x, q) fails NotInside {}
    a.enter(x)
    a.set_class(x, p)
    expect a.has_bias(x)
    expect a.blocking(() => b.set_class(x, q)) fails NotInside {}
    _ = a.remove(x)
    expect a.set_class(x, q) fails NotInside {}
  })

  expect entries() == [Entries { biased: 1, locked: 1 }, Entries {}]
}

test "objects that are published to a class with ordinary locks cost no revocations" {
  (p, q) = two_classes(q: Thresholds { ordinary_at: 0 })
  two_threads((edit a, edit b) => {
    objects = List.filled_by(100, _ => a.create(p, 0))
    for object in objects { _ = gets_bias(edit a, object) }
    for object in objects { move_to(edit a, object, q) }
    for object in objects {
      expect visits(edit a, edit b, object, [:b, :b]) == [false, false] and not a.has_bias(object)
    }
  })

  expect policies() == [:biased, :ordinary] and revocations() == [0, 0]
  expect entries() == [Entries { biased: 100, locked: 100 }, Entries { locked: 200 }]
}

test "asking for an object between its change and the last exit is no revocation" {
  sim.set_max_delay(0ms)
  (p, q) = two_classes()
  x = new_object(p)
  _ = tasks.all(
    () => attach_and_linger(0ms, (edit a) => {
      a.enter(x)
      a.set_class(x, q)
      pause(edit a, 20ms)
      a.leave(x)
      pause(edit a, 20ms)
      expect gets_bias(edit a, x)
    }),
    () => attach_and_linger(10ms, (edit b) => {
      b.enter(x)
      expect b.has_bias(x) and revocations() == [0, 0]
      b.leave(x)
    }),
  )

  expect revocations() == [0, 1] and entries() == [Entries { locked: 1 }, Entries { locked: 2 }]
}

test "those who are in line get the object by its new class, and their revocation stays behind" {
  sim.set_max_delay(0ms)
  (p, q) = two_classes(q: Thresholds { ordinary_at: 0 })
  x = new_object(p)
  start = Clock.monotonic()
  tasks.each_index(3, n => attach_and_linger(n * 10ms, (edit thread) => {
    thread.enter(x)
    if n == 0 {
      pause(edit thread, 30ms)
      expect revocations() == [1, 0]
      thread.value(x) = 5
      thread.set_class(x, q)
    } else {
      expect Clock.monotonic() - start == 20ms + n * 10ms
      expect thread.value(x) == 5 and not thread.has_bias(x)
      pause(edit thread, 10ms)
    }

    thread.leave(x)
  }))

  expect revocations() == [1, 0] and entries() == [Entries { locked: 1 }, Entries { locked: 2 }]
}

test "an object keeps its count, to which a class with no threshold adds nothing" {
  has_threshold = each(true, false)
  (p, q) = two_classes(Thresholds { object_ordinary_at: if has_threshold { 5 } else { none } })
  x = new_object(p)
  two_threads((edit a, edit b) => {
    _ = visits(edit a, edit b, x, [:a, :b, :a, :b])
    expect revocations() == [3, 0]
    move_to(edit b, x, q)
    expect visits(edit a, edit b, x, [:b, :a, :b, :a]) == [true, not has_threshold, false, false]
  })

  expect revocations() == [3, if has_threshold { 1 } else { 2 }]
}

test "the old class's change of policy doesn't touch an object that has left it" {
  (p, q) = two_classes(Thresholds { ordinary_at: 1 })
  two_threads((edit a, edit b) => {
    (x, y, z) = (a.create(p, 0), a.create(p, 0), a.create(p, 0))
    for object in [x, y, z] { _ = gets_bias(edit a, object) }
    move_to(edit a, x, q)
    _ = gets_bias(edit a, x)
    _ = visits(edit a, edit b, y, [:b])
    a.checkpoint()
    expect a.has_bias(x) and not a.has_bias(z)
  })

  expect policies() == [:ordinary, :biased] and revocations() == [1, 0]
}

test "a sleeper comes back in the new class, though it has never used that" {
  sim.set_max_delay(0ms)
  (p, q) = two_classes()
  (x, is_picked) = (new_object(p), each(true, false))
  _ = tasks.all(
    () => attach_and_linger(0ms, (edit a) => {
      for _ in 0..2 { a.enter(x) }
      expect a.wait(x, 20ms) == if is_picked { :notified } else { :timed_out }
      expect a.depth(x) == 2 and not gets_bias(edit a, x)
      for _ in 0..2 { a.leave(x) }
      expect not gets_bias(edit a, x)
    }),
    () => attach_and_linger(10ms, (edit b) => {
      b.enter(x)
      b.set_class(x, q)
      if is_picked { expect b.notify(x) }
      b.leave(x)
    }),
  )

  expect entries() == [Entries { locked: 2, nested: 1 }, Entries { locked: 2, nested: 1 }]
  expect revocations() == [0, 0]
}

// B's request gives the object a lock of its own, so B never has to look up Q's policy.
test "a waiter's entry is counted in the new class, though it has never used that" {
  sim.set_max_delay(0ms)
  (p, q) = two_classes(Thresholds { object_ordinary_at: 1 })
  x = new_object(p)
  _ = tasks.all(
    () => attach_and_linger(0ms, (edit a) => {
      a.enter(x)
      pause(edit a, 20ms)
      a.set_class(x, q)
      a.leave(x)
    }),
    () => attach_and_linger(10ms, (edit b) => expect not gets_bias(edit b, x)),
  )

  expect revocations() == [1, 0] and entries() == [Entries { locked: 1 }, Entries { locked: 1 }]
}

test "an object keeps an ordinary lock, whether that's its own or its class's" {
  (p, q) = two_classes(
    each(Thresholds { object_ordinary_at: 1 }, Thresholds { ordinary_at: 1 }),
    Thresholds { object_ordinary_at: each(none, 100) },
  )
  x = new_object(p)
  two_threads((edit a, edit b) => {
    expect visits(edit a, edit b, x, [:a, :b]) == [true, false]
    move_to(edit b, x, q)
    expect visits(edit a, edit b, x, [:a, :b]) == [false, false]
  })
}

test "an object that brings an ordinary lock has locked entries, and leaves its new class biased" {
  (p, q) = two_classes(Thresholds { ordinary_at: 0 })
  x = new_object(p)
  two_threads((edit a, edit b) => {
    move_to(edit a, x, q)
    expect not a.has_bias(x) and visits(edit a, edit b, x, [:a, :a, :b, :a]) == [false; 4]
    expect not a.has_bias(x) and not b.has_bias(x)

    a.publish_counts()
    b.publish_counts()
    expect entries() == [Entries { locked: 1 }, Entries { locked: 4 }] and revocations() == [0, 0]
    expect gets_bias(edit a, a.create(q, 0))
  })
}

test "only an object that leaves after its class gets ordinary locks keeps one" {
  (p, q) = two_classes(Thresholds { ordinary_at: 1 })
  (x, y, z) = (new_object(p), new_object(p), new_object(p))
  two_threads((edit a, edit b) => {
    for object in [x, y, z] { _ = gets_bias(edit a, object) }
    move_to(edit a, y, q)
    a.enter(x)
    _ = visits(edit a, edit b, z, [:b])
    a.set_class(x, q)
    a.leave(x)
    for object in [x, x, y, y] { _ = gets_bias(edit a, object) }
    expect a.has_bias(y) and not a.has_bias(x)
  })

  expect entries() == [Entries { biased: 2, locked: 4 }, Entries { biased: 1, locked: 3 }]
  expect revocations() == [1, 0]
}

// B's request gives P its new policy.
test "a waiter gets the bias in the new class, unless the old one had ordinary locks by then" {
  sim.set_max_delay(0ms)
  is_ordinary = each(true, false)
  (p, q) = two_classes(Thresholds { rebias_at: 1, ordinary_at: if is_ordinary { 1 } else { 9 } })
  x = new_object(p)
  _ = tasks.all(
    () => attach_and_linger(0ms, (edit a) => {
      a.enter(x)
      pause(edit a, 20ms)
      a.set_class(x, q)
      a.leave(x)
      pause(edit a, 20ms)

      // If B got the bias, this is the object's second revocation.
      expect not gets_bias(edit a, x)
    }),
    () => attach_and_linger(10ms, (edit b) => expect gets_bias(edit b, x) == not is_ordinary),
  )

  expect policies() == [if is_ordinary { :ordinary } else { :rebiased }, :biased]
  expect revocations() == [1, Int(not is_ordinary)]
  expect entries() == [Entries { locked: 1 }, Entries { locked: 2 }]
}

test "passing through a class with ordinary locks gives an object a lock for life" {
  (p, q) = two_classes(q: Thresholds { ordinary_at: 0 })
  x = new_object(p)
  Thread<Int>.attach((edit a) => {
    a.enter(x)
    for class in [q, p] { a.set_class(x, class) }
    a.leave(x)
    for _ in 0..2 { expect not gets_bias(edit a, x) }
  })

  expect policies() == [:biased, :ordinary] and revocations() == [0, 0]
  expect entries() == [Entries { locked: 3 }, Entries {}]
}
