import biaslock { Entries, Locks, NotInside, Object, Thread, Thresholds }
import cores
import tasks
import ./helpers { new_object, read_value }

with Locks = biaslock.new<Int>()

test "a thread is inside until it has left as often as it entered" {
  object = new_object()
  Thread<Int>.attach((edit thread) => {
    for depth in 1..=3000 {
      thread.enter(object)
      expect thread.depth(object) == depth
    }

    for depth in reverse 0..3000 {
      thread.value(object) += 1
      thread.leave(object)
      expect thread.depth(object) == depth
    }

    expect thread.leave(object) fails NotInside {}
    expect thread.value(object) fails NotInside {}
  })

  expect read_value<Int>(object) == 3000
}

data Oops {}

test "a thread that fails inside an object gives it back" {
  object = new_object()
  expect Thread<Int>.attach((edit thread) => {
    thread.enter(object)
    thread.value(object) = 5
    if thread.depth(object) == 1 { fail Oops {} }
  }) fails Oops {}

  expect read_value<Int>(object) == 5
}

test "no update is lost when threads meet at one object" {
  object =
    new_object(biaslock.define_class("Counter", Thresholds { object_ordinary_at: each(none, 2) }))
  simulate(only: [], () => cores.each(3, _ => Thread<Int>.attach((edit thread) => {
    for _ in 0..2 {
      thread.enter(object)
      seen = thread.value(object)
      _ = thread.blocking(() => tasks.sleep(1ms))
      thread.value(object) = seen + 1
      thread.leave(object)
    }
  })))

  expect read_value<Int>(object) == 6
}

test "a visit leaves the depth as it was, even if it fails" {
  is_ordinary = each(true, false)
  depth = each(0, 2)
  class =
    biaslock.define_class("Counter", Thresholds { ordinary_at: if is_ordinary { 0 } else { 9 } })
  Thread<Int>.attach((edit thread) => {
    object = thread.create(class, 0)
    for _ in 0..depth { thread.enter(object) }
    expect thread.visit(object, (edit count) => {
      count += 1
      if count == 1 { fail Oops {} }
    }) fails Oops {}

    expect thread.depth(object) == depth
    expect thread.visit(object, (edit count) => count) == 1
    expect thread.depth(object) == depth
  })

  expect biaslock.report().total()
    == if depth == 2 {
      Entries { locked: 1, nested: 3 }
    } else if is_ordinary {
      Entries { locked: 2 }
    } else {
      Entries { locked: 1, biased: 1 }
    }
}
