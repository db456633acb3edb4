// An object that keeps moving gets an ordinary lock of its own, and its class keeps its biases.

import biaslock { Class, Entries, Locks, Object, Policy, Thread, Thresholds }
import tasks
import ./helpers { two_threads }

with Locks = biaslock.new<Int>()

type Who = a | b

// Has one of the two visit an object, and returns whoever then has its bias.
fn take_turn(edit a: Thread<Int>, edit b: Thread<Int>, who: Who, object: Object) -> Who? {
  match who {
    :a => b.blocking(() => a.visit(object, (edit _) => {}))
    :b => a.blocking(() => b.visit(object, (edit _) => {}))
  }

  expect not (a.has_bias(object) and b.has_bias(object))
  if a.has_bias(object) { :a } else if b.has_bias(object) { :b } else { none }
}

// Visits are numbered from 1, and A goes first.
fn turn(number: Int) -> Who {
  if number % 2 == 1 { :a } else { :b }
}

fn standing() -> (Policy, Int) {
  class = biaslock.report().classes[0]
  (class.policy, class.revocations)
}

test "an object gets an ordinary lock at its second revocation, and its neighbor keeps its bias" {
  class = biaslock.define_class("Point")
  two_threads((edit a, edit b) => {
    (x, y) = (a.create(class, 0), a.create(class, 0))
    expect take_turn(edit a, edit b, :a, y) == :a
    for n in 1..=10 {
      expect take_turn(edit a, edit b, turn(n), x) == if n <= 2 { some(turn(n)) } else { none }
    }

    expect take_turn(edit a, edit b, :a, y) == :a
  })

  expect standing() == (:biased, 2)
  expect biaslock.report().total() == Entries { biased: 1, locked: 11 }
}

test "with no threshold of its own, one object takes its class through both changes" {
  class = biaslock.define_class("Point", Thresholds { object_ordinary_at: none })
  two_threads((edit a, edit b) => {
    x = a.create(class, 0)
    for n in 1..=41 {
      _ = take_turn(edit a, edit b, turn(n), x)
      expect standing()
        == (if n < 21 { :biased } else if n < 41 { :rebiased } else { :ordinary }, n - 1)
    }
  })
}

test "an object's bias moves until exactly its threshold" {
  threshold = each(1, 2, 3, 99, 100)
  class =
    biaslock.define_class("Point", Thresholds { ordinary_at: 1000, object_ordinary_at: threshold })
  two_threads((edit a, edit b) => {
    x = a.create(class, 0)
    for n in 1..=300 {
      expect take_turn(edit a, edit b, turn(n), x)
        == if n <= threshold { some(turn(n)) } else { none }
      expect standing().1 == min(n - 1, threshold)
    }
  })
}

test "many objects that move still change their class's policy" {
  class = biaslock.define_class("Message")
  two_threads((edit a, edit b) => {
    for n in 1..=20 {
      object = a.create(class, 0)
      for who in [Who.a, :b, :a] { _ = take_turn(edit a, edit b, who, object) }
      expect standing()
        == (if n < 10 { :biased } else if n < 20 { :rebiased } else { :ordinary }, 2 * n)
    }
  })
}

test "a rebias doesn't reset an object's count" {
  class = biaslock.define_class("Point", Thresholds { rebias_at: 2 })
  two_threads((edit a, edit b) => {
    (x, y) = (a.create(class, 0), a.create(class, 0))
    for who in Who.all {
      for object in [x, y] { _ = take_turn(edit a, edit b, who, object) }
    }

    expect standing() == (:rebiased, 2)
    expect take_turn(edit a, edit b, :a, x) == :a and standing() == (:rebiased, 2)
    expect take_turn(edit a, edit b, :b, x) is none and standing() == (:rebiased, 3)
    expect take_turn(edit a, edit b, :a, x) is none and standing() == (:rebiased, 3)
  })
}

// The rebias comes while B is blocked, so B still has its bias from before when A asks.
test "a revocation that doesn't count for the class doesn't count for the object" {
  class = biaslock.define_class("Point", Thresholds { rebias_at: 1, object_ordinary_at: 1 })
  two_threads((edit a, edit b) => {
    (x, y) = (a.create(class, 0), a.create(class, 0))
    for object in [x, y] { expect take_turn(edit a, edit b, :b, object) == :b }
    b.blocking(() => {
      for object in [x, y] {
        a.visit(object, (edit _) => {})
      }
    })

    expect standing() == (:rebiased, 1) and a.has_bias(y) and not a.has_bias(x)
  })
}

test "a requester that gives up still counts, and the object's heir starts again" {
  set_time_limit(120s)
  class = biaslock.define_class("Point", Thresholds { object_ordinary_at: 1 })
  two_threads((edit a, edit b) => {
    x = a.create(class, 0)
    for _ in 0..3 { a.enter(x) }
    expect a.blocking(() => tasks.limit_waits(1s, () => b.enter(x))) fails :interrupted
    expect a.depth(x) == 3
    for _ in 0..3 { a.leave(x) }
    for who in Who.all { expect take_turn(edit a, edit b, who, x) is none }

    a.publish_counts()
    b.publish_counts()
    expect standing() == (:biased, 1)
    expect biaslock.report().total() == Entries { locked: 3, nested: 2 }

    // These are enough to reach every stripe, and so x's place.
    a.blocking(() => {
      b.enter(x)
      _ = b.remove(x)
      for _ in 0..100_000 {
        object = b.create(class, 0)
        b.visit(object, (edit _) => {})
        expect b.has_bias(object)
      }
    })
  })
}

test "an object that passes from one thread's exit to the next is never revoked" {
  x = Thread<Int>.attach((edit thread) => thread.create(biaslock.define_class("Point"), 0))
  for _ in 0..100 {
    Thread<Int>.attach((edit thread) => {
      thread.visit(x, (edit _) => {})
      expect thread.has_bias(x)
    })
  }

  expect standing() == (:biased, 0)
}
