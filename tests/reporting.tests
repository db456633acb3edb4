import biaslock { Entries, Locks, Object, Thread, Thresholds }
import ./helpers { new_object, two_threads, visit_all }

with Locks = biaslock.new<Int>()

// Enters twice, once inside the other, on each of `times` occasions.
fn use_nested(edit thread: Thread<Int>, object: Object, times: Int) {
  for _ in 0..times {
    for _ in 0..2 { thread.enter(object) }
    for _ in 0..2 { thread.leave(object) }
  }
}

test "the report shows the locking that each class avoided" {
  point = biaslock.define_class("Point")
  _ = biaslock.define_class("Unused")
  queue = biaslock.define_class("Queue", Thresholds { ordinary_at: 0 })
  Thread<Int>.attach((edit thread) => {
    use_nested(edit thread, thread.create(point, 0), 1500)
    use_nested(edit thread, thread.create(queue, 0), 7)
  })

  expect "{biaslock.report()}" == """
    class   policy    revocations  biased  locked  nested
    Point   biased              0   1,499       1   1,500
    Unused  biased              0       0       0       0
    Queue   ordinary            0       0       7       7
    Avoided 1,499 of 1,507 locks, for 2 checkpoints.
    """
}

test "a running thread's entries are reported once it publishes them, and only once" {
  class = biaslock.define_class("Point")
  Thread<Int>.attach((edit thread) => {
    object = thread.create(class, 0)
    use_nested(edit thread, object, 3)
    expect biaslock.report().total() == Entries {}

    thread.publish_counts()
    expect biaslock.report().total() == Entries { biased: 2, locked: 1, nested: 3 }
    use_nested(edit thread, object, 1)
  })

  expect biaslock.report().total() == Entries { biased: 3, locked: 1, nested: 4 }
}

test "classes are listed as they were defined, whichever was used first" {
  p = biaslock.define_class("P")
  _ = biaslock.define_class("Q", Thresholds { rebias_at: 0 })
  r = biaslock.define_class("R", Thresholds { ordinary_at: 1 })
  two_threads((edit a, edit b) => {
    z = a.create(r, 0)
    x = a.create(p, 0)
    visit_all(edit a, [z, z, x, x, x, x, x])
    a.blocking(() => visit_all(edit b, [z]))
    expect a.has_bias(x)
  })

  classes = biaslock.report().classes
  expect classes.map(class => class.name) == ["P", "Q", "R"]
  expect classes.map(class => class.policy) == [:biased, :rebiased, :ordinary]
  expect classes.map(class => class.revocations) == [0, 0, 1]
  expect classes.map(class => class.entries)
    == [Entries { biased: 4, locked: 1 }, Entries {}, Entries { biased: 1, locked: 2 }]
}

test "the report's last line adds up the entries and checkpoints so far" {
  expect "{biaslock.report()}" == """
    class  policy  revocations  biased  locked  nested
    Avoided 0 of 0 locks, for 0 checkpoints.
    """

  x = new_object()
  Thread<Int>.attach(checkpoint_every: 3, (edit a) => {
    visit_all(edit a, [x, x, x])
    a.publish_counts()
    expect "{biaslock.report()}".ends_with("\nAvoided 2 of 3 locks, for 0 checkpoints.")
    visit_all(edit a, [x])
  })

  expect "{biaslock.report()}".ends_with("\nAvoided 3 of 4 locks, for 1 checkpoint.")
}
