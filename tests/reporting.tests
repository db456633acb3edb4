import biaslock { Entries, Locks, Object, Thread, Thresholds }

with Locks = biaslock.new<Int>()

// Enters twice, once inside the other, on each of `times` occasions.
fn use_nested(edit thread: Thread<Int>, object: Object, times: Int) {
  for _ in 0..times {
    for _ in 0..2 { thread.enter(object) }
    for _ in 0..2 { thread.leave(object) }
  }
}

test "the report shows the locking that each class avoided" {
  point = biaslock.define_class("Point")
  _ = biaslock.define_class("Unused")
  queue = biaslock.define_class("Queue", Thresholds { ordinary_at: 0 })
  Thread<Int>.attach((edit thread) => {
    use_nested(edit thread, thread.create(point, 0), 1500)
    use_nested(edit thread, thread.create(queue, 0), 7)
  })

  expect "{biaslock.report()}" == """
    class   policy    revocations  biased  locked  nested
    Point   biased              0   1,499       1   1,500
    Unused  biased              0       0       0       0
    Queue   ordinary            0       0       7       7
    Avoided 1,499 of 1,507 locks, for 2 checkpoints.
    """
}

test "a running thread's entries are reported once it publishes them, and only once" {
  class = biaslock.define_class("Point")
  Thread<Int>.attach((edit thread) => {
    object = thread.create(class, 0)
    use_nested(edit thread, object, 3)
    expect biaslock.report().total() == Entries {}

    thread.publish_counts()
    expect biaslock.report().total() == Entries { biased: 2, locked: 1, nested: 3 }
    use_nested(edit thread, object, 1)
  })

  expect biaslock.report().total() == Entries { biased: 3, locked: 1, nested: 4 }
}
