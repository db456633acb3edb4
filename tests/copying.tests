// In a unit of work, whatever crosses a lock is copied. These see that a thread's table doesn't
// cross one without need, since each such call would then cost as much as the table is large.

import biaslock { Locks, Object, Thread }
import sim
import tasks

with Locks = biaslock.new<Int>()

fn use_all(edit thread: Thread<Int>, objects: [Object]) {
  for object in objects {
    thread.visit(object, (edit _) => {})
  }
}

// Returns the bytes that a unit of work allocates, to take this many objects from a blocked owner.
fn cost_of_taking(count: Size) -> Int {
  class = biaslock.define_class("Message")
  Thread<Int>.attach((edit owner) => {
    objects = List.filled_by(count, _ => owner.create(class, 0))
    use_all(edit owner, objects)
    owner.blocking(() => tasks.isolated(() => Thread<Int>.attach((edit thread) => {
      sim.bytes_allocated(() => use_all(edit thread, objects))
    })))
  })
}

test "taking four times as many objects from a blocked owner costs about four times as much" {
  expect cost_of_taking(4000) < 5 * cost_of_taking(1000)
}
