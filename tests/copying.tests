// In a unit of work, whatever crosses a lock is copied. These see that a thread's table doesn't
// cross one without need, since each such call would then cost as much as the table is large.

import biaslock { Class, Locks, Object, Thread, Thresholds }
import sim
import tasks
import ./helpers { visit_all }

with Locks = biaslock.new<Int>()

// Returns the bytes that a unit of work allocates, to take this many objects from a blocked owner.
fn cost_of_taking(count: Size) -> Int {
  class = biaslock.define_class("Message")
  Thread<Int>.attach((edit owner) => {
    objects = List.filled_by(count, _ => owner.create(class, 0))
    visit_all(edit owner, objects)
    owner.blocking(() => tasks.isolated(() => Thread<Int>.attach((edit thread) => {
      sim.bytes_allocated(() => visit_all(edit thread, objects))
    })))
  })
}

test "taking four times as many objects from a blocked owner costs about four times as much" {
  expect cost_of_taking(4000) < 5 * cost_of_taking(1000)
}

// Where an object is when the thread comes to it. In none of these does it have to wait.
type Source = unused | own | ordinary | exited_owner | blocked_owner | removed
type Call = visit | enter_and_leave | remove | create | checkpoint | publish_counts

fn perform(edit thread: Thread<Int>, call: Call, class: Class, object: Object) {
  match call {
    :visit => visit_all(edit thread, [object])
    :enter_and_leave => {
      for _ in 0..2 { thread.enter(object) }
      for _ in 0..2 { thread.leave(object) }
    }
    :remove => {
      thread.enter(object)
      _ = thread.remove(object)
    }
    :create => _ = thread.create(class, 0)
    :checkpoint => thread.checkpoint()
    :publish_counts => thread.publish_counts()
  }
}

// Returns the bytes that one call allocates, in a unit of work whose thread has `held` objects.
fn cost_of(call: Call, source: Source, held: Size) -> Int {
  with Locks = biaslock.new<Int>() {
    private = biaslock.define_class("Private")
    class = biaslock.define_class("Message", Thresholds {
      ordinary_at: if source == :ordinary { 0 } else { 9 },
    })

    Thread<Int>.attach((edit owner) => {
      object = owner.create(class, 0)
      match source {
        :exited_owner => Thread<Int>.attach((edit brief) => visit_all(edit brief, [object]))
        :blocked_owner => visit_all(edit owner, [object])
        :removed => perform(edit owner, :remove, class, object)
        :unused | :own | :ordinary => {}
      }

      owner.blocking(() => tasks.isolated(() => Thread<Int>.attach((edit thread) => {
        visit_all(edit thread, List.filled_by(held, _ => thread.create(private, 0)))
        if source == :own { visit_all(edit thread, [object]) }
        sim.bytes_allocated(() => perform(edit thread, call, class, object) catch :removed {})
      })))
    })
  }
}

test "a call that has nothing to wait for costs no more for a thread that has many objects" {
  (call, source) = (each(Call.all), each(Source.all))

  // One copy of the table would be 16 bytes for each object.
  expect cost_of(call, source, 1000) < cost_of(call, source, 10) + 1000
}
