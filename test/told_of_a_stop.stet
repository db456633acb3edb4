// A real thread is told that a gate is lost, and at once takes other objects of its stopped owner.

import biaslock { Locks, Object, Thread }
import cores
import tasks
import ./arrivals { Arrivals, poll, wait_for }
import ../tests/helpers { crash, new_object, new_objects, revocations, visit_all }

// Panics while it's blocked inside the gate, once another thread has asked for that.
fn own_and_panic(round: Int, gate: Object, objects: [Object]) {
  tasks.isolated(() => Thread<Int>.attach((edit a) => {
    visit_all(edit a, objects)
    a.enter(gate)
    a.blocking(() => {
      Arrivals.add()
      poll(() => revocations()[0] == round)
      if tasks.sleep(50ms) is :woke { crash() }
    })
  })) catch tasks.StopReport(_) {}
}

fn take_once_told(round: Int, gate: Object, objects: [Object]) {
  wait_for(round)
  Thread<Int>.attach((edit b) => {
    b.enter(gate) catch :lost {
      visit_all(edit b, objects)
      return
    }

    panic("the gate wasn't lost")
  })
}

fn main() {
  with Locks = biaslock.new<Int>(), Arrivals = arrivals.Counter.new() {
    (gates, points) = (biaslock.define_class("Gate"), biaslock.define_class("Point"))
    for round in 1..=2 {
      (gate, objects) = (new_object(gates), new_objects(10_000, points))
      cores.each(2, id => if id == 0 {
        own_and_panic(round, gate, objects)
      } else {
        take_once_told(round, gate, objects[9_900..])
      })

      Console.print("{biaslock.report()}")
      if revocations() != [round, 0] or biaslock.policy(points) != :biased {
        panic("the wrong requests counted as revocations")
      }
    }
  }
}
