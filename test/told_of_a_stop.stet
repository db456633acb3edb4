// A real thread is told that a gate is lost, and at once takes other objects of its stopped owner.

import biaslock { Class, Locks, Object, Thread }
import cores
import tasks

locked port Gates = Entered { add, count }

type Entered { gates: Int = 0 }

fn Entered.add(edit self) { @gates += 1 }

fn Entered.count(self) -> Int { @gates }

fn poll(is_done: fn() -> Bool) {
  while not is_done() and tasks.sleep(1ms) is :woke {}
}

fn revocations() -> List<Int> { biaslock.report().classes.map(class => class.revocations) }

// Panics while it's blocked inside the gate, once another thread has asked for that.
fn own_and_panic(round: Int, gate: Object, objects: [Object]) {
  tasks.isolated(() => Thread<Int>.attach((edit a) => {
    for object in objects {
      a.visit(object, (edit _) => {})
    }

    a.enter(gate)
    a.blocking(() => {
      Gates.add()
      poll(() => revocations()[0] == round)
      if tasks.sleep(50ms) is :woke { panic("this panic is part of the test") }
    })
  })) catch tasks.StopReport(_) {}
}

fn take_once_told(round: Int, gate: Object, objects: [Object]) {
  poll(() => Gates.count() == round)
  Thread<Int>.attach((edit b) => {
    b.enter(gate) catch :lost {
      for object in objects {
        b.visit(object, (edit _) => {})
      }

      return
    }

    panic("the gate wasn't lost")
  })
}

fn create(class: Class, count: Size) -> List<Object> {
  Thread<Int>.attach((edit thread) => List.filled_by(count, _ => thread.create(class, 0)))
}

fn main() {
  with Locks = biaslock.new<Int>(), Gates = Entered {} {
    (gates, points) = (biaslock.define_class("Gate"), biaslock.define_class("Point"))
    for round in 1..=2 {
      (gate, objects) = (create(gates, 1)[0], create(points, 10_000))
      cores.each(2, id => if id == 0 {
        own_and_panic(round, gate, objects)
      } else {
        take_once_told(round, gate, objects[9_900..])
      })

      Console.print("{biaslock.report()}")
      if revocations() != [round, 0] or biaslock.policy(points) != :biased {
        panic("the wrong requests counted as revocations")
      }
    }
  }
}
