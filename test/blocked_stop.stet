// A blocked thread is stopped under a CPU limit, with more objects than it can give back one at a
// time within that.

import biaslock { Locks, Thread }
import tasks

fn run_once() {
  class = biaslock.define_class("Point")
  objects =
    Thread<Int>.attach((edit thread) => List.filled_by(2_000_000, _ => thread.create(class, 0)))
  tasks.isolated(limits: tasks.Limits { cpu: :per_slice(100ms) }, () => {
    Thread<Int>.attach((edit a) => {
      for n, object in objects {
        a.visit(object, (edit value) => { value += 1 })
        if n % 10_000 == 0 { _ = tasks.yield_now() }
      }

      a.blocking(() => if tasks.sleep(1ms) is :woke { panic("this panic is part of the test") })
    })
  }) catch tasks.StopReport(_) {}

  _ = tasks.sleep(500ms)
  Thread<Int>.attach((edit b) => {
    for object in objects {
      if b.visit(object, (edit value) => value) != 1 { panic("an update was lost") }
    }
  })

  point = biaslock.report().classes[0]
  if point.policy != :biased or point.revocations != 0 { panic("a visit counted as a revocation") }
}

fn main() {
  for _ in 0..40 {
    with Locks = biaslock.new<Int>() { run_once() }
  }
}
