// Three threads take turns without blocking, so requests pile up until an owner chooses to answer.
// model.tests has the case where they're answered at once.

import biaslock { Locks, Object, Thread, Thresholds }
import random
import tasks

with Locks = biaslock.new<Int>()

type Action = enter | leave | checkpoint | block

// `favors` is the thread that was granted the object's bias, until another asks for it.
data Watched { object: Object, favors: Int? = none, revocations: Int = 0 }

fn Watched.perform(edit self, edit thread: Thread<Int>, who: Int, action: Action) {
  match action {
    :enter => {
      if @favors is some(owner) and owner != who {
        @favors = none
        @revocations += 1
      }

      had_bias = thread.has_bias(@object)
      tasks.limit_waits(1s, () => thread.enter(@object)) catch :interrupted { return }
      if thread.has_bias(@object) and not had_bias { @favors = who }
    }
    :leave => if thread.depth(@object) > 0 { thread.leave(@object) }
    :checkpoint => thread.checkpoint()
    :block => thread.blocking(() => {})
  }

  if @favors == who { expect thread.has_bias(@object) }
}

test "a bias lasts until another thread asks for it, which counts as one revocation" {
  var rng = random.new(each(0..20))
  class = biaslock.define_class("Point", Thresholds {
    rebias_at: 1000,
    ordinary_at: 1000,
    object_ordinary_at: none,
  })

  Thread<Int>.attach((edit a) => Thread<Int>.attach((edit b) => Thread<Int>.attach((edit c) => {
    var objects = List.filled_by(2, _ => Watched { object: a.create(class, 0) })
    actions: [Action] = [:enter, :enter, :leave, :leave, :leave, :checkpoint, :block]
    for _ in 0..500 {
      edit watched = objects[rng.below(objects.size)]
      action = actions[rng.below(actions.size)]
      match rng.below(3) {
        0 => watched.perform(edit a, 0, action)
        1 => watched.perform(edit b, 1, action)
        else => watched.perform(edit c, 2, action)
      }
    }

    revocations = biaslock.report().classes[0].revocations
    expect revocations == objects.sum(watched => watched.revocations) and revocations > 0
  })))
}
