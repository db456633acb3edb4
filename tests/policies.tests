import biaslock { Class, Entries, Locks, Object, Thread, Thresholds }
import ./helpers { enter_all, new_object, revocations, two_threads, visit_all }

with Locks = biaslock.new<Int>()

fn biased_objects(edit owner: Thread<Int>, class: Class, count: Size) -> List<Object> {
  objects = List.filled_by(count, _ => owner.create(class, 0))
  enter_all(edit owner, objects)
  objects
}

test "an object favors its first user and not its maker, and then whoever asked for it" {
  two_threads((edit ann, edit bo) => {
    object = ann.create(biaslock.define_class("Point"), 0)
    enter_all(edit bo, [object])
    expect bo.has_bias(object) and not ann.has_bias(object)

    bo.blocking(() => enter_all(edit ann, [object]))
    expect ann.has_bias(object) and not bo.has_bias(object)
  })
}

test "a class is rebiased at its threshold, and the rest of it then moves without counting" {
  moving = biaslock.define_class("Message", Thresholds { rebias_at: 3, ordinary_at: 4 })
  settled = biaslock.define_class("Point", Thresholds { rebias_at: 1, ordinary_at: 2 })
  two_threads((edit ann, edit bo) => {
    messages = biased_objects(edit ann, moving, 200)
    points = biased_objects(edit ann, settled, 5)
    ann.blocking(() => {
      enter_all(edit bo, messages[..2])
      expect biaslock.policy(moving) == :biased
      enter_all(edit bo, messages[2..3])
      expect biaslock.policy(moving) == :rebiased
      enter_all(edit bo, messages[..100])
    })

    // Ann has now heard, and has given up those that Bo didn't take while she was blocked.
    expect not messages.any(message => ann.has_bias(message))
    enter_all(edit bo, messages[100..])
    expect messages.all(message => bo.has_bias(message))
    expect biaslock.policy(moving) == :rebiased

    expect points.all(point => ann.has_bias(point)) and biaslock.policy(settled) == :biased
  })
}

test "an object with no threshold takes its class to ordinary locks, even for later threads" {
  class = biaslock.define_class("Queue", Thresholds {
    rebias_at: 2,
    ordinary_at: 4,
    object_ordinary_at: none,
  })

  two_threads((edit ann, edit bo) => {
    objects = biased_objects(edit ann, class, 2)
    ann.enter(objects[1])
    for expected in [:biased, :rebiased, :rebiased, biaslock.Policy.ordinary] {
      if ann.has_bias(objects[0]) {
        ann.blocking(() => enter_all(edit bo, objects[..1]))
      } else {
        bo.blocking(() => enter_all(edit ann, objects[..1]))
      }

      expect biaslock.policy(class) == expected
    }

    // She was inside the other object through both changes, and still is.
    expect ann.depth(objects[1]) == 1
    ann.leave(objects[1])
    Thread<Int>.attach((edit cy) => {
      enter_all(edit cy, objects)
      expect not objects.any(
        object => ann.has_bias(object) or bo.has_bias(object) or cy.has_bias(object)
      )
    })
  })
}

test "a class's ordinary locks bind a thread from the checkpoint at which it hears of them" {
  p = biaslock.define_class("P", Thresholds { ordinary_at: 1 })
  (x, y, z) = (new_object(p), new_object(p), new_object(p))
  Thread<Int>.attach((edit a) => {
    visit_all(edit a, [x])
    two_threads((edit b, edit c) => {
      visit_all(edit b, [y])
      b.blocking(() => visit_all(edit c, [y, z]))
      expect not c.has_bias(y) and not c.has_bias(z)
    })

    visit_all(edit a, [z])
    expect a.has_bias(x) and a.has_bias(z)
    a.checkpoint()
    visit_all(edit a, [z])
    expect not a.has_bias(x) and not a.has_bias(z)
  })

  expect biaslock.policy(p) == :ordinary and revocations() == [1]
  expect biaslock.report().total() == Entries { locked: 6 }
}
