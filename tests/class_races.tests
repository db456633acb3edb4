// Threads change an object's class while others ask for it, and the simulation switches between
// them at each of their locks. A run in which any thread waits forever fails too.

import biaslock { Class, Locks, Object, Thread, Thresholds }
import cores
import tasks

type Which = Int where 0 <= it < 3
type Action = update | move_to(Which) | give_up_soon | wait | sleep
type Script = List<Action> where it.size <= 5

// The object starts in the first of these, and is never biased once it has been in the last.
const all_thresholds: [Thresholds; 3] = [
  Thresholds { rebias_at: 1, object_ordinary_at: 3 },
  Thresholds { object_ordinary_at: 1 },
  Thresholds { ordinary_at: 0 },
]

// Keeps its own account of who is inside, of the object's class, and of the entries in each.
locked port Witness = Observed { arrive, depart, move_to, has_ordinary_lock, entries }

type Observed {
  is_occupied: Bool = false,
  which: Which = 0,
  was_ever_ordinary: Bool = false,
  counts: [Int; 3] = [0; 3],
}

// Returns false if another thread is inside, or the value isn't the last one that was written.
fn Observed.arrive(edit self, value: Int) -> Bool {
  @counts[@which] += 1
  not replace(edit @is_occupied, true) and value == @counts.sum() - 1
}

fn Observed.depart(edit self) { @is_occupied = false }

fn Observed.move_to(edit self, which: Which) {
  @which = which
  if which == 2 { @was_ever_ordinary = true }
}

fn Observed.has_ordinary_lock(self) -> Bool { @was_ever_ordinary }

fn Observed.entries(self, which: Int) -> Int { @counts[which] }

with Locks = biaslock.new<Int>(), Witness = Observed {}

fn arrive(edit thread: Thread<Int>, object: Object) {
  expect Witness.arrive(thread.value(object)) and thread.depth(object) == 1
  expect not (Witness.has_ordinary_lock() and thread.has_bias(object))
  thread.value(object) += 1
}

fn perform(edit thread: Thread<Int>, object: Object, classes: [Class], action: Action) {
  patience = if action == :give_up_soon { 1ms } else { forever }
  tasks.limit_waits(patience, () => thread.enter(object)) catch :interrupted { return }
  arrive(edit thread, object)
  match action {
    :update | :give_up_soon => {}
    :move_to(which) => {
      thread.set_class(object, classes[which])
      Witness.move_to(which)
    }
    :wait => {
      Witness.depart()
      _ = thread.wait(object, 1ms)
      arrive(edit thread, object)
    }
    :sleep => _ = thread.blocking(() => tasks.sleep(2ms))
  }

  Witness.depart()
  thread.leave(object)
}

fn race(scripts: [Script; 3]) {
  classes = all_thresholds.map(thresholds => biaslock.define_class("", thresholds))
  object = Thread<Int>.attach((edit thread) => thread.create(classes[0], 0))
  simulate(only: [], () => cores.each(3, who => {
    Thread<Int>.attach(checkpoint_every: 2, work: (edit thread) => {
      for action in scripts[who] { perform(edit thread, object, classes, action) }
    })
  }))

  for which, class in biaslock.report().classes {
    expect class.entries.biased + class.entries.locked == Witness.entries(which)
    expect class.revocations <= [3, 1, 0][which]
  }
}

test "each entry is reported in the class that it found, however the threads race" {
  race([
    [:update, :move_to(1), :update, :move_to(0), :sleep],
    [:sleep, :move_to(2), :give_up_soon, :move_to(0), :update],
    [:give_up_soon, :update, :move_to(1), :update, each(Action.update, :wait)],
  ])
}

test "threads with any scripts report each entry in its class" (a: Script, b: Script, c: Script) {
  race([a, b, c])
}

// The request comes before the change or after it, and may be counted after it either way.
test "a revocation that has begun counts for the old class, and by the old class's threshold" {
  p = biaslock.define_class("P", Thresholds { object_ordinary_at: 1 })
  q = biaslock.define_class("Q", Thresholds { object_ordinary_at: none })
  Thread<Int>.attach((edit owner) => {
    object = owner.create(p, 0)
    owner.enter(object)
    (_, got_bias) = simulate(
      only: [],
      () => tasks.all(
        () => {
          owner.set_class(object, q)
          owner.leave(object)
        },
        () => Thread<Int>.attach((edit requester) => {
          requester.enter(object)
          requester.has_bias(object)
        }),
      ),
    )

    expect biaslock.report().classes.map(class => class.revocations) == [Int(not got_bias), 0]
  })
}

// The mover may see the new policy before the thread that caused it has told anyone.
test "a thread that has seen ordinary locks and run a checkpoint never moves an object out of them" {
  (p, q) = (biaslock.define_class("P", Thresholds { ordinary_at: 1 }), biaslock.define_class("Q"))
  Thread<Int>.attach((edit owner) => {
    (object, other) = (owner.create(p, 0), owner.create(p, 0))
    owner.visit(other, (edit _) => {})
    owner.blocking(() => simulate(only: [], () => cores.each(2, who => {
      Thread<Int>.attach((edit thread) => {
        if who == 0 {
          return thread.visit(other, (edit _) => {})
        }

        thread.enter(object)
        was_ordinary = biaslock.policy(p) == :ordinary
        thread.checkpoint()
        thread.set_class(object, q)
        thread.leave(object)
        thread.enter(object)
        expect not (was_ordinary and thread.has_bias(object))
      })
    })))
  })
}
