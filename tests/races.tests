// Three threads act at once, and the simulation switches between them at each of their locks. A run
// in which any thread waits forever fails too.

import biaslock { Locks, Object, Policy, Thread, Thresholds }
import cores
import tasks
import ./helpers { revocations, wear_out }

const threads = 3
const finished = tasks.Notify.new()

type Which = Int where 0 <= it < 2
type Action = update(Which) | visit(Which) | nest | give_up_soon(Which) | checkpoint | sleep
type Script = List<Action> where it.size <= 5

// Keeps its own account of who is inside, and of what each value should be.
locked port Witness = Observed { arrive, depart, finish, all_finished, entries, updates }

type Observed {
  inside: [List<Int>; 2] = [[], []],
  update_counts: [Int; 2] = [0, 0],
  entry_count: Int = 0,
  finished_count: Int = 0,
}

// Returns false if another thread is inside, or the value isn't the last one that was written.
fn Observed.arrive(edit self, who: Int, which: Which, value: Int) -> Bool {
  @inside[which].push(who)
  @entry_count += 1
  @update_counts[which] += 1
  @inside[which].all(other => other == who) and value == @update_counts[which] - 1
}

fn Observed.depart(edit self, which: Which) { _ = @inside[which].pop() }

fn Observed.finish(edit self) {
  @finished_count += 1
  finished.wake_all()
}

fn Observed.all_finished(self) -> Bool { @finished_count == threads }

fn Observed.entries(self) -> Int { @entry_count }

fn Observed.updates(self, which: Which) -> Int { @update_counts[which] }

with Locks = biaslock.new<Int>(), Witness = Observed {}

fn enter(edit thread: Thread<Int>, who: Int, objects: [Object], which: Which) {
  thread.enter(objects[which])
  expect Witness.arrive(who, which, thread.value(objects[which]))
  thread.value(objects[which]) += 1
}

fn leave(edit thread: Thread<Int>, objects: [Object], which: Which) {
  Witness.depart(which)
  thread.leave(objects[which])
}

fn perform(edit thread: Thread<Int>, who: Int, objects: [Object], action: Action) {
  match action {
    :update(which) => {
      enter(edit thread, who, objects, which)
      leave(edit thread, objects, which)
    }
    :visit(which) => expect thread.visit(objects[which], (edit value) => {
      was_alone = Witness.arrive(who, which, value)
      value += 1
      Witness.depart(which)
      was_alone
    })

    // Every thread takes the two in the same order, as it would any two locks.
    :nest => {
      for which in [Which(0), 1, 0] { enter(edit thread, who, objects, which) }
      _ = thread.blocking(() => tasks.sleep(2ms))
      expect thread.depth(objects[0]) == 2 and thread.depth(objects[1]) == 1
      for which in [Which(0), 1, 0] { leave(edit thread, objects, which) }
    }
    :give_up_soon(which) => {
      tasks.limit_waits(1ms, () => enter(edit thread, who, objects, which)) catch :interrupted {
        return
      }

      leave(edit thread, objects, which)
    }
    :checkpoint => thread.checkpoint()
    :sleep => _ = thread.blocking(() => tasks.sleep(1ms))
  }
}

fn race(scripts: [Script; threads], thresholds: Thresholds) {
  class = biaslock.define_class("Counter", thresholds)
  objects = Thread<Int>.attach((edit thread) => List.filled_by(2, _ => thread.create(class, 0)))
  simulate(only: [], () => cores.each(threads, who => {
    Thread<Int>.attach(checkpoint_every: 2, work: (edit thread) => {
      for action in scripts[who] { perform(edit thread, who, objects, action) }
      Witness.finish()

      // One thread exits. The others sleep until all are done, so they can't answer any mail.
      if who > 0 {
        expect thread.blocking(() => finished.wait_until(() => Witness.all_finished()))
      }
    })
  }))

  report = biaslock.report().classes[0]
  expect report.entries.biased + report.entries.locked + report.entries.nested == Witness.entries()
  expect report.revocations <= thresholds.ordinary_at
  expect (report.policy == :ordinary) == (report.revocations == thresholds.ordinary_at)
  expect (report.policy == :biased) == (report.revocations < thresholds.rebias_at)
  Thread<Int>.attach((edit thread) => {
    for which in [Which(0), 1] {
      expect thread.visit(objects[which], (edit value) => value) == Witness.updates(which)
    }
  })

  // Whatever the race did, each object has added exactly its threshold once it's worn out.
  threshold = thresholds.object_ordinary_at else return
  for object in objects { expect wear_out(object, rounds: threshold + 1) }
  expect revocations() == [objects.size * threshold]
}

test "threads that fight over two objects are kept apart, through both changes of policy" {
  thresholds = each(
    Thresholds { rebias_at: 1, ordinary_at: 2, object_ordinary_at: none },
    Thresholds { object_ordinary_at: none },
  )
  race(
    [
      [:update(0), :update(1), :sleep, :nest, :update(0)],
      [:update(1), :update(0), :give_up_soon(1), :checkpoint, :update(1)],
      [:nest, :give_up_soon(0), :update(0), :sleep, :update(1)],
    ],
    thresholds,
  )
}

test "visits are kept apart from entries and from each other" {
  race(
    [
      [:visit(0), :visit(0), :visit(1), :nest, :visit(0)],
      [:visit(1), :visit(1), :update(0), :visit(0), :visit(0)],
      [:update(0), :visit(0), :sleep, :visit(1), :visit(0)],
    ],
    each(
      Thresholds { rebias_at: 1, ordinary_at: 2, object_ordinary_at: none },
      Thresholds { object_ordinary_at: none },
    ),
  )
}

test "threads with any scripts are kept apart, and all finish" (a: Script, b: Script, c: Script) {
  race([a, b, c], Thresholds { rebias_at: 1, ordinary_at: 3, object_ordinary_at: none })
}

// The rebias makes some of the requests too late to count.
test "however threads race for an object, it adds just its threshold to its class's count" {
  race(
    [
      [:visit(0), :update(1), :sleep, :nest, :visit(0)],
      [:update(1), :give_up_soon(0), :visit(0), :checkpoint, :visit(1)],
      [:give_up_soon(1), :update(0), :nest, :sleep, :update(1)],
    ],
    Thresholds { rebias_at: each(1, 20), object_ordinary_at: each(1, 2, 3) },
  )
}

test "threads with any scripts keep to an object's threshold" (a: Script, b: Script, c: Script) {
  race([a, b, c], Thresholds { rebias_at: 1 })
}
