// Threads wait and notify at once, and the simulation switches between them at each of their locks.
// A run in which any thread sleeps forever fails too.

import biaslock { CantEnter, Locks, Object, Thread, Thresholds }
import cores
import sim
import tasks
import ./helpers { new_object }

type Milliseconds = Int where 0 <= it <= 2
type Action = wait(Milliseconds) | give_up_soon | notify | notify_all | visit
type Script = List<Action> where it.size <= 4

// Keeps its own account of who is inside, of what the value should be, and of the picks.
locked port Witness = Observed { arrive, depart, count, totals }

data Totals { entries: Int = 0, picked: Int = 0, notified: Int = 0, interrupted: Int = 0 }

type Observed { is_occupied: Bool = false, counts: Totals = Totals {} }

// Returns false if another thread is inside, or the value isn't the last one that was written.
fn Observed.arrive(edit self, value: Int) -> Bool {
  @counts.entries += 1
  not replace(edit @is_occupied, true) and value == @counts.entries - 1
}

fn Observed.depart(edit self) { @is_occupied = false }

fn Observed.count(edit self, more: Totals) {
  @counts.picked += more.picked
  @counts.notified += more.notified
  @counts.interrupted += more.interrupted
}

fn Observed.totals(self) -> Totals { @counts }

with Locks = biaslock.new<Int>(), Witness = Observed {}

fn arrive(edit thread: Thread<Int>, object: Object) {
  expect Witness.arrive(thread.value(object))
  thread.value(object) += 1
}

fn wait(edit thread: Thread<Int>, object: Object, timeout: Duration) {
  thread.enter(object)
  Witness.depart()
  wakeup = thread.wait(object, timeout)
  arrive(edit thread, object)
  expect thread.depth(object) == 2 and not thread.has_bias(object)
  expect timeout > 0s or wakeup == :timed_out
  expect timeout < forever or wakeup == :notified
  Witness.count(Totals { notified: Int(wakeup == :notified) })
  thread.leave(object)
}

fn perform(edit thread: Thread<Int>, object: Object, action: Action) {
  thread.enter(object)
  arrive(edit thread, object)
  match action {
    :wait(ms) => wait(edit thread, object, ms * 1ms)
    :give_up_soon => tasks.limit_waits(
      1ms,
      () => wait(edit thread, object, forever),
    ) catch :interrupted {
      expect thread.depth(object) == 0
      return Witness.count(Totals { interrupted: 1 })
    }
    :notify => Witness.count(Totals { picked: Int(thread.notify(object)) })
    :notify_all => Witness.count(Totals { picked: thread.notify_all(object) })
    :visit => _ = thread.blocking(() => tasks.sleep(1ms))
  }

  Witness.depart()
  thread.leave(object)
}

fn race(scripts: [Script; 3]) {
  object =
    new_object(biaslock.define_class("Monitor", Thresholds { object_ordinary_at: each(none, 2) }))
  simulate(only: [], () => cores.each(3, who => Thread<Int>.attach((edit thread) => {
    for action in scripts[who] { perform(edit thread, object, action) }
  })))

  // Only a thread that's interrupted can leave a pick unused.
  totals = Witness.totals()
  expect totals.picked - totals.interrupted <= totals.notified <= totals.picked
  entries = biaslock.report().total()
  expect entries.biased + entries.locked == totals.entries
}

test "each pick is answered once, though timeouts and deadlines race with it" {
  race([
    [:wait(1), :notify, :give_up_soon, :notify_all],
    [:wait(2), :wait(0), :notify, :wait(1)],
    [:notify, :visit, :notify_all, :wait(1)],
  ])
}

test "threads with any scripts lose no pick, and invent none" (a: Script, b: Script, c: Script) {
  race([a, b, c])
}

// The value counts those who have begun to wait. The first gives up or is stopped just as the one
// notify comes, and passes it on by hand only if its wait returns.
test "one notify reaches a patient sleeper, whenever the one ahead of it gives up" {
  (object, is_stopped) = (new_object(), each(false, true))
  sim.allow_panics(1)
  simulate(only: [], () => cores.each(3, who => match who {
    0 => tasks.isolated(() => Thread<Int>.attach((edit first) => {
      first.enter(object)
      first.value(object) = 1
      _ = tasks.all(
        () => {
          _ = tasks.limit_waits(
            if is_stopped { forever } else { 1s },
            () => first.wait(object),
          ) catch :interrupted {
            return
          }

          _ = first.notify(object)
          first.leave(object)
        },
        () => if is_stopped and tasks.sleep(1s) is :woke { panic("stopped") },
      )
    })) catch tasks.StopReport(_) {}
    1 => Thread<Int>.attach((edit second) => {
      enter_at(edit second, object, 1)
      second.value(object) = 2
      expect second.wait(object) == :notified
    })
    else => Thread<Int>.attach((edit notifier) => {
      _ = tasks.sleep(1s)
      enter_at(edit notifier, object, 2)
      expect notifier.notify(object)
    })
  }))
}

// Enters an object once it has a value, without ever being one of its sleepers.
fn enter_at(edit thread: Thread<Int>, object: Object, value: Int) {
  thread.enter(object)
  while thread.value(object) != value {
    thread.leave(object)
    _ = thread.blocking(() => tasks.sleep(100ms))
    thread.enter(object)
  }
}

test "nobody is left asleep on an object that's removed or lost, however late they came" {
  (object, is_stopped) = (new_object(), each(false, true))
  sim.allow_panics(1)
  simulate(
    only: [],
    () => cores.each(
      3,
      who => tasks.isolated(() => Thread<Int>.attach((edit thread) => {
        if who == 0 {
          thread.enter(object)
          _ = thread.wait(object, 1ms)
          _ = thread.notify(object)
          if is_stopped { panic("stopped") }
          _ = thread.remove(object)
          return
        }

        {
          thread.enter(object)
          loop {
            _ = thread.wait(object, if who == 1 { forever } else { 1ms })
          }
        } catch CantEnter(reason) {
          expect reason == (if is_stopped { :lost } else { :removed }) and thread.depth(object) == 0
        }
      })) catch tasks.StopReport(_) {
        expect who == 0 and is_stopped
      },
    ),
  )
}
