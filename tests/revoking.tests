import biaslock { Locks, Object, Thread }
import sim
import tasks
import ./helpers { enter_all, new_object, new_objects }

with Locks = biaslock.new<Int>()

// Runs `own` as a thread, and has a second thread ask for the object a second later. Returns the
// whole seconds from the start until that one got in, and the value that it found.
fn request<E>(object: Object, own: fn(edit Thread<Int>) fails E) -> (Int, Int) {
  sim.set_max_delay(0ms)
  start = Clock.monotonic()
  tasks.all(
    () => Thread<Int>.attach(checkpoint_every: 4, work: own),
    () => Thread<Int>.attach((edit thread) => {
      _ = tasks.sleep(1s)
      thread.enter(object)
      ((Clock.monotonic() - start).seconds(), thread.value(object))
    }),
  ).1
}

// Stands for a stretch of computing, in which the thread doesn't surrender anything.
fn compute(time: Duration) { _ = tasks.sleep(time) }

test "a running owner answers at its next checkpoint" {
  object = new_object()
  expect request(object, (edit owner) => {
    enter_all(edit owner, [object])
    compute(5s)
    enter_all(edit owner, [object])
    owner.checkpoint()
    compute(1h)
  }) == (5, 2)
}

test "an owner that keeps entering objects reaches a checkpoint by itself" {
  objects = new_objects(2)
  expect request(objects[0], (edit owner) => {
    enter_all(edit owner, [objects[0]])
    for _ in 0..100 {
      compute(10s)
      enter_all(edit owner, [objects[1]])
    }
  }) == (40, 1)
}

test "a sleeping owner doesn't keep a requester waiting" {
  object = new_object()
  expect request(object, (edit owner) => {
    enter_all(edit owner, [object])
    _ = owner.blocking(() => tasks.sleep(1h))
  }) == (1, 1)
}

test "an owner answers before it blocks or exits" {
  object = new_object()
  blocks = each(true, false)
  expect request(object, (edit owner) => {
    enter_all(edit owner, [object])
    compute(5s)
    if blocks { _ = owner.blocking(() => tasks.sleep(1h)) }
  }) == (5, 1)
}

test "an owner that's inside keeps the object through checkpoints and sleeps, until its last exit" {
  object = new_object()
  blocks = each(true, false)
  expect request(object, (edit owner) => {
    for _ in 0..3 { owner.enter(object) }
    for depth in reverse 1..=3 {
      if blocks { _ = owner.blocking(() => tasks.sleep(10s)) } else { compute(10s) }
      if not blocks { owner.checkpoint() }
      expect owner.depth(object) == depth
      owner.value(object) += 1
      owner.leave(object)
    }

    compute(1h)
  }) == (30, 3)
}

data Oops {}

test "a wait that fails leaves the thread as it was" {
  object = new_object()
  Thread<Int>.attach((edit thread) => {
    thread.enter(object)
    expect thread.blocking(() => if tasks.sleep(1s) is :woke { fail Oops {} }) fails Oops {}
    expect thread.depth(object) == 1
  })
}

test "a requester that runs out of time isn't inside, and can try again" {
  object = new_object()
  Thread<Int>.attach((edit owner) => {
    owner.enter(object)
    Thread<Int>.attach((edit other) => {
      expect owner.blocking(
        () => tasks.limit_waits(1s, () => other.enter(object))
      ) fails :interrupted
      expect other.depth(object) == 0

      owner.leave(object)
      enter_all(edit other, [object])
    })
  })
}

test "a request for an earlier bias doesn't end a new one" {
  object = new_object()
  Thread<Int>.attach((edit owner) => Thread<Int>.attach((edit other) => {
    owner.enter(object)
    expect tasks.limit_waits(1s, () => other.enter(object)) fails :interrupted
    owner.checkpoint()
    expect tasks.limit_waits(1s, () => other.enter(object)) fails :interrupted
    owner.leave(object)

    enter_all(edit owner, [object])
    expect owner.has_bias(object)
    owner.checkpoint()
    expect owner.has_bias(object)
  }))
}

test "two owners that want each other's idle objects both get them" {
  objects = new_objects(2)
  simulate(only: [], () => tasks.each_index(2, i => Thread<Int>.attach((edit thread) => {
    enter_all(edit thread, [objects[i]])
    compute(1s)
    enter_all(edit thread, [objects[1 - i]])
  })))

  expect request(objects[0], (edit _) => {}).1 == 2
}
