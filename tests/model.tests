// Compares the package with a plain model of SPEC.md. Three threads take turns, and each is blocked
// when it isn't its turn, so every result and count is known exactly. races.tests has them overlap.
// A wait here always times out, and wait_model.tests has those that are notified.

import biaslock { CantEnter, Class, Entries, Locks, NotInside, Object, Policy, Thread, Thresholds }
import random
import tasks

with Locks = biaslock.new<Int>()

type Who = Int where 0 <= it < 3
type Count = Int where 0 <= it <= 4
type Action = enter | leave | visit | remove | create | wait | notify | move_to_a | move_to_b

// `which` picks among the objects that have been made so far, or for `create` among the classes.
data Step { who: Who, action: Action, which: u16 }
type Outcome = done | saw(Int) | refused(CantEnter) | not_inside

data ModelObject {
  class: Int,
  value: Int = 0,
  favors: Int? = none,
  revocations: Int = 0,
  has_own_lock: Bool = false,
  is_removed: Bool = false,

  // A thread is listed once for each entry that it hasn't left.
  inside: List<Int> = [],
}

data ModelClass { policy: Policy, revocations: Int = 0, entries: Entries = Entries {} }

// `thresholds` is in the same order as `classes`.
data Model { thresholds: List<Thresholds>, objects: List<ModelObject>, classes: List<ModelClass> }

fn Model.new(thresholds: [Thresholds]) -> Model {
  classes = thresholds.map(limits => {
    policy: Policy = if limits.ordinary_at == 0 {
      :ordinary
    } else if limits.rebias_at == 0 {
      :rebiased
    } else {
      :biased
    }

    ModelClass { policy }
  })

  Model { thresholds, objects: [], classes }
}

fn Model.end_threads(edit self) {
  for edit object in @objects {
    object.favors = none
    object.inside.clear()
  }
}

fn Model.revoke(edit self, which: Int) {
  number = @objects[which].class
  limits = @thresholds[number]
  @objects[which].favors = none
  if limits.object_ordinary_at is some(threshold) {
    @objects[which].revocations += 1
    if @objects[which].revocations >= threshold { @objects[which].has_own_lock = true }
  }

  edit class = @classes[number]
  class.revocations += 1
  if class.revocations != limits.rebias_at and class.revocations != limits.ordinary_at { return }

  class.policy = if class.revocations == limits.ordinary_at { :ordinary } else { :rebiased }
  for edit object in @objects {
    if object.class == number { object.favors = none }
  }
}

fn Model.enter(edit self, who: Int, which: Int) -> Outcome {
  if @objects[which].is_removed { return :refused(:removed) }
  if @objects[which].favors is some(owner) and owner != who { @revoke(which) }

  edit object = @objects[which]
  edit class = @classes[object.class]
  if object.inside.any(other => other != who) { return :refused(:interrupted) }
  if object.inside.has(who) {
    class.entries.nested += 1
  } else if object.favors == who {
    class.entries.biased += 1
  } else {
    class.entries.locked += 1
    if class.policy != :ordinary and not object.has_own_lock { object.favors = who }
  }

  object.inside.push(who)
  :done
}

fn Model.perform(edit self, step: Step) -> Outcome {
  if step.action == :create {
    // Each starts with a value of its own, so that two can't be mixed up unnoticed.
    @objects.push(ModelObject { class: step.which % 2, value: 1000 * @objects.size })
    return :done
  }

  which = Int(step.which) % @objects.size
  if step.action is :enter | :visit {
    outcome = @enter(step.who, which)
    if step.action == :enter or outcome != :done { return outcome }
  }

  edit object = @objects[which]
  if not object.inside.has(step.who) { return :not_inside }
  if step.action == :notify { return :done }
  if step.action is :move_to_a | :move_to_b {
    class = Int(step.action == :move_to_b)
    if class == object.class { return :done }
    if @classes[object.class].policy == :ordinary { object.has_own_lock = true }
    (object.class, object.favors) = (class, none)
    return :done
  }

  if step.action == :wait {
    (object.favors, object.has_own_lock) = (none, true)
    @classes[object.class].entries.locked += 1
    return :done
  }

  if step.action == :visit { object.value += 1 }
  _ = object.inside.pop()
  value = object.value
  if step.action == :remove {
    object = ModelObject { class: object.class, is_removed: true }
  }

  if step.action == :leave { :done } else { :saw(value) }
}

// The package's side of the comparison.
data Real { classes: List<Class>, objects: List<Object> = [] }

fn Real.object(self, step: Step) -> Object { @objects[Int(step.which) % @objects.size] }

fn Real.perform(edit self, edit thread: Thread<Int>, step: Step) -> Outcome {
  tasks.limit_waits(1s, () => {
    match step.action {
      :create => @objects.push(thread.create(@classes[step.which % 2], 1000 * @objects.size))
      :enter => thread.enter(@object(step))
      :leave => thread.leave(@object(step))
      :wait => {
        wakeup = thread.wait(@object(step), Int(step.which % 3) * 1ms)
        expect wakeup == :timed_out
      }
      :notify => {
        picked = Int(thread.notify(@object(step))) + thread.notify_all(@object(step))
        expect picked == 0
      }
      :move_to_a => thread.set_class(@object(step), @classes[0])
      :move_to_b => thread.set_class(@object(step), @classes[1])
      :remove => return Outcome.saw(thread.remove(@object(step)))
      :visit => return thread.visit(@object(step), (edit value) => {
        value += 1
        Outcome.saw(value)
      })
    }

    Outcome.done
  }) catch failure {
    match failure {
      CantEnter(reason) => :refused(reason)
      NotInside(_) => :not_inside
    }
  }
}

fn expect_same_view(edit thread: Thread<Int>, who: Int, objects: [Object], model: Model) {
  thread.publish_counts()
  for which, object in objects {
    expect thread.depth(object) == model.objects[which].inside.count(other => other == who)
    expect thread.has_bias(object) == (model.objects[which].favors == who)
    if model.objects[which].inside.has(who) {
      expect thread.value(object) == model.objects[which].value
    } else {
      expect thread.value(object) fails NotInside {}
    }
  }
}

// Three new threads take the steps, and exit. Every object is compared once in `check_every` steps.
fn run_threads(edit real: Real, edit model: Model, steps: [Step], check_every: Int) {
  Thread<Int>.attach((edit a) => Thread<Int>.attach((edit b) => Thread<Int>.attach((edit c) => {
    for n, step in steps {
      outcome = match step.who {
        0 => b.blocking(() => c.blocking(() => real.perform(edit a, step)))
        1 => a.blocking(() => c.blocking(() => real.perform(edit b, step)))
        else => a.blocking(() => b.blocking(() => real.perform(edit c, step)))
      }

      expect outcome == model.perform(step)
      if n % check_every != 0 { continue }
      expect_same_view(edit a, 0, real.objects, model)
      expect_same_view(edit b, 1, real.objects, model)
      expect_same_view(edit c, 2, real.objects, model)
      expect model.classes == biaslock.report().classes.map(class => ModelClass {
        policy: class.policy,
        revocations: class.revocations,
        entries: class.entries,
      })
    }
  })))

  model.end_threads()
}

// Runs the steps on four objects and any that they make, and then has new threads visit them all.
// Class B has A's thresholds, unless `for_b` gives it others.
fn compare(thresholds: Thresholds, steps: [Step], check_every: Int = 1, for_b: Thresholds? = none) {
  both = [thresholds, for_b else thresholds]
  var model = Model.new(both)
  var real = Real { classes: both.map(limits => biaslock.define_class("", limits)) }
  first = [u16(0), 0, 0, 1].map(which => Step { who: 0, action: :create, which })
  run_threads(edit real, edit model, first + steps, check_every)

  last = List.filled_by(real.objects.size, n => Step { who: n % 3, action: :visit, which: u16(n) })
  run_threads(edit real, edit model, last, check_every)
}

test "any steps agree with the model" (rebias_at: Count, ordinary_at: Count, steps: List<Step>) {
  compare(Thresholds { rebias_at, ordinary_at, object_ordinary_at: each(none, 1, 2) }, steps)
}

// Generated lists are short, and soon remove their objects, so few get through every threshold.
fn long_run(seed: Int) -> List<Step> {
  var rng = random.new(seed)
  List.filled_by(150, n => {
    actions: [Action] = if n < 130 { [:enter, :leave, :leave, :visit, :visit] } else { Action.all }
    Step { who: rng.below(3), action: actions[rng.below(actions.size)], which: u16(rng.below(4)) }
  })
}

test "long runs agree with the model" {
  compare(
    Thresholds { rebias_at: 2, ordinary_at: 4, object_ordinary_at: none },
    long_run(each(0..20)),
  )
  expect biaslock.report().classes[0].policy == :ordinary
}

test "long runs agree with the model when objects get locks of their own" {
  thresholds = Thresholds { rebias_at: 2, ordinary_at: 7, object_ordinary_at: each(1, 2, 3) }
  compare(thresholds, long_run(each(0..20)))
}

// Each object is mostly visited, and now and then moved, so it takes its count back and forth.
fn migrations(seed: Int) -> List<Step> {
  var rng = random.new(seed), steps = List<Step>()
  plans: [List<Action>] = [
    [:visit],
    [:visit],
    [:visit, :visit],
    [:enter, :move_to_a, :visit, :leave],
    [:enter, :move_to_b, :visit, :leave],
    [:enter, :move_to_b, :move_to_a, :leave],
    [:enter, :move_to_b],
    [:leave, :leave],
  ]
  for _ in 0..80 {
    (who, which) = (rng.below(3), u16(rng.below(4)))
    for action in plans[rng.below(plans.size)] { steps.push(Step { who, action, which }) }
  }

  steps
}

test "objects that move between classes with different thresholds agree with the model" {
  set_time_limit(120s)
  for_a = Thresholds { rebias_at: 3, ordinary_at: each(6, 40), object_ordinary_at: each(none, 4) }
  for_b = Thresholds { rebias_at: 2, ordinary_at: each(0, 9), object_ordinary_at: each(none, 1, 2) }
  compare(for_a, migrations(each(0..8)), for_b: for_b)
}

// Returns steps that come in bursts, in which a thread does one thing to many objects. So pages
// fill, are shared out, empty and are used again, and a thread gets inside many objects at once.
fn bursts(seed: Int, count: Int) -> List<Step> {
  var rng = random.new(seed), steps = List<Step>(), made = 4
  plans: [List<Action>] = [
    [:visit],
    [:visit],
    [:enter],
    [:enter, :enter, :leave],
    [:leave],
    [:enter, :remove],
    [:enter, :notify, :wait, :leave],
    [:enter, :move_to_a, :leave],
    [:enter, :move_to_b, :leave],
  ]
  for _ in 0..count {
    who: Who = rng.below(3)
    size = rng.between(1, 150)
    if rng.chance(0.3) {
      is_short_lived = rng.chance(0.5)
      class = u16(rng.below(2))
      for _ in 0..size {
        steps.push(Step { who, action: :create, which: class })
        if is_short_lived {
          for action in [Action.enter, :remove] {
            steps.push(Step { who, action, which: u16(made) })
          }
        }

        made += 1
      }
    } else {
      plan = plans[rng.below(plans.size)]
      (start, stride) = (rng.below(made), [1, 1, 4, 37, made - 1][rng.below(5)])
      for n in 0..size {
        for action in plan {
          steps.push(Step { who, action, which: u16((start + n * stride) % made) })
        }
      }
    }
  }

  steps
}

test "hundreds of objects that come and go agree with the model" {
  set_time_limit(120s)
  (rebias_at, ordinary_at) = each((20, 40), (150, 400), (100_000, 100_000))
  thresholds = Thresholds { rebias_at, ordinary_at, object_ordinary_at: each(none, 2) }
  compare(thresholds, bursts(each(0..6), 40), check_every: 97)
}
