// Compares the package with a plain model of SPEC.md. Three threads take turns, and each is blocked
// when it isn't its turn, so every result and count is known exactly. races.tests has them overlap.

import biaslock { CantEnter, Entries, Locks, NotInside, Object, Policy, Thread, Thresholds }
import random
import tasks

with Locks = biaslock.new<Int>()

type Who = Int where 0 <= it < 3
type Which = Int where 0 <= it < 4
type Count = Int where 0 <= it <= 4
type Action = enter | leave | visit | remove
data Step { who: Who, action: Action, which: Which }
type Outcome = done | saw(Int) | refused(CantEnter) | not_inside

data ModelObject {
  class: Int,
  value: Int = 0,
  favors: Int? = none,
  is_removed: Bool = false,

  // A thread is listed once for each entry that it hasn't left.
  inside: List<Int> = [],
}

data ModelClass { policy: Policy, revocations: Int = 0, entries: Entries = Entries {} }

data Model {
  rebias_at: Int,
  ordinary_at: Int,
  objects: List<ModelObject>,
  classes: List<ModelClass>,
}

fn Model.new(rebias_at: Int, ordinary_at: Int) -> Model {
  policy: Policy = if ordinary_at == 0 {
    :ordinary
  } else if rebias_at == 0 {
    :rebiased
  } else {
    :biased
  }

  objects = [0, 0, 0, 1].map(class => ModelObject { class })
  Model { rebias_at, ordinary_at, objects, classes: List.filled(2, ModelClass { policy }) }
}

fn Model.revoke(edit self, which: Int) {
  @objects[which].favors = none
  number = @objects[which].class
  edit class = @classes[number]
  class.revocations += 1
  if class.revocations != @rebias_at and class.revocations != @ordinary_at { return }

  class.policy = if class.revocations == @ordinary_at { :ordinary } else { :rebiased }
  for edit object in @objects {
    if object.class == number { object.favors = none }
  }
}

fn Model.enter(edit self, who: Int, which: Int) -> Outcome {
  if @objects[which].is_removed { return :refused(:removed) }
  if @objects[which].favors is some(owner) and owner != who { @revoke(which) }

  edit object = @objects[which]
  edit class = @classes[object.class]
  if object.inside.any(other => other != who) { return :refused(:interrupted) }
  if object.inside.has(who) {
    class.entries.nested += 1
  } else if object.favors == who {
    class.entries.biased += 1
  } else {
    class.entries.locked += 1
    if class.policy != :ordinary { object.favors = who }
  }

  object.inside.push(who)
  :done
}

fn Model.perform(edit self, step: Step) -> Outcome {
  if step.action is :enter | :visit {
    outcome = @enter(step.who, step.which)
    if step.action == :enter or outcome != :done { return outcome }
  }

  edit object = @objects[step.which]
  if not object.inside.has(step.who) { return :not_inside }
  if step.action == :visit { object.value += 1 }
  _ = object.inside.pop()
  value = object.value
  if step.action == :remove {
    object = ModelObject { class: object.class, is_removed: true }
  }

  if step.action == :leave { :done } else { :saw(value) }
}

fn perform(edit thread: Thread<Int>, action: Action, object: Object) -> Outcome {
  tasks.limit_waits(1s, () => {
    match action {
      :enter => thread.enter(object)
      :leave => thread.leave(object)
      :remove => return Outcome.saw(thread.remove(object))
      :visit => return thread.visit(object, (edit value) => {
        value += 1
        Outcome.saw(value)
      })
    }

    Outcome.done
  }) catch failure {
    match failure {
      CantEnter(reason) => :refused(reason)
      NotInside(_) => :not_inside
    }
  }
}

fn expect_same_view(edit thread: Thread<Int>, who: Int, objects: [Object], model: Model) {
  thread.publish_counts()
  for which, object in objects {
    expect thread.depth(object) == model.objects[which].inside.count(other => other == who)
    expect thread.has_bias(object) == (model.objects[which].favors == who)
  }
}

fn compare(rebias_at: Count, ordinary_at: Count, steps: [Step]) {
  var model = Model.new(rebias_at, ordinary_at)
  classes =
    ["A", "B"].map(name => biaslock.define_class(name, Thresholds { rebias_at, ordinary_at }))
  Thread<Int>.attach((edit a) => Thread<Int>.attach((edit b) => Thread<Int>.attach((edit c) => {
    objects = model.objects.map(object => a.create(classes[object.class], 0))
    for step in steps {
      object = objects[step.which]
      outcome = match step.who {
        0 => b.blocking(() => c.blocking(() => perform(edit a, step.action, object)))
        1 => a.blocking(() => c.blocking(() => perform(edit b, step.action, object)))
        else => a.blocking(() => b.blocking(() => perform(edit c, step.action, object)))
      }

      expect outcome == model.perform(step)
      expect_same_view(edit a, 0, objects, model)
      expect_same_view(edit b, 1, objects, model)
      expect_same_view(edit c, 2, objects, model)
      expect model.classes == biaslock.report().classes.map(class => ModelClass {
        policy: class.policy,
        revocations: class.revocations,
        entries: class.entries,
      })
    }
  })))
}

test "any steps agree with the model" (rebias_at: Count, ordinary_at: Count, steps: List<Step>) {
  compare(rebias_at, ordinary_at, steps)
}

// Generated lists are short, and soon remove their objects, so few get through both thresholds.
test "long runs agree with the model" {
  var rng = random.new(each(0..20))
  steps = List.filled_by(150, n => {
    actions: [Action] = if n < 130 { [:enter, :leave, :leave, :visit, :visit] } else { Action.all }
    Step { who: rng.below(3), action: actions[rng.below(actions.size)], which: rng.below(4) }
  })

  compare(2, 4, steps)
  expect biaslock.report().classes[0].policy == :ordinary
}
