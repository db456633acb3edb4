// Compares waiting and notifying with a plain model of a monitor. Four threads each have a task,
// and one of them is given a step every 10 ms, which it skips if it's still blocked. No two
// timeouts or deadlines fall together, so every answer and its time is known exactly.

import biaslock { CantEnter, Locks, NotInside, Object, Thread, Thresholds, Wakeup }
import random
import sim
import tasks

with Locks = biaslock.new<Int>()

const threads = 4

type Who = Int where 0 <= it < threads
type Ticks = Int where 0 <= it <= 30
type Action = enter | leave | wait(Ticks) | notify | notify_all | remove

// `patience` sets the deadline of the step's task.
data Step { who: Who, action: Action, patience: Ticks }

fn timeout_ms(who: Who, ticks: Ticks) -> Int {
  if ticks == 0 { 0 } else { 10 * ticks + 1 + who }
}

fn Step.deadline_ms(self) -> Int { 10 * @patience + 5 + @who }

type Outcome = done | picked(Int) | woke(Wakeup) | refused(CantEnter) | not_inside

// A thread that's inside after a step adds 1 to the value, and `found` is what it found there.
data Answer { at_ms: Int, outcome: Outcome, depth: Int, found: Int? }

// A thread that's asleep or in line, and the outcome and depth that it will have if it gets in.
data Blocked {
  who: Who,
  deadline: Int,
  outcome: Outcome,
  depth: Int,
  timeout: Int? = none,
  passes_on: Bool = false,
}

data Monitor {
  now: Int = 0,
  value: Int = 0,
  is_removed: Bool = false,
  depths: [Int; threads] = [0; threads],
  line: List<Blocked> = [],
  sleepers: List<Blocked> = [],
  answers: List<List<Answer>> = List.filled(threads, []),
}

fn Monitor.answer(edit self, who: Who, outcome: Outcome) {
  found = if @depths[who] > 0 { some(replace(edit @value, @value + 1)) } else { none }
  @answers[who].push(Answer { at_ms: @now, outcome, depth: @depths[who], found })
}

fn Monitor.pick(edit self, most: Int, passes_on: Bool) -> Int {
  count = min(most, @sleepers.size)
  for _ in 0..count {
    sleeper = @sleepers.remove(0)
    @line.push(Blocked { ..sleeper, outcome: :woke(:notified), passes_on })
  }

  count
}

fn Monitor.perform(edit self, step: Step) {
  (who, depth) = (step.who, @depths[step.who])
  if (@line + @sleepers).any(other => other.who == who) { return }
  if depth == 0 and step.action != :enter { return @answer(who, :not_inside) }

  blocked = Blocked { who, deadline: @now + step.deadline_ms(), outcome: :done, depth: 1 }
  match step.action {
    :enter if @is_removed => @answer(who, :refused(:removed))
    :enter if depth == 0 => @line.push(blocked)
    :enter | :leave => {
      @depths[who] += if step.action == :enter { 1 } else { -1 }
      @answer(who, :done)
    }
    :wait(ticks) => {
      @depths[who] = 0
      timeout = @now + timeout_ms(who, ticks)
      @sleepers.push(Blocked { ..blocked, outcome: :woke(:timed_out), depth, timeout })
    }
    :notify => @answer(who, :picked(@pick(1, passes_on: true)))
    :notify_all => @answer(who, :picked(@pick(threads, passes_on: false)))
    :remove => {
      (@is_removed, @depths[who]) = (true, 0)
      @answer(who, :done)
      for other in @line.take() + @sleepers.take() { @answer(other.who, :refused(:removed)) }
    }
  }
}

fn Monitor.settle(edit self) {
  now = @now
  if @sleepers.find_where(sleeper => sleeper.timeout == now) is some(at) {
    @line.push(@sleepers.remove(at))
  }

  if @sleepers.find_where(sleeper => sleeper.deadline == now) is some(at) {
    @answer(@sleepers.remove(at).who, :refused(:interrupted))
  }

  if @line.find_where(waiter => waiter.deadline == now) is some(at) {
    waiter = @line.remove(at)
    @answer(waiter.who, :refused(:interrupted))
    if waiter.passes_on { _ = @pick(1, passes_on: true) }
  }

  if not @line.is_empty() and @depths.all(depth => depth == 0) {
    first = @line.remove(0)
    @depths[first.who] = first.depth
    @answer(first.who, first.outcome)
  }
}

// By this time, every deadline has passed.
fn end_ms(steps: [Step]) -> Int { 10 * (steps.size + 32) }

fn modeled(steps: [Step]) -> List<List<Answer>> {
  var monitor = Monitor {}
  for now in 0..end_ms(steps) {
    monitor.now = now
    if now % 10 == 0 and steps.get(now / 10) is some(step) { monitor.perform(step) }
    monitor.settle()
  }

  monitor.answers
}

fn perform(edit thread: Thread<Int>, object: Object, step: Step) -> Outcome {
  tasks.limit_waits(step.deadline_ms() * 1ms, () => {
    match step.action {
      :enter => thread.enter(object)
      :leave => thread.leave(object)
      :wait(ticks) => return Outcome.woke(thread.wait(object, timeout_ms(step.who, ticks) * 1ms))
      :notify => return Outcome.picked(Int(thread.notify(object)))
      :notify_all => return Outcome.picked(thread.notify_all(object))
      :remove => _ = thread.remove(object)
    }

    Outcome.done
  }) catch failure {
    match failure {
      CantEnter(reason) => :refused(reason)
      NotInside(_) => :not_inside
    }
  }
}

fn play(edit thread: Thread<Int>, who: Int, object: Object, steps: [Step]) -> List<Answer> {
  start = Clock.monotonic()
  var answers = List<Answer>()
  for n, step in steps {
    if step.who != who or answers.last() is some(last) and last.at_ms >= 10 * n { continue }
    _ = thread.blocking(() => tasks.sleep(start + n * 10ms - Clock.monotonic()))
    outcome = perform(edit thread, object, step)
    depth = thread.depth(object)
    found = if depth > 0 { some(thread.value(object)) } else { none }
    if depth > 0 { thread.value(object) += 1 }
    answers.push(Answer { at_ms: (Clock.monotonic() - start).ms(), outcome, depth, found })
  }

  _ = thread.blocking(() => tasks.sleep(start + end_ms(steps) * 1ms - Clock.monotonic()))
  answers
}

fn compare(steps: [Step]) {
  sim.set_max_delay(0ms)
  class = biaslock.define_class("Monitor", Thresholds { object_ordinary_at: none })
  object = Thread<Int>.attach((edit thread) => thread.create(class, 0))
  answers = tasks.map_index(
    threads,
    who => Thread<Int>.attach((edit thread) => play(edit thread, who, object, steps)),
  )
  expect answers == modeled(steps)
}

test "any steps agree with the model of a monitor" (steps: List<Step>) { compare(steps) }

// Generated steps seldom have several threads asleep, or a picked one that gives up. These are
// drawn with the model at hand, so that most of them are by a thread that can take them.
fn busy_run(seed: Int) -> List<Step> {
  var rng = random.new(seed), monitor = Monitor {}, steps = List<Step>()
  for n in 0..200 {
    who: Who = rng.below(threads)
    ticks: Ticks = [0, 3, 10, 30, 30][rng.below(5)]
    choices: [Action] = if monitor.depths[who] == 0 {
      [:enter]
    } else if n > 190 {
      [:remove]
    } else {
      [:enter, :leave, :wait(ticks), :wait(ticks), :wait(ticks), :notify, :notify, :notify_all]
    }

    steps.push(Step { who, action: choices[rng.below(choices.size)], patience: rng.below(31) })
    for ms in 0..10 {
      monitor.now = 10 * n + ms
      if ms == 0 { monitor.perform(steps[n]) }
      monitor.settle()
    }
  }

  steps
}

test "long runs agree with the model of a monitor" { compare(busy_run(each(0..100))) }
