// Heaps that are provided inside each other. Only the last one can be attached to.

import biaslock { Entries, Locks, Object, Thread }
import runtime
import sim
import tasks
import ./helpers { read_value }

data WorkRan {}

// Says whether `attach` was refused, before its work could run.
fn is_refused<T: Copy + Owned>() -> Bool {
  sim.allow_panics(1000)
  tasks.isolated(() => Thread<T>.attach((edit _) => fail WorkRan {})) catch failure {
    return failure is tasks.StopReport(_)
      and runtime.last_stop() is some(stop)
      and stop.message.contains("one heap at a time")
  }

  false
}

fn use_text_heap() {
  Thread<Text>.attach((edit thread) => {
    name = thread.create(biaslock.define_class("Name"), "Gull")
    expect thread.visit(name, (edit text) => text == "Gull") and thread.has_bias(name)
  })

  expect biaslock.report().total() == Entries { locked: 1 }
}

test "a heap that another hides is refused, and works again once that one has ended" {
  with Locks = biaslock.new<Int>() {
    Thread<Int>.attach((edit a) => {
      x = a.create(biaslock.define_class("Counter"), 0)
      a.visit(x, (edit value) => { value = 7 })
      a.blocking(() => with Locks = biaslock.new<Text>() {
        expect is_refused<Int>()
        use_text_heap()
      })

      expect a.has_bias(x) and a.visit(x, (edit value) => value) == 7
      expect a.blocking(() => read_value<Int>(x)) == 7
    })
  }
}

test "of two heaps in one `with`, only the second can be attached to" {
  with Locks<Int> = biaslock.new<Int>(), Locks<Text> = biaslock.new<Text>() {
    expect is_refused<Int>()
    use_text_heap()
  }
}

type Kind = int | text | bool
type Nesting = List<Kind> where it.size <= 4

// Exactly the latest heap can be attached to, and a refusal doesn't show in its report.
fn try_each_kind(latest: Kind) {
  before = biaslock.report()
  expect is_refused<Int>() == (latest != :int)
  expect is_refused<Text>() == (latest != :text)
  expect is_refused<Bool>() == (latest != :bool)
  expect biaslock.report() == before
}

// Has an owner block in the latest heap while `wait` runs. It then has to find all as it left it.
fn block_in_heap<T: Copy + Owned + Equal>(value: T, wait: fn()) {
  class = biaslock.define_class("Kept")
  Thread<T>.attach((edit owner) => {
    (idle, entered) = (owner.create(class, value), owner.create(class, value))
    owner.visit(idle, (edit _) => {})
    owner.enter(entered)
    owner.blocking(wait)
    expect owner.has_bias(idle) and owner.has_bias(entered) and owner.depth(entered) == 1
    owner.leave(entered)
    for object in [idle, entered] { expect owner.blocking(() => read_value<T>(object)) == value }
  })

  report = biaslock.report()
  expect report.total() == Entries { locked: 4 } and report.classes[0].revocations == 2
}

// Provides a heap of each kind, one inside another, and tries to attach on the way in and out.
fn nest(latest: Kind, kinds: [Kind]) {
  try_each_kind(latest)
  kind = kinds.first() else return
  match kind {
    :int => with Locks = biaslock.new<Int>() { block_in_heap(7, () => nest(kind, kinds[1..])) }
    :text => with Locks = biaslock.new<Text>() {
      block_in_heap(Text("Gull"), () => nest(kind, kinds[1..]))
    }
    :bool => with Locks = biaslock.new<Bool>() { block_in_heap(true, () => nest(kind, kinds[1..])) }
  }

  try_each_kind(latest)
}

test "in any nest of heaps, only the latest is attached to, and none is harmed" (kinds: Nesting) {
  with Locks<Int> = biaslock.new<Int>(), Locks<Text> = biaslock.new<Text>() {
    with Locks = biaslock.new<Bool>() { nest(:bool, kinds) }
  }
}
