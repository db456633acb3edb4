// Heaps that are provided inside each other. Only the last one can be attached to.

import biaslock { Entries, Locks, Object, Thread }
import runtime
import sim
import tasks

// Says whether `attach` was refused, before its work could run.
fn is_refused<T: Copy + Owned>() -> Bool {
  sim.allow_panics(1000)
  tasks.isolated(
    () => Thread<T>.attach((edit _) => panic("the work ran"))
  ) catch tasks.StopReport(_) {
    return runtime.last_stop() is some(stop) and stop.message.contains("one heap at a time")
  }

  false
}

fn read_value<T: Copy + Owned>(object: Object) -> T {
  Thread<T>.attach((edit thread) => thread.visit(object, (edit value) => copy value))
}

fn use_text_heap() {
  Thread<Text>.attach((edit thread) => {
    name = thread.create(biaslock.define_class("Name"), "Gull")
    expect thread.visit(name, (edit text) => text == "Gull") and thread.has_bias(name)
  })

  expect biaslock.report().total() == Entries { locked: 1 }
}

test "a heap that another hides is refused, and works again once that one has ended" {
  with Locks = biaslock.new<Int>() {
    Thread<Int>.attach((edit a) => {
      x = a.create(biaslock.define_class("Counter"), 0)
      a.visit(x, (edit value) => { value = 7 })
      a.blocking(() => with Locks = biaslock.new<Text>() {
        expect is_refused<Int>()
        use_text_heap()
      })

      expect a.has_bias(x) and a.visit(x, (edit value) => value) == 7
      expect a.blocking(() => read_value<Int>(x)) == 7
    })
  }
}

test "of two heaps in one `with`, only the second can be attached to" {
  with Locks<Int> = biaslock.new<Int>(), Locks<Text> = biaslock.new<Text>() {
    expect is_refused<Int>()
    use_text_heap()
  }
}
