// A tiny runtime with two threads. Each has a counter that never leaves it, and both write in one
// journal. The first thread also fills a batch of parcels, which the second then takes over.

import biaslock { Locks, Thread, Thresholds }
import cores
import tasks

// What the runtime's objects hold.
type Value = number(Int) | lines(List<Text>)

fn increment(edit value: Value) {
  if edit value is :number(n) { n += 1 }
}

fn note(edit value: Value, line: Str) {
  if edit value is :lines(lines) { lines.push(line) }
}

fn main() {
  with Locks = biaslock.new<Value>() {
    counter_class = biaslock.define_class("Counter")
    parcel_class = biaslock.define_class("Parcel", Thresholds { rebias_at: 20, ordinary_at: 40 })
    journal_class = biaslock.define_class("Journal", Thresholds { ordinary_at: 0 })

    (journal, parcels) = Thread<Value>.attach(
      (edit thread) => (
        thread.create(journal_class, :lines([])),
        List.filled_by(1000, _ => thread.create(parcel_class, :number(0))),
      )
    )

    cores.each(2, id => Thread<Value>.attach((edit thread) => {
      // Only the first of these entries takes a lock.
      counter = thread.create(counter_class, :number(0))
      for _ in 0..100_000 { thread.visit(counter, increment) }

      // Every wait goes inside `blocking`, so that others can have this thread's objects meanwhile.
      if id == 1 { _ = thread.blocking(() => tasks.sleep(200ms)) }
      for parcel in parcels { thread.visit(parcel, increment) }
      if id == 0 { _ = thread.blocking(() => tasks.sleep(400ms)) }

      // `enter` and `leave` are for staying inside while doing other things, and they nest.
      thread.enter(journal)
      note(edit thread.value(journal), "thread {id} is done")
      thread.leave(journal)
    }))

    Console.print("{biaslock.report()}")
  }
}
