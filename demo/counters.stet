import biaslock { Locks, Thread }
import cores

fn main() {
  with Locks = biaslock.new<Int>() {  // Each object holds an Int. A runtime would use its own type.
    class = biaslock.define_class("Counter")
    total = Thread<Int>.attach((edit thread) => thread.create(class, 0))

    cores.each(4, _ => Thread<Int>.attach((edit thread) => {
      // Only the first of these visits takes a lock.
      mine = thread.create(class, 0)
      for _ in 0..100_000 {
        thread.visit(mine, (edit count) => { count += 1 })
      }

      counted = thread.visit(mine, (edit count) => count)

      // All four threads share `total`, and only one is inside it at a time.
      thread.enter(total)
      thread.value(total) += counted
      thread.leave(total)
    }))

    sum = Thread<Int>.attach((edit thread) => thread.visit(total, (edit count) => count))
    entries = biaslock.report().total()
    Console.print("The total is {sum}.")
    Console.print("{entries.biased} entries took no lock, and {entries.locked} took one.")
  }
}
