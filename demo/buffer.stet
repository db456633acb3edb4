import biaslock { Locks, Object, Thread }
import cores

const capacity = 8

fn put(edit thread: Thread<Deque<Int>>, buffer: Object, item: Int) {
  thread.enter(buffer)

  // Test again after each wait, since another thread may have got in first.
  while thread.value(buffer).size == capacity { _ = thread.wait(buffer) }
  thread.value(buffer).push_back(item)
  _ = thread.notify_all(buffer)
  thread.leave(buffer)
}

fn get(edit thread: Thread<Deque<Int>>, buffer: Object) -> Int {
  thread.enter(buffer)
  loop {
    if thread.value(buffer).pop_front() is some(item) {
      _ = thread.notify_all(buffer)
      thread.leave(buffer)
      return item
    }

    _ = thread.wait(buffer)
  }
}

fn main() {
  with Locks = biaslock.new<Deque<Int>>() {
    class = biaslock.define_class("Buffer")
    buffer = Thread<Deque<Int>>.attach((edit thread) => thread.create(class, Deque()))

    cores.each(2, id => Thread<Deque<Int>>.attach((edit thread) => {
      if id == 0 {
        for item in 1..=1000 { put(edit thread, buffer, item) }
      } else {
        var sum = 0
        for _ in 0..1000 { sum += get(edit thread, buffer) }
        Console.print("{sum}")  // This prints 500500.
      }
    }))
  }
}
