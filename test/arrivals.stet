// Lets a script's real threads wait for each other.

import tasks

// Counts the threads that have got to where the others expect them.
pub locked port Arrivals = Counter { add, count }

pub type Counter { threads: Int = 0 }

pub fn Counter.new() -> Counter { Counter {} }

pub fn Counter.add(edit self) { @threads += 1 }

pub fn Counter.count(self) -> Int { @threads }

pub fn wait_for(threads: Int) { poll(() => Arrivals.count() >= threads) }

pub fn poll(is_done: fn() -> Bool) {
  while not is_done() and tasks.sleep(1ms) is :woke {}
}
