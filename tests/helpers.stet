// What several tests and scripts need. None of these changes the simulation's timing.

import biaslock { Class, Object, Thread }
import tasks

// Objects are numbered from 0, and each holds its number. Unless `class` is given, they're in a new
// one with the default thresholds. A new thread makes them, so each call uses the next stripe.
pub fn new_objects(count: Size, class: Class? = none) -> List<Object> {
  chosen = class else biaslock.define_class("Counter")
  Thread<Int>.attach((edit thread) => List.filled_by(count, n => thread.create(chosen, n)))
}

pub fn new_object(class: Class? = none) -> Object { new_objects(1, class)[0] }

// Returns what a new thread finds in an object.
pub fn read_value<T: Copy + Owned>(object: Object) -> T {
  Thread<T>.attach((edit thread) => thread.visit(object, (edit value) => copy value))
}

// Adds to each object. This and `enter_all` take different paths through the package.
pub fn visit_all(edit thread: Thread<Int>, objects: [Object], adding: Int = 1) {
  for object in objects {
    thread.visit(object, (edit value) => { value += adding })
  }
}

// Adds 1 to each object, by `enter`, `value` and `leave`.
pub fn enter_all(edit thread: Thread<Int>, objects: [Object]) {
  for object in objects {
    thread.enter(object)
    thread.value(object) += 1
    thread.leave(object)
  }
}

// Visits an object, and returns whether the thread then has its bias.
pub fn gets_bias(edit thread: Thread<Int>, object: Object) -> Bool {
  thread.visit(object, (edit _) => {})
  thread.has_bias(object)
}

// Attaches two threads that take turns in one task. Each has to act while the other is blocked.
pub fn two_threads<E>(work: fn(edit Thread<Int>, edit Thread<Int>) fails E) {
  Thread<Int>.attach((edit a) => Thread<Int>.attach((edit b) => work(edit a, edit b)))
}

pub fn attach_after<E>(delay: Duration, work: fn(edit Thread<Int>) fails E) {
  _ = tasks.sleep(delay)
  Thread<Int>.attach(work)
}

// Blocks for a time, so that others can take the thread's idle objects.
pub fn pause(edit thread: Thread<Int>, time: Duration) {
  _ = thread.blocking(() => tasks.sleep(time))
}

// The revocations of each class, in the order that they were defined.
pub fn revocations() -> List<Int> { biaslock.report().classes.map(class => class.revocations) }

pub fn crash() { panic("this panic is part of the test") }
