// Biased object locks.

pub module

import tasks
import ./classes
import ./directory { Directory, Records }
import ./holdings { Holdings }
import ./ids { Waiter, page_size }
import ./stripes { Headers }

pub type Class = ids.Class
pub type Object = ids.Object
pub type Policy = classes.Policy
pub type Thresholds = classes.Thresholds

// Why a thread couldn't enter an object. It isn't inside, and has nothing to undo.
// - `interrupted`: its task was canceled, or passed its deadline, while it waited.
pub type CantEnter = interrupted

// The thread tried to leave an object, or to reach its value, without being inside it.
pub data NotInside {}

// Provide this with `new`, around the call that starts the threads.
pub port Locks<T: Copy + Owned> {}

pub type Heap<T: Copy + Owned> {}

pub Heap<T> is Locks<T> {
  with Directory = Records.new()
  with Headers = stripes.new_headers<T>()
}

// Returns a heap with no classes, whose objects each hold a T.
pub fn new<T: Copy + Owned>() -> Heap<T> { Heap {} }

pub fn define_class(name: Str, thresholds: Thresholds = Thresholds {}) -> Class uses Directory {
  Directory.define_class(name, thresholds)
}

// One thread's way into the heap. Everything in it is private to that thread.
pub unique type Thread<T: Copy + Owned> {
  me: Waiter,
  holdings: Holdings<T> = Holdings.new(),
  created: Int = 0,
}

// Runs `work` as a thread of the heap. When it returns or fails, the thread gives back all of its
// objects, including any that it was still inside.
pub fn Thread.attach<T: Copy + Owned, R, E>(work: fn(edit Thread<T>) -> R fails E) -> R fails E
    uses Directory, Headers, tasks {
  var thread = Thread<T> { me: Waiter { thread: Directory.attach(), wake: tasks.Notify.new() } }
  result = work(edit thread) catch failure {
    thread.detach()
    fail failure
  }

  thread.detach()
  result
}

fn Thread.detach(edit self) {
  @holdings.drain((object, take value) => release(object, value))
}

// Makes an object that favors nobody yet.
pub fn Thread.create(edit self, class: Class, take value: T) -> Object uses Headers {
  // A thread fills a page before it moves on, so that its own objects are near each other. Each
  // thread takes the stripes in a different order, so that two don't travel together.
  stripe = @me.thread +% @created / page_size *% (2 * @me.thread + 1)
  @created += 1
  Headers<T>.add(stripe, class, value)
}

// Enters an object, and waits if another thread has it. A thread may enter an object that it's
// already inside, and then has to leave it as many times.
pub fn Thread.enter(edit self, object: Object) fails CantEnter uses Headers, tasks {
  if @holdings.enter(object) is :not_held { @acquire(object) }
}

// Undoes one `enter`.
pub fn Thread.leave(edit self, object: Object) fails NotInside uses Headers {
  match @holdings.leave(object) {
    :kept => {}
    :give_back(value) => release(object, value)
    :not_inside => fail NotInside {}
  }
}

// Returns the value of an object that the thread is inside, to read or to change in place.
pub fn Thread.value(self, object: Object) -> edit T fails NotInside {
  edit held = @holdings.get(object) else fail NotInside {}
  if held.depth == 0 { fail NotInside {} }
  held.value
}

// Returns how many more times the thread has entered an object than it has left it.
pub fn Thread.depth(self, object: Object) -> Int { @holdings.get(object)?.depth else 0 }

fn Thread.acquire(edit self, object: Object) {
  value = match take Headers<T>.acquire(object.page(), object, @me) {
    :granted(value) => value
    :queued => @wait_in_line(object)
  }

  @holdings.add(object, is_biased: false, value: value)
}

fn Thread.wait_in_line(edit self, object: Object) -> T {
  // However the wait ends, it's `leave_line` that says whether the turn came.
  _ = @me.wake.wait_until(() => Headers<T>.is_ready(object.page(), object, @me.thread))
  Headers<T>.leave_line(object.page(), object, @me.thread) else fail CantEnter.interrupted
}

fn release<T: Copy + Owned>(object: Object, take value: T) {
  Headers<T>.release(object.page(), object, value)
}
