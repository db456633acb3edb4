// The shared part of each object: who has it, and who is in line for it.
//
// An object's value is in one place at a time. It rests in its header, or else a thread has moved
// it into its private table. A thread can only be inside an object whose value it has, and that's
// what keeps two threads apart.

import ./ids { Class, Object, ThreadId, Waiter, page_size }

// Pages are dealt out in turn to this many stripes, each with its own lock.
internal const stripe_count = 64

type Header<T: Copy + Owned> = resting(T) | locked(ThreadId)

internal type Stripe<T: Copy + Owned> {
  number: Size,
  headers: List<Header<T>> = [],

  // The threads that wait for each object, in the order that they came. No line is empty.
  lines: Map<Size, List<Waiter>> = Map(),
}

internal type Acquired<T: Copy + Owned> = granted(T) | queued

internal fn Stripe.new(number: Size) -> Stripe<T> { Stripe { number } }

internal fn Stripe.add(edit self, class: Class, take value: T) -> Object {
  position = @headers.size
  @headers.push(:resting(value))
  page = position / page_size * stripe_count + @number
  Object { index: page * page_size + position % page_size, class }
}

// Hands over the object if nobody has it or waits for it, and otherwise puts the thread in line.
internal fn Stripe.acquire(edit self, object: Object, waiter: Waiter) -> Acquired<T> {
  if @header(object) is :resting(_) and not @lines.has(object.index) {
    return :granted(@grant(object, waiter.thread))
  }

  @lines.get_or_insert(object.index, []).push(waiter)
  :queued
}

// Says whether a thread that's in line can stop waiting.
internal fn Stripe.is_ready(self, object: Object, thread: ThreadId) -> Bool {
  @next_up(object)?.thread == thread
}

// Takes a thread out of the line, and hands over the object if its turn has come. The two are one
// step, so a thread that gives up just as it's woken can't use up the next one's turn.
internal fn Stripe.leave_line(edit self, object: Object, thread: ThreadId) -> T? {
  has_turn = @is_ready(object, thread)
  edit line = @lines.get(object.index) else panic("a thread leaves only a line that it's in")
  line.retain(waiter => waiter.thread != thread)
  if line.is_empty() { _ = @lines.swap_remove(object.index) }
  if has_turn { @grant(object, thread) } else { none }
}

// Takes back an object's value.
internal fn Stripe.release(edit self, object: Object, take value: T) {
  @header(object) = :resting(value)
}

// Returns the waiter whose turn it is, if the object is there to be had.
internal fn Stripe.next_up(self, object: Object) -> Waiter? {
  if @header(object) is :resting(_) { (try @lines.get(object.index))[0] } else { none }
}

fn Stripe.grant(edit self, object: Object, thread: ThreadId) -> T {
  :resting(value) =
    replace(edit @header(object), :locked(thread)) else panic("only a resting object is granted")

  value
}

fn Stripe.header(self, object: Object) -> edit Header<T> {
  @headers.get(object.page() / stripe_count * page_size + object.offset())
    else panic("an Object is used only with the heap that made it")
}
