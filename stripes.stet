// Puts the shared state behind its locks. Each port here is provided by a list of stripes, and an
// operation's first argument picks the stripe. No step holds two locks.

import ./headers { Acquired, Stripe, stripe_count }
import ./ids { Class, Object, ThreadId, Waiter }

// Keeps neighboring stripes out of each other's cache lines. Without it, four threads that each use
// their own stripe were seven times slower.
type Padding = [u8; 128]

internal port Headers<T: Copy + Owned> {
  add(stripe: Int, class: Class, take value: T) -> Object
  acquire(page: Int, object: Object, waiter: Waiter) -> Acquired<T>
  is_ready(page: Int, object: Object, thread: ThreadId) readonly -> Bool
  leave_line(page: Int, object: Object, thread: ThreadId) -> T?
  release(page: Int, object: Object, take value: T)
}

internal locked type LockedStripe<T: Copy + Owned> {
  stripe: Stripe<T>,
  padding: Padding = [0; 128],
}

internal fn new_headers<T: Copy + Owned>() -> List<LockedStripe<T>> {
  List.filled_by(stripe_count, number => LockedStripe<T> { stripe: Stripe.new(number) })
}

pub LockedStripe<T> is Headers<T> {
  fn add(edit self, _stripe: Int, class: Class, take value: T) -> Object {
    @stripe.add(class, value)
  }

  fn acquire(edit self, _page: Int, object: Object, waiter: Waiter) -> Acquired<T> {
    @stripe.acquire(object, waiter)
  }

  fn is_ready(self, _page: Int, object: Object, thread: ThreadId) -> Bool {
    @stripe.is_ready(object, thread)
  }

  fn leave_line(edit self, _page: Int, object: Object, thread: ThreadId) -> T? {
    @stripe.leave_line(object, thread)
  }

  fn release(edit self, _page: Int, object: Object, take value: T) {
    @stripe.release(object, value)
    if @stripe.next_up(object) is some(waiter) { waiter.wake.wake_all() }
  }
}
