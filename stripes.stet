// Puts the shared state behind its locks. Each port here is provided by a list of stripes, and an
// operation's first argument picks the stripe. No step holds two locks.
//
// A caller's `uses` list may name these ports and their operations, so those keep their names.

import tasks
import ./classes { ObjectCount, Policy }
import ./headers { Acquired, CantEnter, Stripe, Turn, stripe_count }
import ./holdings { Holdings }
import ./ids { ClassNumber, Object, PageNumber, ThreadId, Waiter }
import ./mailbox { Mail, Mailbox }
import ./shelves { Shelf }

// Keeps neighboring stripes out of each other's cache lines. Without it, four threads that each use
// their own stripe were seven times slower.
type Padding = [u8; 128]

internal port Headers<T: Copy + Owned> {
  add(stripe: Int, class_number: ClassNumber, take value: T) -> Object

  acquire(page: Int, object: Object, waiter: Waiter, policies: [Policy?]) -> Acquired<T>
    fails CantEnter

  is_ready(page: Int, object: Object, thread: ThreadId) readonly -> Bool
  is_revoked(page: Int, object: Object) readonly -> Bool

  // This is `Stripe.finish_waiting`, which also ends a sleep. It can't be renamed (see above).
  leave_line(page: Int, object: Object, thread: ThreadId, policies: [Policy?]) -> Turn<T>
    fails CantEnter

  release(page: Int, object: Object, take value: T)
  release_all(page: Int, take shelf: Shelf<T>)
  recover(page: Int, object: Object, owner: ThreadId, take value: T)
  recover_all(page: Int, owner: ThreadId, take shelf: Shelf<T>)
  remove(page: Int, object: Object)
  set_class(page: Int, object: Object, class_number: ClassNumber, old_policy: Policy)
  begin_wait(page: Int, object: Object, sleeper: Waiter, has_time: Bool, take value: T)
  time_out(page: Int, object: Object, thread: ThreadId)
  notify(page: Int, object: Object) -> Bool
  notify_all(page: Int, object: Object) -> Int
}

internal locked type LockedStripe<T: Copy + Owned> {
  stripe: Stripe<T>,
  padding: Padding = [0; 128],
}

internal fn new_headers<T: Copy + Owned>() -> List<LockedStripe<T>> {
  List.filled_by(stripe_count, number => LockedStripe<T> { stripe: Stripe.new(number) })
}

pub LockedStripe<T> is Headers<T> {
  fn add(edit self, _stripe: Int, class_number: ClassNumber, take value: T) -> Object {
    @stripe.add(class_number, value)
  }

  fn acquire(
    edit self,
    _page: Int,
    object: Object,
    waiter: Waiter,
    policies: [Policy?],
  ) -> Acquired<T> fails CantEnter {
    @stripe.acquire(object, waiter, policies)
  }

  fn is_ready(self, _page: Int, object: Object, thread: ThreadId) -> Bool {
    @stripe.is_ready(object, thread)
  }

  fn is_revoked(self, _page: Int, object: Object) -> Bool { @stripe.is_revoked(object) }

  fn leave_line(
    edit self,
    _page: Int,
    object: Object,
    thread: ThreadId,
    policies: [Policy?],
  ) -> Turn<T> fails CantEnter {
    @stripe.finish_waiting(object, thread, policies)
  }

  fn release(edit self, _page: Int, object: Object, take value: T) {
    // Whoever is first in line is woken.
    claim if @stripe.has_value(object) and @stripe.line_of(object).first() is some(first) {
      Waiter.wake_up(first) called
    }

    @stripe.release(object, value)
    wake_next(@stripe, object)
  }

  fn release_all(edit self, page: Int, take shelf: Shelf<T>) {
    shelf.drain(u32(page), (object, take value) => @release(page, object, value))
  }

  fn recover(edit self, _page: Int, object: Object, owner: ThreadId, take value: T) {
    claim if (old @stripe).holder_of(object) == owner
        and @stripe.line_of(object).first() is some(first) {
      Waiter.wake_up(first) called
    }

    if @stripe.recover(object, owner, value) { wake_next(@stripe, object) }
  }

  fn recover_all(edit self, page: Int, owner: ThreadId, take shelf: Shelf<T>) {
    shelf.drain(u32(page), (object, take value) => @recover(page, object, owner, value))
  }

  fn remove(edit self, _page: Int, object: Object) {
    claim every waiter in (old @stripe).waiters_of(object) { Waiter.wake_up(waiter) called }

    wake(@stripe.remove(object))
  }

  fn set_class(
    edit self,
    _page: Int,
    object: Object,
    class_number: ClassNumber,
    old_policy: Policy,
  ) {
    @stripe.set_class(object, class_number, old_policy)
  }

  fn begin_wait(
    edit self,
    _page: Int,
    object: Object,
    sleeper: Waiter,
    has_time: Bool,
    take value: T,
  ) {
    claim if (old @stripe).line_of(object).first() is some(first) { Waiter.wake_up(first) called }
    claim @stripe.is_asleep(object, sleeper.thread) == has_time

    @stripe.begin_wait(object, sleeper, value)
    wake_next(@stripe, object)
    if not has_time { @stripe.time_out(object, sleeper.thread) }
  }

  fn time_out(edit self, _page: Int, object: Object, thread: ThreadId) {
    @stripe.time_out(object, thread)
  }

  // These wake nobody, since the notifier is inside. A release wakes each in its turn.
  fn notify(edit self, _page: Int, object: Object) -> Bool { @stripe.notify(object) }

  fn notify_all(edit self, _page: Int, object: Object) -> Int { @stripe.notify_all(object) }
}

// Wakes the first in an object's line, now that the value is back in its header.
fn wake_next<T: Copy + Owned>(stripe: Stripe<T>, object: Object) {
  if stripe.next_up(object) is some(waiter) { waiter.wake_up() }
}

fn wake(waiters: [Waiter]) {
  claim every waiter in waiters { Waiter.wake_up(waiter) called }

  for waiter in waiters { waiter.wake_up() }
}

// A cleanup can't name a type parameter, so this port and MailboxCleanup have none. They aren't
// only for cleanups: a revocation raises its object's count through this one, and a requester may
// find that it has to `lose` an object.
internal port HeaderCleanup {
  raise_count(page: Int, object: Object, count: ObjectCount)
  lose(page: Int, object: Object, holder: ThreadId)
  lose_all(stripe: Int, stopped: ThreadId)
  forget_waiter(stripe: Int, stopped: ThreadId)
  wanted_from(stripe: Int, holder: ThreadId) readonly -> List<Object>
}

pub LockedStripe<T> is HeaderCleanup {
  fn raise_count(edit self, _page: Int, object: Object, count: ObjectCount) {
    @stripe.raise_count(object, count)
  }

  fn lose(edit self, _page: Int, object: Object, holder: ThreadId) {
    wake(@stripe.lose(object, holder))
  }

  fn lose_all(edit self, _stripe: Int, stopped: ThreadId) { wake(@stripe.lose_all(stopped)) }

  fn forget_waiter(edit self, _stripe: Int, stopped: ThreadId) {
    wake(@stripe.forget_waiter(stopped))
  }

  fn wanted_from(self, _stripe: Int, holder: ThreadId) -> List<Object> {
    @stripe.wanted_from(holder)
  }
}

internal port Mailboxes<T: Copy + Owned> {
  // Returns the key that tells a stripe from any other heap's, which is the first that it's
  // offered.
  key(stripe: Int, offered: tasks.Notify) -> tasks.Notify

  open(thread: ThreadId)
  ask(owner: ThreadId, object: Object) -> T?
  take_mail(thread: ThreadId) -> List<Mail>

  park(thread: ThreadId, take holdings: Holdings<T>) -> Holdings<T>?
    claim result is none or identical(result, some(old holdings))

  unpark(thread: ThreadId) -> Holdings<T>
  copy_shelf(owner: ThreadId, page: PageNumber) readonly -> Shelf<T>
}

// A mailbox, and the unit of work that its owner runs in. The directory has that too, but it drops
// a stopped thread at once, while requesters have to learn of the stop until its mailbox closes.
type Address<T: Copy + Owned> { mailbox: Mailbox<T>, unit: tasks.UnitId }

internal locked type LockedMailboxes<T: Copy + Owned> {
  addresses: Map<ThreadId, Address<T>> = Map(),
  heap_key: tasks.Notify? = none,
  padding: Padding = [0; 128],
}

internal fn new_mailboxes<T: Copy + Owned>() -> List<LockedMailboxes<T>> {
  List.filled_by(stripe_count, _ => LockedMailboxes<T> {})
}

pub LockedMailboxes<T> is Mailboxes<T> {
  fn key(edit self, _stripe: Int, offered: tasks.Notify) -> tasks.Notify {
    key = @heap_key else offered
    @heap_key = key
    key
  }

  fn open(edit self, thread: ThreadId) {
    @addresses[thread] = Address { mailbox: Mailbox.new(), unit: tasks.current_unit() }
  }

  // An owner that has closed its mailbox has already given everything back.
  fn ask(edit self, owner: ThreadId, object: Object) -> T? {
    edit address = try @addresses.get(owner)
    address.mailbox.ask(object)
  }

  fn take_mail(edit self, thread: ThreadId) -> List<Mail> { @addresses[thread].mailbox.take_mail() }

  fn park(edit self, thread: ThreadId, take holdings: Holdings<T>) -> Holdings<T>? {
    @addresses[thread].mailbox.park(holdings)
  }

  fn unpark(edit self, thread: ThreadId) -> Holdings<T> { @addresses[thread].mailbox.unpark() }

  fn copy_shelf(self, owner: ThreadId, page: PageNumber) -> Shelf<T> {
    @addresses[owner].mailbox.parked_table().copy_shelf(page)
  }
}

// As with HeaderCleanup, ordinary steps use this too. `attach` calls `has_key`, a requester
// `has_lost`, a revocation `announce`, and every exit `close`.
internal port MailboxCleanup {
  has_key(stripe: Int, key: tasks.Notify) readonly -> Bool

  // Says whether the holder of an object has been stopped, and has lost it.
  has_lost(holder: ThreadId, object: Object) readonly -> Bool

  is_open(thread: ThreadId) readonly -> Bool
  entered_if_parked(thread: ThreadId) readonly -> List<Object>?
  parked_pages(thread: ThreadId) readonly -> List<PageNumber>
  announce(thread: ThreadId, class_number: ClassNumber, policy: Policy)
  close(thread: ThreadId)
}

pub LockedMailboxes<T> is MailboxCleanup {
  fn has_key(self, _stripe: Int, key: tasks.Notify) -> Bool { @heap_key == key }

  fn has_lost(self, holder: ThreadId, object: Object) -> Bool {
    address = @addresses.get(holder) else return false
    address.unit.has_ended() and address.mailbox.would_lose(object)
  }

  fn is_open(self, thread: ThreadId) -> Bool { @addresses.has(thread) }

  fn entered_if_parked(self, thread: ThreadId) -> List<Object>? {
    @addresses[thread].mailbox.entered_if_parked()
  }

  fn parked_pages(self, thread: ThreadId) -> List<PageNumber> {
    @addresses[thread].mailbox.parked_table().pages()
  }

  fn announce(edit self, thread: ThreadId, class_number: ClassNumber, policy: Policy) {
    if edit @addresses.get(thread) is some(address) {
      address.mailbox.announce(class_number, policy)
    }
  }

  fn close(edit self, thread: ThreadId) { _ = @addresses.swap_remove(thread) }
}

// Says whether the nearest heap of T is the nearest of any type. If it isn't, the ports that name T
// reach one heap, and those that don't reach another.
internal fn is_latest_heap<T: Copy + Owned>() -> Bool {
  MailboxCleanup.has_key(0, Mailboxes<T>.key(0, tasks.Notify.new()))
}
