// A limit can stop a thread just before any change to shared state. This stops one at each in turn.

import cores
import sim
import tasks
import ./biaslock { CantEnter, Class, Locks, Thread, Thresholds }
import ./classes { ObjectCount, Policy }
import ./directory { Directory }
import ./headers { Acquired, Turn }
import ./holdings { Holdings }
import ./ids { ClassNumber, PageNumber, Waiter }
import ./mailbox { Mail }
import ./shelves { Shelf }
import ./stripes { Headers, Mailboxes }
import ./tests/helpers { attach_after, crash, new_object, wear_out }

// By this step, a thread that has no rivals has finished.
const last_step = 30

locked port Steps = Counter { next, skip_to }

type Counter { taken: Int = 0 }

fn Counter.next(edit self) -> Int { replace(edit @taken, @taken + 1) }

fn Counter.skip_to(edit self, step: Int) { @taken = step }

// Passes each call on, apart from one, at which it panics.
type Tripwire { at: Int }

fn Tripwire.step(self) {
  if Steps.next() == @at { panic("stopped") }
}

Tripwire is Headers<Int> {
  forward add, is_ready, is_revoked

  fn acquire(self, page: Int, object: Object, waiter: Waiter, policies: [Policy?]) -> Acquired<Int>
      fails CantEnter {
    @step()
    Headers<Int>.acquire(page, object, waiter, policies)
  }

  fn leave_line(self, page: Int, object: Object, thread: ThreadId, policies: [Policy?]) -> Turn<Int>
      fails CantEnter {
    @step()
    Headers<Int>.leave_line(page, object, thread, policies)
  }

  fn release(self, page: Int, object: Object, take value: Int) {
    @step()
    Headers<Int>.release(page, object, value)
  }

  fn release_all(self, page: Int, take shelf: Shelf<Int>) {
    @step()
    Headers<Int>.release_all(page, shelf)
  }

  fn recover(self, page: Int, object: Object, owner: ThreadId, take value: Int) {
    @step()
    Headers<Int>.recover(page, object, owner, value)
  }

  fn recover_all(self, page: Int, owner: ThreadId, take shelf: Shelf<Int>) {
    @step()
    Headers<Int>.recover_all(page, owner, shelf)
  }

  fn remove(self, page: Int, object: Object) {
    @step()
    Headers<Int>.remove(page, object)
  }

  fn set_class(self, page: Int, object: Object, class_number: ClassNumber, old_policy: Policy) {
    @step()
    Headers<Int>.set_class(page, object, class_number, old_policy)
  }

  fn begin_wait(self, page: Int, object: Object, sleeper: Waiter, has_time: Bool, take value: Int) {
    @step()
    Headers<Int>.begin_wait(page, object, sleeper, has_time, value)
  }

  fn time_out(self, page: Int, object: Object, thread: ThreadId) {
    @step()
    Headers<Int>.time_out(page, object, thread)
  }

  fn notify(self, page: Int, object: Object) -> Bool {
    @step()
    Headers<Int>.notify(page, object)
  }

  fn notify_all(self, page: Int, object: Object) -> Int {
    @step()
    Headers<Int>.notify_all(page, object)
  }
}

Tripwire is HeaderCleanup {
  forward lose, lose_all, forget_waiter, wanted_from

  fn raise_count(self, page: Int, object: Object, count: ObjectCount) {
    @step()
    HeaderCleanup.raise_count(page, object, count)
  }
}

Tripwire is Mailboxes<Int> {
  forward key, copy_shelf

  fn open(self, thread: ThreadId) {
    @step()
    Mailboxes<Int>.open(thread)
  }

  fn ask(self, owner: ThreadId, object: Object) -> Int? {
    @step()
    Mailboxes<Int>.ask(owner, object)
  }

  fn take_mail(self, thread: ThreadId) -> List<Mail> {
    @step()
    Mailboxes<Int>.take_mail(thread)
  }

  fn park(self, thread: ThreadId, take holdings: Holdings<Int>) -> Holdings<Int>? {
    @step()
    Mailboxes<Int>.park(thread, holdings)
  }

  fn unpark(self, thread: ThreadId) -> Holdings<Int> {
    @step()
    Mailboxes<Int>.unpark(thread)
  }
}

Tripwire is MailboxCleanup {
  forward has_key, has_lost, is_open, entered_if_parked, parked_pages

  fn announce(self, thread: ThreadId, class_number: ClassNumber, policy: Policy) {
    @step()
    MailboxCleanup.announce(thread, class_number, policy)
  }

  fn close(self, thread: ThreadId) {
    @step()
    MailboxCleanup.close(thread)
  }
}

with Locks = biaslock.new<Int>(), Steps = Counter {}

// Runs a thread that's stopped at the given step. Returns false if it finished before that. Its
// work has to be written in here, since a closure from outside wouldn't go through the tripwire.
fn is_stopped_at(at: Int, objects: [Object]) -> Bool {
  sim.allow_panics(1)
  with Headers, HeaderCleanup, Mailboxes, MailboxCleanup = Tripwire { at },
      Salvage = Salvager<Int>.new() {
    tasks.isolated(() => Thread<Int>.attach((edit thread) => {
      thread.enter(objects[0])
      _ = thread.blocking(() => tasks.sleep(1ms))
      thread.visit(objects[1], (edit _) => {})
      thread.enter(objects[1])
      _ = thread.remove(objects[1])
    })) catch tasks.StopReport(_) {
      return true
    }
  }

  false
}

// The thread takes two of a sleeping owner's objects, which switches their class to ordinary locks.
test "wherever a thread is stopped, the others get an answer and follow its change of policy" {
  at = each(0..=last_step)
  class = biaslock.define_class("Point", Thresholds { rebias_at: 1, ordinary_at: 1 })
  Thread<Int>.attach((edit owner) => {
    objects = List.filled_by(3, n => owner.create(class, n))
    for object in objects {
      owner.visit(object, (edit _) => {})
    }

    was_stopped = owner.blocking(() => is_stopped_at(at, objects))
    if at == 0 or at == last_step { expect was_stopped == (at == 0) }
    expect owner.has_bias(objects[2]) == (biaslock.policy(class) == :biased)

    owner.blocking(() => Thread<Int>.attach((edit other) => {
      for n, object in objects {
        found = other.visit(object, (edit value) => value) catch reason {
          expect (reason == :lost and was_stopped and n < 2) or (reason == :removed and n == 1)
          continue
        }

        expect found == n
      }
    }))
  })
}

test "wherever a thread is stopped, those who want its object at the same time get an answer" {
  at = each(0..=last_step)
  class = biaslock.define_class("Point", Thresholds { object_ordinary_at: each(none, 2) })
  objects = Thread<Int>.attach((edit thread) => List.filled_by(2, _ => thread.create(class, 0)))
  _ = simulate(
    only: [],
    () => tasks.all(() => is_stopped_at(at, objects), () => use_twice(objects[0])),
  )
}

// Has two threads each sleep inside an object, unless it's lost.
fn use_twice(object: Object) {
  cores.each(2, _ => Thread<Int>.attach((edit thread) => {
    thread.enter(object) catch :lost { return }
    expect replace(edit thread.value(object), 1) == 0
    _ = thread.blocking(() => tasks.sleep(1ms))
    thread.value(object) = 0
    thread.leave(object)
  }))
}

// If the object's count were behind or ahead of its class's, the two would end up different.
test "wherever a requester is stopped, its revocation counts for both class and object, or neither" {
  (at, threshold, rivals) = (each(0..=last_step), each(1, 2), each(0, 1))
  class = biaslock.define_class("Point", Thresholds { object_ordinary_at: threshold })
  Thread<Int>.attach((edit owner) => {
    objects = [owner.create(class, 0), owner.create(biaslock.define_class("Other"), 0)]
    owner.visit(objects[0], (edit _) => {})
    owner.blocking(() => {
      _ = simulate(
        only: [],
        () => tasks.all(
          () => is_stopped_at(at, objects),
          () => for _ in 0..rivals { use_twice(objects[0]) },
        ),
      )

      is_there = wear_out(objects[0], rounds: 3)
      revocations = biaslock.report().classes[0].revocations
      expect if is_there { revocations == threshold } else { revocations <= threshold }
    })
  })
}

test "with ordinary locks, a stop loses no object that the thread had left" {
  at = each(0..=last_step)
  class = biaslock.define_class("Point", Thresholds { ordinary_at: 0 })
  objects = Thread<Int>.attach((edit thread) => List.filled_by(3, n => thread.create(class, n)))
  sim.allow_panics(1)
  with Headers = Tripwire { at } {
    tasks.isolated(() => Thread<Int>.attach((edit thread) => {
      for object in objects {
        thread.visit(object, (edit value) => { value += 10 })
      }

      crash()
    })) catch tasks.StopReport(_) {}
  }

  // At most the one that it had reached is lost. It had changed those before, and none after.
  found = Thread<Int>.attach(
    (edit thread) => objects.map(
      object => thread.visit(object, (edit value) => some(value)) catch :lost { none }
    )
  )
  reached = found.find_where(value => (value else 0) < 10) else objects.size
  for n, value in found {
    expect value == (if n < reached { n + 10 } else { n }) or (n == reached and value is none)
  }

  if at == last_step { expect reached == objects.size }
}

type Ending = returns | gives_up | panics | panics_while_blocked | panics_in_line
type Use = untouched | left | inside

data GaveUp {}

// `busy` is an object that another thread is inside.
fn end_by(edit thread: Thread<Int>, ending: Ending, busy: Object) {
  match ending {
    :returns => {}
    :gives_up => fail GaveUp {}
    :panics => crash()
    :panics_while_blocked => thread.blocking(crash)
    :panics_in_line =>
      _ = tasks.all(() => thread.enter(busy), () => if tasks.sleep(1s) is :woke { crash() })
  }
}

test "however a thread ends, it's no longer an owner of anything" (plan: List<Use>) {
  ending = each(Ending.all)
  class = biaslock.define_class("Point")
  Thread<Int>.attach((edit survivor) => {
    busy = survivor.create(biaslock.define_class("Busy"), 0)
    survivor.enter(busy)

    // Each is in a stripe of its own.
    objects = plan.map(_ => Thread<Int>.attach((edit maker) => maker.create(class, -1)))
    sim.allow_panics(1)
    tasks.isolated(
      () => Thread<Int>.attach((edit thread) => {
        for n, use in plan {
          if use != :untouched {
            thread.visit(objects[n], (edit value) => { value = n })
          }

          if use == :inside { thread.enter(objects[n]) }
        }

        end_by(edit thread, ending, busy)
      }) catch GaveUp(_) {}
    ) catch tasks.StopReport(_) {}

    for n, use in plan {
      is_lost = match ending {
        :returns | :gives_up => false
        :panics => use != :untouched
        :panics_while_blocked | :panics_in_line => use == :inside
      }

      found = survivor.visit(objects[n], (edit value) => some(value)) catch :lost { none }
      expect found == if is_lost { none } else if use == :untouched { some(-1) } else { some(n) }
    }
  })

  expect biaslock.report().classes[0].revocations == 0

  // No thread's table is still kept.
  for thread in 0..Directory.attach() { expect not MailboxCleanup.is_open(thread) }
}

// Sets an object to 1 and waits on it, and is stopped at the given step of that wait. Returns false
// if the wait returned before that.
fn is_stopped_in_wait(at: Int, object: Object, timeout: Duration) -> Bool {
  sim.allow_panics(1)
  tasks.isolated(() => Thread<Int>.attach((edit thread) => {
    thread.enter(object)
    thread.value(object) = 1
    with Headers, Mailboxes = Tripwire { at } { _ = thread.wait(object, timeout) }
  })) catch tasks.StopReport(_) {
    return true
  }

  false
}

// At step 0 it hasn't yet left the object, so that's the only one at which it loses it.
test "wherever a sleeper is stopped, it keeps neither the object nor its pick from the next one" {
  (at, timeout) = (each(0..=last_step), each(0ms, 2ms, forever))
  sim.set_max_delay(0ms)
  class = biaslock.define_class("Point")
  object = Thread<Int>.attach((edit thread) => thread.create(class, 0))
  (was_stopped, wakeup, _) = tasks.all(
    () => is_stopped_in_wait(at, object, timeout),
    () => Thread<Int>.attach((edit second) => {
      _ = tasks.sleep(5ms)
      second.enter(object) catch :lost { return none }
      expect second.value(object) == 1
      some(second.wait(object, 1s))
    }),
    () => Thread<Int>.attach((edit notifier) => {
      _ = tasks.sleep(10ms)
      notifier.enter(object) catch :lost { return }
      expect notifier.notify(object)
    }),
  )

  if at == 0 or at == last_step { expect was_stopped == (at == 0) }
  kept_its_pick = timeout == forever and not was_stopped
  expect wakeup
    == if at == 0 { none } else if kept_its_pick { some(:timed_out) } else { some(:notified) }
}

// Sets an object to 1 and moves it to a class, and is stopped at the given step of doing so and
// leaving. Returns false if it had left before that.
fn is_stopped_in_move(at: Int, object: Object, class: Class) -> Bool {
  sim.allow_panics(1)
  tasks.isolated(() => Thread<Int>.attach((edit thread) => {
    thread.enter(object)
    thread.value(object) = 1
    _ = thread.blocking(() => tasks.sleep(10ms))
    with Headers = Tripwire { at } {
      thread.set_class(object, class)
      thread.leave(object)
    }
  })) catch tasks.StopReport(_) {
    return true
  }

  false
}

test "wherever a change of class is stopped, a thread that's in line gets an answer" {
  at = each(0..=2)
  sim.set_max_delay(0ms)
  (before, after) = (biaslock.define_class("Private"), biaslock.define_class("Shared"))
  object = Thread<Int>.attach((edit thread) => thread.create(before, 0))
  (was_stopped, found) = tasks.all(
    () => is_stopped_in_move(at, object, after),
    () => Thread<Int>.attach((edit waiter) => {
      _ = tasks.sleep(5ms)
      waiter.visit(object, (edit value) => some(value)) catch :lost { none }
    }),
  )

  expect was_stopped == (at < 2) and found == if was_stopped { none } else { some(1) }
  expect biaslock.report().classes.map(class => class.revocations) == [1, 0]
}

// Stands for a limit that runs out during a cleanup, in one of the calls whose time grows with the
// heap or with the thread's table. It stops that call and all such calls after it.
type TooLarge { at: Int }

fn TooLarge.step(self) {
  if Steps.next() >= @at { panic("out of time") }
}

TooLarge is HeaderCleanup {
  forward raise_count, lose, forget_waiter, wanted_from

  fn lose_all(self, stripe: Int, stopped: ThreadId) {
    @step()
    HeaderCleanup.lose_all(stripe, stopped)
  }
}

TooLarge is MailboxCleanup {
  forward has_key, has_lost, is_open, announce, close

  fn entered_if_parked(self, thread: ThreadId) -> List<Object>? {
    @step()
    MailboxCleanup.entered_if_parked(thread)
  }

  fn parked_pages(self, thread: ThreadId) -> List<PageNumber> {
    @step()
    MailboxCleanup.parked_pages(thread)
  }
}

// When another thread comes to want an object of the one that's stopped.
type Rival = sleeps_on_it | asks_before | asks_at_the_stop | asks_after

// Returns what the rival finds in the object, or none if it's told that it's lost.
fn found_by(rival: Rival, object: Object) -> Int? {
  _ = tasks.sleep(match rival {
    :sleeps_on_it => 0s
    :asks_before => 2s
    :asks_at_the_stop => 3s
    :asks_after => 4s
  })

  tasks.limit_waits(1h, () => Thread<Int>.attach((edit thread) => {
    thread.enter(object)
    if rival == :sleeps_on_it { _ = thread.wait(object, 1m) }
    some(thread.value(object))
  })) catch failure {
    expect failure is CantEnter(:lost)
    none
  }
}

// The owner sets the object to 1 after a second, and is stopped two seconds later.
fn own_until_stopped(at: Int, object: Object, use: Use, blocks: Bool) {
  sim.allow_panics(2)
  crash_at = Clock.monotonic() + 3s
  _ = tasks.sleep(1s)
  with HeaderCleanup, MailboxCleanup = TooLarge { at }, Salvage = Salvager<Int>.new() {
    tasks.isolated(() => Thread<Int>.attach((edit thread) => {
      thread.visit(object, (edit value) => { value = 1 })
      if use == :inside { thread.enter(object) }
      if blocks { thread.blocking(() => crash_when(crash_at)) } else { crash_when(crash_at) }
    })) catch tasks.StopReport(_) {}
  }
}

fn crash_when(time: MonotonicTime) {
  if tasks.sleep(time - Clock.monotonic()) is :woke { crash() }
}

test "however little time a cleanup has, everyone who wants the thread's object gets an answer" {
  set_time_limit(120s)
  sim.set_max_delay(0ms)
  (at, use, blocks) = (each(0, 1, 2, 1000), each(Use.left, :inside), each(false, true))
  (first, ordinary_at) = (each(Rival.all), each(0, 9))
  class = biaslock.define_class("Point", Thresholds { ordinary_at })

  // Each new thread makes its objects in the next stripe.
  objects = List.filled_by(3, _ => Thread<Int>.attach((edit thread) => thread.create(class, 0)))
  object = objects[2]
  rivals: [Rival] = [first, :asks_at_the_stop, :asks_after]
  is_biased = ordinary_at > 0 and first != :sleeps_on_it
  is_lost = use == :inside or (is_biased and not blocks)
  simulate(only: [], () => cores.each(4, who => if who == 3 {
    own_until_stopped(at, object, use, blocks)
  } else {
    expect found_by(rivals[who], object) == if is_lost { none } else { some(1) }
  }))
}

// In the test above, a later requester would wake these two even if the cleanup didn't.
test "those who are already waiting are told of a stop, though nobody asks after it" {
  sim.set_max_delay(0ms)
  x = new_object()
  simulate(only: [], () => cores.each(3, who => match who {
    0 => Thread<Int>.attach((edit c) => {
      c.enter(x)
      expect c.wait(x) fails :lost
    })
    1 => own_until_stopped(0, x, :inside, blocks: false)
    else => attach_after(2s, (edit b) => expect b.enter(x) fails :lost)
  }))
}

// Adds 1 to each object, stays inside the first, and is stopped while it's blocked. Its cleanup is
// then stopped too, at the given step.
fn stop_twice(at: Int, objects: [Object]) {
  sim.allow_panics(2)
  with Headers, HeaderCleanup, Mailboxes, MailboxCleanup = Tripwire { at: 1000 + at },
      Salvage = Salvager<Int>.new() {
    tasks.isolated(() => Thread<Int>.attach((edit thread) => {
      for object in objects {
        thread.visit(object, (edit value) => { value += 1 })
      }

      thread.enter(objects[0])
      thread.blocking(() => {
        _ = tasks.sleep(1s)
        Steps.skip_to(1000)
        crash()
      })
    })) catch tasks.StopReport(_) {}
  }
}

// A rival changes one object and removes another meanwhile, and nothing may undo that.
test "wherever its cleanup is cut short, a blocked thread loses only what it's inside" {
  set_time_limit(120s)
  sim.set_max_delay(0ms)
  (at, has_rival) = (each(0..=12), each(false, true))
  class = biaslock.define_class("Point")

  // These are on two pages.
  objects = [0, 3].flat_map(
    first => Thread<Int>.attach(
      (edit thread) => List.filled_by(3, n => thread.create(class, 10 * (first + n)))
    )
  )
  simulate(only: [], () => cores.each(2, who => if who == 0 {
    stop_twice(at, objects)
  } else if has_rival {
    _ = tasks.sleep(1s)
    Thread<Int>.attach((edit rival) => {
      rival.visit(objects[1], (edit value) => { value += 1 })
      rival.enter(objects[3])
      expect rival.remove(objects[3]) == 31
    })
  }))

  Thread<Int>.attach((edit thread) => {
    expect thread.enter(objects[0]) fails :lost
    for n in 1..objects.size {
      if has_rival and n == 3 {
        expect thread.enter(objects[n]) fails :removed
      } else {
        expect thread.visit(objects[n], (edit value) => value)
          == 10 * n + 1 + Int(has_rival and n == 1)
      }
    }
  })
}
