// A limit can stop a thread just before any change to shared state. This stops one at each in turn.

import sim
import tasks
import ./biaslock { CantEnter, Locks, Thread, Thresholds }
import ./classes { Policy }
import ./headers { Acquired, Grant }
import ./holdings { Holdings }
import ./ids { Waiter }
import ./mailbox { Mail }
import ./shelves { Shelf }
import ./stripes { Headers, Mailboxes }

// No thread here gets this far.
const last_step = 30

locked port Steps = Counter { next }

type Counter { taken: Int = 0 }

fn Counter.next(edit self) -> Int { replace(edit @taken, @taken + 1) }

// Passes each call on, apart from one, at which it panics.
type Tripwire { at: Int }

fn Tripwire.step(self) {
  if Steps.next() == @at { panic("stopped") }
}

Tripwire is Headers<Int> {
  forward add, is_ready

  fn acquire(self, page: Int, object: Object, waiter: Waiter, policies: [Policy?]) -> Acquired<Int>
      fails CantEnter {
    @step()
    Headers<Int>.acquire(page, object, waiter, policies)
  }

  fn leave_line(self, page: Int, object: Object, thread: ThreadId, policy: Policy) -> Grant<Int>
      fails CantEnter {
    @step()
    Headers<Int>.leave_line(page, object, thread, policy)
  }

  fn release(self, page: Int, object: Object, take value: Int) {
    @step()
    Headers<Int>.release(page, object, value)
  }

  fn release_all(self, page: Int, take shelf: Shelf<Int>) {
    @step()
    Headers<Int>.release_all(page, shelf)
  }

  fn remove(self, page: Int, object: Object) {
    @step()
    Headers<Int>.remove(page, object)
  }
}

Tripwire is Mailboxes<Int> {
  fn open(self, thread: ThreadId) {
    @step()
    Mailboxes<Int>.open(thread)
  }

  fn ask(self, owner: ThreadId, object: Object) -> Int? {
    @step()
    Mailboxes<Int>.ask(owner, object)
  }

  fn take_mail(self, thread: ThreadId) -> List<Mail> {
    @step()
    Mailboxes<Int>.take_mail(thread)
  }

  fn park(self, thread: ThreadId, take holdings: Holdings<Int>) -> Holdings<Int>? {
    @step()
    Mailboxes<Int>.park(thread, holdings)
  }

  fn unpark(self, thread: ThreadId) -> Holdings<Int> {
    @step()
    Mailboxes<Int>.unpark(thread)
  }
}

Tripwire is MailboxCleanup {
  forward entered_if_parked

  fn announce(self, thread: ThreadId, class: Class, policy: Policy) {
    @step()
    MailboxCleanup.announce(thread, class, policy)
  }

  fn close(self, thread: ThreadId) {
    @step()
    MailboxCleanup.close(thread)
  }
}

with Locks = biaslock.new<Int>(), Steps = Counter {}

// Takes two of a sleeping owner's objects, which switches their class to ordinary locks. It ends
// inside one of them.
fn doomed_work(edit thread: Thread<Int>, objects: [Object]) {
  thread.enter(objects[0])
  thread.visit(objects[1], (edit _) => {})
  thread.enter(objects[1])
  _ = thread.remove(objects[1])
}

// Returns false if the thread finished before it reached that step.
fn is_stopped_at(at: Int, objects: [Object]) -> Bool {
  sim.allow_panics(1)
  with Headers, Mailboxes, MailboxCleanup = Tripwire { at } {
    tasks.isolated(
      () => Thread<Int>.attach((edit thread) => doomed_work(edit thread, objects))
    ) catch tasks.StopReport(_) {
      return true
    }
  }

  false
}

test "wherever a thread is stopped, the others get an answer and follow its change of policy" {
  at = each(0..=last_step)
  class = biaslock.define_class("Point", Thresholds { rebias_at: 1, ordinary_at: 1 })
  Thread<Int>.attach((edit owner) => {
    objects = List.filled_by(3, n => owner.create(class, n))
    for object in objects {
      owner.visit(object, (edit _) => {})
    }

    was_stopped = owner.blocking(() => is_stopped_at(at, objects))
    if at == 0 or at == last_step { expect was_stopped == (at == 0) }
    expect owner.has_bias(objects[2]) == (biaslock.policy(class) == :biased)

    owner.blocking(() => Thread<Int>.attach((edit other) => {
      for n, object in objects {
        found = other.visit(object, (edit value) => value) catch reason {
          expect (reason == :lost and was_stopped and n < 2) or (reason == :removed and n == 1)
          continue
        }

        expect found == n
      }
    }))
  })
}
