// What happens when a panic or a limit stops a thread but not the process, as in `tasks.isolated`
// or a server's request. Only cleanups run then, and the thread's private memory is gone. So the
// values that were in it are lost, and whoever wants one is told so, and isn't left waiting.
//
// A cleanup runs under the stopped unit's limits, so one that reads the heap or the thread's table
// may never finish, and nobody may have to wait for it. Those who were waiting are told first. A
// later requester finds out for itself, from the mailbox, which stays open until all is tidy.

import ./directory { Directory }
import ./headers { stripe_count }
import ./ids { Object, PageNumber, ThreadId }
import ./stripes { HeaderCleanup, Headers, MailboxCleanup, Mailboxes }

// Stands for a thread until it has detached in the usual way.
internal unique type Attachment { notice: Notice, remains: Remains }

// These are two types because Stet gives each type's cleanups their own share of CPU time. So
// tidying up after one thread can't use up the time for telling of another.
unique type Notice { thread: ThreadId } cleanup tell_waiters(thread)
unique type Remains { thread: ThreadId } cleanup tidy_up(thread)

internal fn Attachment.new(thread: ThreadId) -> Attachment {
  // After a stop, the newer is cleaned up first.
  remains = Remains { thread }
  Attachment { notice: Notice { thread }, remains }
}

internal fn Attachment.finish(take self) {
  Attachment { notice, remains } = take self
  notice.cancel_cleanup()
  remains.cancel_cleanup()
}

// A requester calls this once it's in line. So if the holder is stopped any later, `tell_waiters`
// finds the requester there.
internal fn lose_if_stopped(holder: ThreadId, object: Object) {
  claim MailboxCleanup.has_lost(holder, object) called
  claim HeaderCleanup.lose(object.page(), object, holder) called
    == MailboxCleanup.has_lost(holder, object) returned true

  if MailboxCleanup.has_lost(holder, object) { lose(holder, object) }
}

// Lets a cleanup give values back, though it can't name their type.
internal port Salvage {
  recover_page(owner: ThreadId, page: PageNumber)
}

internal type Salvager<T: Copy + Owned> {}

internal fn Salvager.new() -> Salvager<T> { Salvager {} }

pub Salvager<T> is Salvage {
  fn recover_page(self, owner: ThreadId, page: PageNumber) {
    Headers<T>.recover_all(page, owner, Mailboxes<T>.copy_shelf(owner, page))
  }
}

// This takes no longer for a larger heap, or for a thread that had more objects.
fn tell_waiters(thread: ThreadId) {
  claim Directory.detach(thread) called
  claim every stripe in 0..stripe_count { tell_stripe(stripe, thread) called }

  Directory.detach(thread)
  for stripe in 0..stripe_count { tell_stripe(stripe, thread) }
}

fn tell_stripe(stripe: Int, thread: ThreadId) {
  claim HeaderCleanup.forget_waiter(stripe, thread) called
  claim HeaderCleanup.wanted_from(stripe, thread) called
  claim after HeaderCleanup.wanted_from returned wanted {
    every object in wanted { lose_if_stopped(thread, object) called }
  }

  HeaderCleanup.forget_waiter(stripe, thread)
  for object in HeaderCleanup.wanted_from(stripe, thread) { lose_if_stopped(thread, object) }
}

// Takes a stopped thread's name out of every header, so that its mailbox is no longer needed.
fn tidy_up(thread: ThreadId) {
  claim after MailboxCleanup.entered_if_parked returned some(entered) {
    every object in entered { HeaderCleanup.lose(object.page(), object, thread) called }
  }

  claim after MailboxCleanup.entered_if_parked returned none {
    every stripe in 0..stripe_count { HeaderCleanup.lose_all(stripe, thread) called }
  }

  // One that's repeated after it has closed the mailbox does nothing.
  claim MailboxCleanup.is_open(thread) returned false
    or (MailboxCleanup.entered_if_parked(thread) called and MailboxCleanup.close(thread) called)

  // It sweeps away only the stopped thread's objects, and never if that thread was blocked.
  claim before HeaderCleanup.lose_all(_, stopped) {
    stopped == thread and last MailboxCleanup.entered_if_parked returned none
  }

  // A value that may be half changed is lost before any is given back.
  claim before salvage(_) {
    last MailboxCleanup.entered_if_parked returned some(entered)
      and every object in entered { HeaderCleanup.lose(object.page(), object, thread) called }
  }

  // No value goes with the mailbox.
  claim before MailboxCleanup.close(_) {
    salvage(thread) called or last MailboxCleanup.entered_if_parked returned none
  }

  if not MailboxCleanup.is_open(thread) { return }
  if MailboxCleanup.entered_if_parked(thread) is some(entered) {
    for object in entered { lose(thread, object) }
    salvage(thread)
  } else {
    for stripe in 0..stripe_count { HeaderCleanup.lose_all(stripe, thread) }
  }

  MailboxCleanup.close(thread)
}

// The values are copied and not moved, so wherever this is cut short, none is only here. Requesters
// can still take the rest.
fn salvage(thread: ThreadId) {
  claim MailboxCleanup.parked_pages(thread) called
  claim after MailboxCleanup.parked_pages returned pages {
    every page in pages { Salvage.recover_page(thread, page) called }
  }

  for page in MailboxCleanup.parked_pages(thread) { Salvage.recover_page(thread, page) }
}

internal fn lose(holder: ThreadId, object: Object) {
  HeaderCleanup.lose(object.page(), object, holder)
}
