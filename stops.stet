// What happens when a panic or a limit stops a thread but not the process, as in `tasks.isolated`
// or a server's request. Only cleanups run then, and the thread's private memory is gone. So the
// values that were in it are lost, and whoever wants one is told so, and isn't left waiting.

import ./directory { Change, Directory }
import ./headers { stripe_count }
import ./ids { Class, Object, ThreadId }
import ./stripes { HeaderCleanup, MailboxCleanup }

// Stands for a thread until it has detached in the usual way.
internal unique type Attachment { thread: ThreadId } cleanup abandon(thread)

internal fn Attachment.new(thread: ThreadId) -> Attachment { Attachment { thread } }

internal fn Attachment.finish(take self) { @cancel_cleanup() }

// Stands for a value that a requester is carrying from a parked owner to the object's header. The
// header names the owner, so the requester's Attachment doesn't cover it.
internal unique type Errand { object: Object } cleanup lose(object)

internal fn Errand.new(object: Object) -> Errand { Errand { object } }

internal fn Errand.finish(take self) { @cancel_cleanup() }

// Stands for a revocation that may change a class's policy, until every thread has been told. One
// that never heard would go on granting itself biases. To hear twice does no harm.
internal unique type Announcement { class: Class } cleanup announce_again(class)

internal fn Announcement.new(class: Class) -> Announcement { Announcement { class } }

internal fn Announcement.finish(take self) { @cancel_cleanup() }

internal fn announce(class: Class, change: Change) {
  claim every thread in change.threads {
    MailboxCleanup.announce(thread, class, change.policy) called
  }

  for thread in change.threads { MailboxCleanup.announce(thread, class, change.policy) }
}

fn announce_again(class: Class) { announce(class, Directory.latest_change(class)) }

fn abandon(thread: ThreadId) {
  claim every stripe in 0..stripe_count { HeaderCleanup.forget_waiter(stripe, thread) called }
  claim after MailboxCleanup.entered_if_parked returned some(entered) {
    every object in entered { HeaderCleanup.lose(object.page(), object) called }
  }

  claim after MailboxCleanup.entered_if_parked returned none {
    every stripe in 0..stripe_count { HeaderCleanup.lose_all(stripe, thread) called }
  }

  claim MailboxCleanup.entered_if_parked(thread) called

  // As after an exit, nothing is kept for the thread.
  claim MailboxCleanup.close(thread) called and Directory.detach(thread) called

  for stripe in 0..stripe_count { HeaderCleanup.forget_waiter(stripe, thread) }
  if MailboxCleanup.entered_if_parked(thread) is some(entered) {
    // What it had left is safe in its mailbox, which stays open for requesters. What it was inside
    // may be half changed.
    for object in entered { lose(object) }
  } else {
    for stripe in 0..stripe_count { HeaderCleanup.lose_all(stripe, thread) }
    MailboxCleanup.close(thread)
  }

  Directory.detach(thread)
}

fn lose(object: Object) { HeaderCleanup.lose(object.page(), object) }
