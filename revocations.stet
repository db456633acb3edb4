// Counting a revocation, for its class and for its object, and telling every thread if that changes
// the class's policy. Each of those takes its own lock, so a cleanup finishes what a stop cuts
// short.

import ./classes { ObjectCount }
import ./directory { Change, Directory }
import ./headers { Bias }
import ./ids { ClassNumber, Object, ThreadId }
import ./stripes { HeaderCleanup, MailboxCleanup }

// Stands for a revocation that may change a class's policy, until every thread has been told. One
// that never heard would go on granting itself biases. To hear twice does no harm.
unique type Announcement { class_number: ClassNumber } cleanup announce_again(class_number)

// Stands for a revocation that has counted for a class, until it has for its object too. It's newer
// than the requester's Attachment, so it's cleaned up while the requester is still first in line.
unique type Charge { object: Object, count: ObjectCount } cleanup raise_count(object, count)

// Only the class can say whether a revocation counts, so the object hears second. The requester is
// first in line meanwhile, so nobody can be granted the object on its old count.
internal fn count_and_announce(
  owner: ThreadId,
  bias: Bias,
  object: Object,
  class_number: ClassNumber,
) {
  claim Directory.count_revocation.calls.size == 1
  claim after Directory.count_revocation returned some(counted) {
    counted.change is none or announce(class_number) called
  }

  // The object's count goes up by one if the class's did, and not otherwise.
  claim Directory.count_revocation(class_number, owner, bias.granted_under) called
  claim after Directory.count_revocation returned some(counted) {
    counted.object_ordinary_at is none or count_for_object(object) called
  }

  claim before count_for_object(_, count) {
    last Directory.count_revocation returned some(counted)
      and counted.object_ordinary_at is some(threshold)
      and count == classes.count_after(bias.count, threshold)
  }

  announcement = Announcement { class_number }
  if Directory.count_revocation(class_number, owner, bias.granted_under) is some(counted) {
    if counted.object_ordinary_at is some(threshold) {
      count_for_object(object, classes.count_after(bias.count, threshold))
    }

    if counted.change is some(change) { announce(class_number, change) }
  }

  announcement.cancel_cleanup()
}

// This has to come straight after the class's count, so that no stop can fall between the two.
fn count_for_object(object: Object, count: ObjectCount) {
  claim HeaderCleanup.raise_count(object.page(), object, count) called

  charge = Charge { object, count }
  raise_count(object, count)
  charge.cancel_cleanup()
}

fn raise_count(object: Object, count: ObjectCount) {
  HeaderCleanup.raise_count(object.page(), object, count)
}

fn announce(class_number: ClassNumber, change: Change) {
  claim every thread in change.threads {
    MailboxCleanup.announce(thread, class_number, change.policy) called
  }

  for thread in change.threads { MailboxCleanup.announce(thread, class_number, change.policy) }
}

fn announce_again(class_number: ClassNumber) {
  announce(class_number, Directory.latest_change(class_number))
}
