// The terms that the claims on a Thread are written in.

part of biaslock

spec fn other_depths_kept<T: Copy + Owned>(
  before: Thread<T>,
  after: Thread<T>,
  object: Object,
) -> Bool {
  every other: Object { other == object or after.depth(other) == before.depth(other) }
}

spec fn has_answered<T: Copy + Owned>(table: Holdings<T>, letters: [Mail]) -> Bool {
  every mail in letters {
    if mail is :request(object) {
      not table.has_bias(object) or Headers<T>.is_revoked(object.page(), object) returned false
    }
  }
}

// The entry was counted once, in its object's class. It's called locked if it went to the header.
spec fn was_counted<T: Copy + Owned>(before: Thread<T>, after: Thread<T>, object: Object) -> Bool {
  kind: Kind = if before.depth(object) == 0 { :biased } else { :nested }
  (before.depth(object) == 0 and was_counted_as_locked(before, after))
    or (not Headers<T>.acquire called
      and before.holdings.class_number_of(object) is some(class_number)
      and counted_one(before.tally, after.tally, class_number, kind))
}

spec fn was_counted_as_locked<T: Copy + Owned>(before: Thread<T>, after: Thread<T>) -> Bool {
  Headers<T>.acquire called
    and any Thread<T>.obtain returned grant {
      counted_one(before.tally, after.tally, grant.class_number, :locked)
    }
}

// The thread has what the header handed over, without its bias, and has counted one locked entry.
spec fn came_back<T: Copy + Owned>(
  before: Thread<T>,
  after: Thread<T>,
  object: Object,
  wakeup: Wakeup,
) -> Bool {
  not after.has_bias(object)
    and any Headers<T>.leave_line(_, given) returned :granted(grant) {
      given == object
        and identical(after.holdings.value_of(object), some(grant.value))
        and (wakeup == :notified) == grant.was_picked
        and counted_one(before.tally, after.tally, grant.class_number, :locked)
    }
}

// The thread has read its mail, or else it's this many entries closer to doing so.
spec fn counted_down<T: Copy + Owned>(before: Thread<T>, after: Thread<T>, entries: Int) -> Bool {
  after.checkpoint_every == before.checkpoint_every
    and (Mailboxes<T>.take_mail called or after.tally.left() == before.tally.left() - entries)
}

spec fn took_no_lock<T: Copy + Owned>() -> Bool {
  not Headers<T>.acquire called
    and not Headers<T>.release called
    and not Mailboxes<T>.take_mail called
}
