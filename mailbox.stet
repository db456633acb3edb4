// How other threads reach an owner. A running owner reads its mail at checkpoints. One that's about
// to block parks its holdings here, and a requester then helps itself.
//
// A mailbox never has both a request and parked holdings, so no request waits on a blocked owner.

import ./classes { Policy }
import ./holdings { Holdings, only_revoked }
import ./ids { ClassNumber, Object }

internal type Mail = request(Object) | new_policy(ClassNumber, Policy)

internal type Mailbox<T: Copy + Owned> {
  pub readonly mail: List<Mail> = [],
  pub readonly parked: Holdings<T>? = none,
}
  claim @parked is none or not @mail.any(mail => mail is :request(_))

internal fn Mailbox.new() -> Mailbox<T> { Mailbox {} }

// Asks the owner for an object. Returns its value if the owner is parked and isn't inside it.
internal fn Mailbox.ask(edit self, object: Object) -> T? {
  claim (@parked is none) == (old @parked is none)
  claim if old @parked is some(before) and @parked is some(after) {
    only_revoked(before, after)
      and holdings.only_changed(before, after, object)
      and not after.has_bias(object)
      and identical(result, if before.depth(object) == 0 { before.value_of(object) } else { none })
      and @mail == old @mail
  } else {
    result is none and @mail == old @mail + [:request(object)]
  }

  if edit @parked is some(table) { return table.revoke(object) }
  @mail.push(:request(object))
  none
}

// A parked owner hears of the change later, since nobody has to wait for it to act.
internal fn Mailbox.announce(edit self, class_number: ClassNumber, policy: Policy) {
  claim @mail == old @mail + [:new_policy(class_number, policy)] and identical(@parked, old @parked)

  @mail.push(:new_policy(class_number, policy))
}

internal fn Mailbox.take_mail(edit self) -> List<Mail> {
  claim result == old @mail and @mail.is_empty() and identical(@parked, old @parked)

  replace(edit @mail, [])
}

// Keeps the owner's holdings while it blocks. If there's mail, it returns them instead, and the
// owner has to answer that and try again.
internal fn Mailbox.park(edit self, take table: Holdings<T>) -> Holdings<T>? {
  claim @mail == old @mail
  claim if @mail.is_empty() {
    result is none and identical(@parked, some(old table))
  } else {
    identical(result, some(old table)) and identical(@parked, old @parked)
  }

  if not @mail.is_empty() { return table }
  @parked = table
  none
}

internal fn Mailbox.unpark(edit self) -> Holdings<T> {
  claim identical(some(result), old @parked) and @parked is none and @mail == old @mail

  @parked.take() else panic("a thread unparks only after it has parked")
}

// Says whether an object that the owner has would be lost if the owner were stopped now. What it's
// inside may be half changed, but what it has left is safe while its table is here.
internal fn Mailbox.would_lose(self, object: Object) -> Bool {
  table = @parked else return true
  table.depth(object) > 0
}

// Lists the objects that a parked owner is inside, or returns none if it isn't parked.
internal fn Mailbox.entered_if_parked(self) -> List<Object>? { (try @parked).entered() }

internal fn Mailbox.parked_table(self) -> read Holdings<T> {
  @parked else panic("only a parked owner's table is salvaged")
}
