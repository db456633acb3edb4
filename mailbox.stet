// How other threads reach an owner. A running owner reads its mail at checkpoints. One that's about
// to block parks its holdings here, and a requester then helps itself.
//
// A mailbox never has both a request and parked holdings, so no request waits on a sleeper.

import ./classes { Policy }
import ./holdings { Holdings }
import ./ids { Class, Object }

internal type Mail = request(Object) | new_policy(Class, Policy)

internal type Mailbox<T: Copy + Owned> { mail: List<Mail> = [], parked: Holdings<T>? = none }
  claim @parked is none or not @mail.any(mail => mail is :request(_))

internal fn Mailbox.new() -> Mailbox<T> { Mailbox {} }

// Asks the owner for an object. Returns its value if the owner is parked and isn't inside it.
internal fn Mailbox.ask(edit self, object: Object) -> T? {
  if edit @parked is some(holdings) { return holdings.revoke(object) }
  @mail.push(:request(object))
  none
}

// A parked owner hears of the change later, since nobody has to wait for it to act.
internal fn Mailbox.announce(edit self, class: Class, policy: Policy) {
  @mail.push(:new_policy(class, policy))
}

internal fn Mailbox.take_mail(edit self) -> List<Mail> { replace(edit @mail, []) }

// Keeps the owner's holdings while it blocks. If there's mail, it returns them instead, and the
// owner has to answer that and try again.
internal fn Mailbox.park(edit self, take holdings: Holdings<T>) -> Holdings<T>? {
  if not @mail.is_empty() { return holdings }
  @parked = holdings
  none
}

internal fn Mailbox.unpark(edit self) -> Holdings<T> {
  @parked.take() else panic("a thread unparks only after it has parked")
}

// Lists the objects that a parked owner is inside, or returns none if it isn't parked.
internal fn Mailbox.entered_if_parked(self) -> List<Object>? { (try @parked).entered() }
