// How an owner gives objects up: when its mail asks it to, while it blocks, and when it exits.

part of biaslock

// Gives up a bias that was asked for. A request can outlast its bias, and the thread may by now
// have a new one, so it's the header that decides.
fn Thread.answer(edit self, object: Object) {
  claim only_revoked(old @holdings, @holdings)
  claim if Headers<T>.is_revoked(object.page(), object) returned false {
    identical(self, old self)
  } else {
    not @has_bias(object) and holdings.only_changed(old @holdings, @holdings, object)
  }

  if not Headers<T>.is_revoked(object.page(), object) { return }
  if take @holdings.revoke(object) is some(value) { release(object, value) }
}

fn Thread.park(edit self) {
  // It only returns once its own mailbox has taken the table.
  claim last Mailboxes<T>.park(thread, _) returned none and thread == @me.thread
  claim before Mailboxes<T>.park(_, table) { only_revoked(old @holdings, table) }

  loop {
    @holdings = Mailboxes<T>.park(@me.thread, replace(edit @holdings, Holdings.new())) else return
    @checkpoint()
  }
}

fn Thread.unpark(edit self) {
  claim any Mailboxes<T>.unpark(thread) returned table {
    thread == @me.thread and only_revoked(table, @holdings)
  }

  @holdings = Mailboxes<T>.unpark(@me.thread)
  @checkpoint()
}

fn Thread.finish(take self) {
  @detach()
  @attachment.finish()
}

fn Thread.detach(edit self) {
  // Requests are dropped with the mailbox, so every value has to go back unasked.
  claim @holdings.is_empty()
  claim Holdings.drain called and Thread.publish_counts called
  claim Headers<T>.release_all.calls.size == holdings.hand_over_shelf.calls.size
  claim if succeeds {
    MailboxCleanup.close(@me.thread) called and Directory.detach(@me.thread) called
  }

  @holdings.drain((page, take shelf) => Headers<T>.release_all(page, shelf))
  MailboxCleanup.close(@me.thread)
  @publish_counts()
  Directory.detach(@me.thread)
}
