with Locks = new<Int>()

test "news of a rebias that arrives after the switch to ordinary locks is ignored" {
  class = define_class("Queue")
  Thread<Int>.attach((edit thread) => {
    expect thread.known_policy(class) == :biased
    Mailboxes<Int>.announce(thread.me.thread, class, :ordinary)
    Mailboxes<Int>.announce(thread.me.thread, class, :rebiased)
    thread.checkpoint()
    expect thread.known_policy(class) == :ordinary
  })
}
