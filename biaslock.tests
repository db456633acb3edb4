with Locks = new<Int>()

test "news of a rebias that arrives after the switch to ordinary locks is ignored" {
  class_number = Directory.number(define_class("Queue"))
  Thread<Int>.attach((edit thread) => {
    expect thread.known_policy(class_number) == :biased
    MailboxCleanup.announce(thread.me.thread, class_number, :ordinary)
    MailboxCleanup.announce(thread.me.thread, class_number, :rebiased)
    thread.checkpoint()
    expect thread.known_policy(class_number) == :ordinary
  })
}

test "an owner's entries touch nothing shared, apart from its mailbox at each checkpoint" {
  by_visit = each(false, true)
  class = define_class("Point")
  Thread<Int>.attach(checkpoint_every: 100, (edit thread) => {
    object = thread.create(class, 0)
    thread.enter(object)
    thread.leave(object)

    // Any call of these providers would panic, since they know of no object or class.
    with Headers = stripes.new_headers<Int>(), Directory = Records.new() {
      for _ in 0..1000 {
        if by_visit {
          thread.visit(object, (edit count) => { count += 1 })
          continue
        }

        thread.enter(object)
        thread.value(object) += 1
        thread.leave(object)
      }
    }

    expect thread.checkpoints == 10
  })
}

test "a value that's dropped on its way from a parked owner is reported lost" {
  class = define_class("Point")
  Thread<Int>.attach((edit owner) => {
    object = owner.create(class, 0)
    owner.visit(object, (edit _) => {})
    id = owner.me.thread

    // These are a requester's steps, up to where a limit could stop it.
    owner.blocking(() => {
      expect Mailboxes<Int>.ask(id, object) == 0
      _ = Errand { owner: id, object }
    })

    expect owner.enter(object) fails :lost
  })
}

type NoNotifying {}

NoNotifying is Headers<Int> {
  forward add, acquire, is_ready, is_revoked, leave_line, release, release_all, remove
  forward recover, recover_all, set_class, begin_wait, time_out

  fn notify(self, _page: Int, _object: Object) -> Bool { panic("it took the header's lock") }

  fn notify_all(self, _page: Int, _object: Object) -> Int { panic("it took the header's lock") }
}

test "an owner that notifies its own object takes no lock, even if a checkpoint is due" {
  class = define_class("Point")
  Thread<Int>.attach(checkpoint_every: 1, (edit thread) => {
    object = thread.create(class, 0)
    thread.enter(object)
    checkpoints = thread.checkpoints
    with Headers = NoNotifying {} {
      expect not thread.notify(object) and thread.notify_all(object) == 0
    }

    expect thread.has_bias(object) and thread.checkpoints == checkpoints
  })
}
