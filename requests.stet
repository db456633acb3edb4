// How a thread gets an object whose value is somewhere else, to enter it or at the end of a `wait`.
//
// `obtain` has the steps of a request. The thread gets in line at the object's header, counts the
// revocation if it's the first to want that bias, asks the owner, and waits for its turn.

part of biaslock

// The slow way in, for an object whose value is somewhere else.
fn Thread.acquire(edit self, object: Object) {
  proved require @tally.has_room()
  claim if succeeds { @depth(object) == 1 }
  claim if succeeds {
    was_counted_as_locked(old self, self)
  } else {
    counts_kept(old @tally, @tally)
  }

  claim counted_down(old self, self, 1)

  @tally.count_attempt()
  grant = @obtain(object)

  // No checkpoint may come between the grant and this line, or it would drop a request for the
  // object as one that had already been answered.
  @holdings.add(object, grant.class_number, grant.is_biased, take grant.value)
  @tally.count_locked(grant.class_number)
}

fn Thread.obtain(edit self, object: Object) -> Grant<T> {
  claim Headers<T>.acquire called

  // A thread never waits before it has asked any owner that the header named, or has looked
  // whether the holder of a lock was stopped.
  claim before Thread.wait_in_line(_, wanted) {
    wanted == object and last Headers<T>.acquire returned :queued(_, next) and match next {
      :wait => true
      :check(holder) => stops.lose_if_stopped(holder, object) called
      :revoke(owner, _) | :ask(owner) =>
        ask_owner<T>(owner, object) called and Mailboxes<T>.ask(owner, object) called
    }
  }

  // Only the first to ask for a bias counts its revocation, and it does so once.
  claim Directory.count_revocation.calls.size
    == Int(last Headers<T>.acquire returned :queued(_, :revoke(_, _)))

  // A revocation counts for the class that the object had as it began.
  claim before Directory.count_revocation(counted, _, _) {
    last Headers<T>.acquire returned :queued(class_number, _) and counted == class_number
  }

  loop {
    match Headers<T>.acquire(object.page(), object, @me, @policies) {
      :granted(grant) => return grant
      :unknown_class(class_number) => _ = @known_policy(class_number)
      :queued(class_number, next) => {
        match next {
          :wait => {}
          :check(holder) => stops.lose_if_stopped(holder, object)
          :ask(owner) => ask_owner<T>(owner, object)
          :revoke(owner, bias) => {
            revocations.count_and_announce(owner, bias, object, class_number)
            ask_owner<T>(owner, object)
          }
        }

        return @wait_in_line(object)
      }
    }
  }
}

// Leaves a request in an owner's mailbox. If the owner is parked and isn't inside the object, this
// gives it back on the owner's behalf instead.
fn ask_owner<T: Copy + Owned>(owner: ThreadId, object: Object) {
  claim Mailboxes<T>.ask(owner, object) called
  claim after Mailboxes<T>.ask returned some(_) {
    Headers<T>.recover(object.page(), object, owner) called
  }

  claim after Mailboxes<T>.ask returned none { stops.lose_if_stopped(owner, object) called }

  value = Mailboxes<T>.ask(owner, object) else return stops.lose_if_stopped(owner, object)
  errand = Errand { owner, object }
  Headers<T>.recover(object.page(), object, owner, value)
  errand.cancel_cleanup()
}

// Stands for a value that's being carried from a parked owner to the object's header. The header
// names the owner, so the carrier's Attachment doesn't cover it.
unique type Errand { owner: ThreadId, object: Object } cleanup stops.lose(owner, object)

fn Thread.wait_in_line(edit self, object: Object) -> Grant<T> {
  @block_until_ready(object)

  // However the wait ends, it's the header that says whether the turn came, and in which class.
  loop {
    match Headers<T>.leave_line(object.page(), object, @me.thread, @policies) {
      :granted(grant) => return grant
      :unknown_class(class_number) => _ = @known_policy(class_number)
    }
  }
}

// Returns when the thread's turn has come, the object is gone or the task is canceled.
fn Thread.block_until_ready(edit self, object: Object) {
  me = @me

  if Headers<T>.is_ready(object.page(), object, me.thread) {
    // In a unit of work, blocking would copy the whole table. The thread still reads its mail,
    // since its own request may have changed the class's policy.
    @checkpoint()
  } else {
    // A waiter blocks like any other owner, so two that want each other's idle objects get them.
    _ = @blocking(() => await_turn<T>(me, object))
  }
}

// Returns false if the time ran out or the task was canceled first.
fn await_turn<T: Copy + Owned>(me: Waiter, object: Object, timeout: Duration = forever) -> Bool {
  me.wake.wait_until(timeout, () => Headers<T>.is_ready(object.page(), object, me.thread))
}

// Returns when a sleeper's turn has come, the object is gone or the task is canceled.
fn sleep<T: Copy + Owned>(me: Waiter, object: Object, timeout: Duration) {
  if await_turn<T>(me, object, timeout) or tasks.is_canceled() { return }
  Headers<T>.time_out(object.page(), object, me.thread)
  _ = await_turn<T>(me, object)
}

// Takes an object back at the end of a wait, if the thread's turn has come.
fn Thread.come_back(edit self, object: Object, depth: Size) -> Wakeup {
  proved require depth > 0
  claim if succeeds {
    @depth(object) == depth and came_back(old self, self, object, result)
  } else {
    counts_kept(old @tally, @tally)
  }

  claim counted_down(old self, self, 1)

  @prepare_entry()
  @tally.count_attempt()
  :granted(grant) = Headers<T>.leave_line(object.page(), object, @me.thread, [])
    else panic("an object that has been waited on needs no policy")
  @holdings.restore(object, grant.class_number, depth, take grant.value)
  @tally.count_locked(grant.class_number)
  if grant.was_picked { :notified } else { :timed_out }
}
