// Biased object locks. An object favors its first user, which then enters it without a lock.
//
// A bias is the object's value itself, kept in its owner's private table (holdings.stet). Another
// thread gets in line at the object's header (headers.stet), and asks through the owner's mailbox
// (mailbox.stet). The owner gives the value back at a checkpoint, or the requester takes it if the
// owner is blocked. Such a revocation counts against the object and its class (revocations.stet).
// An ordinary lock is the same move of the value, made at every outermost entry and exit. A `wait`
// gives the value back too, and its thread sleeps at the header until it's moved to the line.
//
// This file has only the public calls. The steps behind them are in its parts.

pub module

part entering, requests, owners, known_classes, proofs/terms, proofs/values

import tasks
import ./classes
import ./directory { Directory, Records }
import ./headers { Grant }
import ./holdings { Holdings, only_revoked }
import ./ids { ClassNumber, ThreadId, Waiter, page_size }
import ./mailbox { Mail }
import ./reports { Kind }
import ./revocations
import ./shelves
import ./stops { Attachment, Salvage, Salvager }
import ./stripes { HeaderCleanup, Headers, MailboxCleanup, Mailboxes }
import ./tallies { Tally, counted_one, counts_kept }

pub type CantEnter = headers.CantEnter
pub type Class = ids.Class
pub type ClassReport = reports.ClassReport
pub type Entries = reports.Entries
pub type Object = ids.Object
pub type ObjectThreshold = classes.ObjectThreshold
pub type Policy = classes.Policy
pub type Report = reports.Report
pub type Thresholds = classes.Thresholds

// The number of entries from one automatic checkpoint to the next.
pub type Interval = Int where it >= 1

// The thread wasn't inside an object that it tried to leave, remove, wait on, notify or move to
// another class, or whose value it tried to reach.
pub data NotInside {}

// Why a `wait` returned. Either way, the thread is inside the object again.
pub type Wakeup = notified | timed_out

// Provide this with `new`, around the call that starts the threads.
pub port Locks<T: Copy + Owned> {}

pub type Heap<T: Copy + Owned> {}

pub Heap<T> is Locks<T> {
  with Directory = Records.new()
  with Headers, HeaderCleanup = stripes.new_headers<T>()
  with Mailboxes, MailboxCleanup = stripes.new_mailboxes<T>()
  with Salvage = Salvager<T>.new()
}

// Returns a heap with no classes, whose objects each hold a T.
pub fn new<T: Copy + Owned>() -> Heap<T> { Heap {} }

// Makes a class with a policy of its own. The name is only for the report.
pub fn define_class(name: Str, thresholds: Thresholds = Thresholds {}) -> Class uses Directory {
  Directory.define_class(name, thresholds)
}

// Returns a class's policy. After a change, each thread follows it from the checkpoint at which it
// hears of it. That's its next one, unless that races with the change.
pub fn policy(class: Class) -> Policy uses Directory { Directory.policy(class) }

// Policies and revocations are current. Entries and checkpoints are those of the threads that have
// ended, and those that running threads have published.
pub fn report() -> Report uses Directory { Directory.report() }

// One thread's way into the heap. Everything in it is private to that thread.
pub unique type Thread<T: Copy + Owned> {
  me: Waiter,
  holdings: Holdings<T> = Holdings.new(),

  // The numbers of the classes that the thread has given objects to.
  numbers: Map<Class, ClassNumber> = Map(),

  // What the thread last heard of each class's policy, by the class's number.
  policies: List<Policy?> = [],

  // The stripe where the thread makes objects, and how many more it may make before it moves on.
  stripe: Int = 0,
  creations_left: Size = 0,
  checkpoint_every: Interval,

  // The counts that haven't been published.
  checkpoints: Int = 0,
  tally: Tally,

  // This is here so that it goes wherever the thread does, since a caller may swap two Threads.
  attachment: Attachment,
}
  // Each entry counts this down, so no more than `checkpoint_every` come between two checkpoints.
  claim 0 <= @tally.left() <= @checkpoint_every

  // Only an entry is counted, and only a checkpoint starts the countdown again.
  claim every method except [
    enter,
    enter_now,
    acquire,
    visit,
    visit_slowly,
    wait,
    come_back,
    value,
    publish_counts,
    detach,
  ] {
    counts_kept(old @tally, @tally) and counted_down(old self, self, 0)
  }

// Runs `work` as a thread of the heap. When it returns or fails, the thread gives back all of its
// objects, including any that it was still inside. A smaller `checkpoint_every` answers other
// threads sooner, and costs this one more. It panics, and changes nothing, unless the heap that was
// provided last is one of T.
pub fn Thread.attach<T: Copy + Owned, R, E>(
  checkpoint_every: Interval = 1024,
  work: fn(edit Thread<T>) -> R fails E,
) -> R fails E uses Directory, Headers, HeaderCleanup, Mailboxes, MailboxCleanup, Salvage, tasks {
  claim Thread.detach called

  if not stripes.is_latest_heap<T>() {
    panic("use one heap at a time: a thread can only attach to the heap that was provided last")
  }

  me = Waiter { thread: Directory.attach(), wake: tasks.Notify.new() }
  attachment = Attachment.new(me.thread)
  Mailboxes<T>.open(me.thread)
  var thread = Thread<T> { me, checkpoint_every, tally: Tally.new(checkpoint_every), attachment }
  result = work(edit thread) catch failure {
    thread.finish()
    fail failure
  }

  thread.finish()
  result
}

// Makes an object that favors nobody yet.
pub fn Thread.create(edit self, class: Class, take value: T) -> Object uses Directory, Headers {
  if @creations_left == 0 {
    (@stripe, @creations_left) = (Directory.next_stripe(), page_size)
  }

  class_number = @number_of(class)
  object = Headers<T>.add(@stripe, class_number, value)

  // A thread moves on at the end of a page, so that a page's objects are made one after another.
  @creations_left = if object.offset() == page_size - 1 { 0 } else { @creations_left - 1 }
  object
}

// Ends an object that the thread is inside, along with its entries, and returns its value. Its
// memory is used again, and whoever waits for it or enters it later fails with `:removed`.
pub fn Thread.remove(edit self, object: Object) -> T fails NotInside uses Headers {
  claim fails == (old @depth(object) == 0)
  claim @depth(object) == 0
  claim if succeeds {
    identical(some(result), (old @holdings).value_of(object))
      and not @holdings.has(object)
      and Headers<T>.remove(object.page(), object) called
  }

  claim before Headers<T>.remove(_, ended) { ended == object and old @depth(object) > 0 }
  claim other_depths_kept(old self, self, object)

  if @depth(object) == 0 { fail NotInside {} }
  Headers<T>.remove(object.page(), object)
  @holdings.remove(object)
}

// Moves an object that the thread is inside to another class. It keeps its name, its value, its
// line and its own count of revocations, and an ordinary lock even if that was its class's. Any
// bias ends, which is no revocation, so the object is given back at the last exit. If it already
// has that class, nothing changes.
pub fn Thread.set_class(edit self, object: Object, class: Class) fails NotInside
    uses Directory, Headers {
  claim fails == (old @depth(object) == 0)
  claim if succeeds {
    @numbers.get(class) is some(number) and @holdings.class_number_of(object) == number
  }

  claim if fails or @holdings.class_number_of(object) == (old @holdings).class_number_of(object) {
    identical(self, Thread { ..old self, numbers: @numbers }) and Headers<T>.set_class never called
  } else {
    not @has_bias(object) and Headers<T>.set_class(object.page(), object) called
  }

  claim before Headers<T>.set_class(_, moved, given, old_policy) {
    moved == object
      and any Thread<T>.number_of(_, named) returned number { named == class and given == number }
      and any Directory.numbered_policy(asked) returned found {
        (old @holdings).class_number_of(object) == asked and found == old_policy
      }
  }

  claim every any_object: Object {
    @depth(any_object) == (old self).depth(any_object)
      and identical(@holdings.value_of(any_object), (old @holdings).value_of(any_object))
  }

  claim holdings.only_changed(old @holdings, @holdings, object)

  if @depth(object) == 0 { fail NotInside {} }
  old_number = @holdings.class_number_of(object) else panic("an object that's entered is held")
  new_number = @number_of(class)
  if old_number == new_number { return }

  // The thread's own record of the policy won't do, since it can lag behind what others have seen.
  Headers<T>.set_class(object.page(), object, new_number, Directory.numbered_policy(old_number))
  @holdings.set_class(object, new_number)
  @tally.add_class(new_number)
}

// Enters an object, and waits if another thread has it. A thread may enter an object that it's
// already inside, and then has to leave it as many times.
pub inline fn Thread.enter(edit self, object: Object) fails CantEnter
    uses Directory, Headers, HeaderCleanup, Mailboxes, MailboxCleanup, tasks {
  claim if succeeds { @depth(object) == old @depth(object) + 1 }
  claim if old @depth(object) > 0 { succeeds and other_depths_kept(old self, self, object) }
  claim if succeeds { was_counted(old self, self, object) } else { counts_kept(old @tally, @tally) }
  claim counted_down(old self, self, 1)
  claim if old @has_bias(object) and old @tally.left() > 0 { succeeds and took_no_lock<T>() }

  @prepare_entry()
  @enter_now(object)
}

// Undoes one `enter`.
pub inline fn Thread.leave(edit self, object: Object) fails NotInside uses Headers {
  claim fails == (old @depth(object) == 0)
  claim @depth(object) == old @depth(object) - Int(succeeds)
  claim other_depths_kept(old self, self, object)

  // The last exit from an object that isn't biased sends its value home, and no other exit does.
  claim Headers<T>.release.calls.size == Int(old @depth(object) == 1 and not old @has_bias(object))
  claim before Headers<T>.release(page, given, value) {
    given == object
      and page == object.page()
      and identical(some(value), (old @holdings).value_of(object))
  }

  if not @try_leave(object) { fail NotInside {} }
}

// Returns the value of an object that the thread is inside, to read or to change in place.
pub fn Thread.value(self, object: Object) -> edit T fails NotInside {
  @holdings.entered_value(object) else fail NotInside {}
}

// Enters an object, calls `work` with its value, and leaves, even if `work` fails. For an owner
// this is the fastest way, since it finds the object once.
pub inline fn Thread.visit<T: Copy + Owned, R: Owned, E>(
  edit self,
  object: Object,
  work: nonblocking fn(edit T) -> R fails E,
) -> R fails CantEnter | E
    uses Directory, Headers, HeaderCleanup, Mailboxes, MailboxCleanup, tasks {
  claim if succeeds { @depth(object) == old @depth(object) }
  claim if succeeds { was_counted(old self, self, object) }
  claim counted_down(old self, self, 1)

  @prepare_entry()

  // `work` can't reach the thread, so no checkpoint can come, and the depth can stay as it is.
  is_noted = @holdings.is_noted(object)
  edit slot = @holdings.get(object) else return @visit_slowly(object, work)
  match holdings.entry_for(slot, is_noted) {
    :outermost(class_number) => @tally.count_biased(class_number)
    :nested(class_number) => @tally.count_nested(class_number)
    :not_held => return @visit_slowly(object, work)
  }

  work(edit slot.value())
}

// Leaves an object wholly, and blocks until another thread notifies this one or `timeout` runs out.
// It then waits in line, with no timeout, and returns once it's inside at the depth that it had. If
// it fails as entering does, that depth is 0. The object has an ordinary lock from then on.
pub fn Thread.wait(edit self, object: Object, timeout: Duration = forever) -> Wakeup
    fails NotInside | CantEnter uses Headers, Mailboxes, tasks {
  claim (fails NotInside) == (old @depth(object) == 0)
  claim if old @depth(object) == 0 {
    identical(self, old self) and Headers<T>.begin_wait never called
  }

  // The value goes to the header once, before the thread reads its mail or blocks.
  claim Headers<T>.begin_wait.calls.size == Int(old @depth(object) > 0)
  claim before Headers<T>.begin_wait(page, given, sleeper, is_sleeping, value) {
    given == object
      and page == object.page()
      and sleeper == old @me
      and is_sleeping == (timeout > 0s)
      and identical(some(value), (old @holdings).value_of(object))
      and not Mailboxes<T>.take_mail called
      and not Mailboxes<T>.park called
  }

  claim if succeeds {
    @depth(object) == old @depth(object) and came_back(old self, self, object, result)
  } else {
    counts_kept(old @tally, @tally)
  }

  claim counted_down(old self, self, Int(old @depth(object) > 0))

  (me, depth, has_time) = (@me, @depth(object), timeout > 0s)
  if depth == 0 { fail NotInside {} }

  // This takes the call's first lock, so a stop at any later one doesn't find the value here.
  Headers<T>.begin_wait(object.page(), object, me, has_time, @holdings.remove(object))
  if has_time { @blocking(() => sleep<T>(me, object, timeout)) } else { @block_until_ready(object) }
  @come_back(object, depth)
}

// Picks the thread that has slept longest in a `wait` on an object, and returns whether there was
// one. It joins the back of the object's line, and this thread stays inside.
pub fn Thread.notify(self, object: Object) -> Bool fails NotInside uses Headers {
  claim fails == (@depth(object) == 0)
  claim if fails or @has_bias(object) {
    Headers<T>.notify never called and (fails or not result)
  } else {
    Headers<T>.notify.calls.size == 1
      and any Headers<T>.notify(page, given) returned picked {
        given == object and page == object.page() and picked == result
      }
  }

  if @depth(object) == 0 { fail NotInside {} }

  // An object that has been waited on is never biased.
  not @has_bias(object) and Headers<T>.notify(object.page(), object)
}

// Picks all of an object's sleepers, in the order that they began to wait, and returns how many.
pub fn Thread.notify_all(self, object: Object) -> Int fails NotInside uses Headers {
  claim fails == (@depth(object) == 0)
  claim if fails or @has_bias(object) {
    Headers<T>.notify_all never called and (fails or result == 0)
  } else {
    Headers<T>.notify_all.calls.size == 1
      and any Headers<T>.notify_all(page, given) returned picked {
        given == object and page == object.page() and picked == result
      }
  }

  if @depth(object) == 0 { fail NotInside {} }
  if @has_bias(object) { 0 } else { Headers<T>.notify_all(object.page(), object) }
}

// Says whether the thread can enter an object without a lock, because it has its bias.
pub fn Thread.has_bias(self, object: Object) -> Bool { @holdings.has_bias(object) }

// Returns how many more times the thread has entered an object than it has left it.
pub fn Thread.depth(self, object: Object) -> Int { @holdings.depth(object) }

// Adds the thread's counts to the report. That happens by itself when the thread ends.
pub fn Thread.publish_counts(edit self) uses Directory {
  claim Directory.add_counts.calls.size == 1
    and @tally.is_zero()
    and @tally.left() == old @tally.left()
    and @checkpoints == 0
  claim before Directory.add_counts(counts, checkpoints) {
    (old @tally).equals(counts) and checkpoints == old @checkpoints
  }

  Directory.add_counts(@tally.take_counts(), replace(edit @checkpoints, 0))
}

// Answers the thread's mail. Entries do this at regular intervals, so call it yourself only in a
// long computation that enters nothing, as at the back edge of an interpreter's loop.
pub fn Thread.checkpoint(edit self) uses Headers, Mailboxes {
  claim only_revoked(old @holdings, @holdings)

  // It reads its own mail, and ends each bias that was asked for.
  claim any Mailboxes<T>.take_mail(thread) returned letters {
    thread == @me.thread and has_answered(@holdings, letters)
  }

  @tally.restart(@checkpoint_every)
  @checkpoints += 1
  letters = Mailboxes<T>.take_mail(@me.thread)
  for at, mail in letters {
    invariant only_revoked(old @holdings, @holdings) and has_answered(@holdings, letters[..at])

    match mail {
      :request(object) => @answer(object)
      :new_policy(class_number, policy) => @adopt(class_number, policy)
    }
  }
}

// Surrenders the thread's objects while `wait` runs, so that others can take those that it isn't
// inside. Put every sleep, read or other wait in one of these. It takes the same time however many
// objects there are, and those that nobody asked for are still biased afterward.
pub fn Thread.blocking<T: Copy + Owned, R, E>(edit self, wait: fn() -> R fails E) -> R fails E
    uses Headers, Mailboxes {
  claim Thread.park called and Thread.unpark called

  @park()
  result = wait() catch failure {
    @unpark()
    fail failure
  }

  @unpark()
  result
}
