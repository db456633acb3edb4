// The shared part of each object: who has it, who is in line for it, and who is asleep on it.
//
// An object's value is in one place at a time. It rests in its header, or else a thread has moved
// it into its private table. A thread can only be inside an object whose value it has, and that's
// what keeps two threads apart.

import ./classes { ObjectCount, Policy, own_lock }
import ./ids { ClassNumber, Object, Pick, ThreadId, Waiter, last_generation, page_size }
import ./pages { Label, Page, least_room }
import ./sleepers { Sleepers }

// Pages are dealt out in turn to this many stripes, each with its own lock.
internal const stripe_count = 64

type StripeNumber = Int where 0 <= it < stripe_count

// Why a thread couldn't enter an object. It isn't inside, and has nothing to undo.
// - `interrupted`: its task was canceled, or passed its deadline, while it waited.
// - `removed`: the object has been removed.
// - `lost`: a panic or a limit stopped the thread that had it, and the value went with that thread.
pub type CantEnter = interrupted | removed | lost

// - `locked`: the thread will give the value back when it leaves, without being asked.
// - `biased`: the thread keeps it until asked. The policy is the one that it was granted under.
// - `revoked`: it was biased, and someone has asked.
internal type State<T: Copy + Owned> =
  | resting(T)
  | locked(ThreadId)
  | biased(ThreadId, Policy)
  | revoked(ThreadId)
  | vacant
  | lost

// Returns the thread that has the value, if one does.
inline fn State.holder(self) -> ThreadId? {
  match self {
    :locked(thread) | :biased(thread, _) | :revoked(thread) => thread
    :resting(_) | :vacant | :lost => none
  }
}

internal type Stripe<T: Copy + Owned> {
  number: StripeNumber,
  pages: List<Page<State<T>>> = [],

  // The next object of each place that can be used again.
  vacant: List<Object> = [],

  // The threads that wait for each object, in the order that they came. No line is empty.
  lines: Map<Object, List<Waiter>> = Map(),
  sleepers: Sleepers = Sleepers.new(),
}
  // Only a living object has a line, or sleepers.
  claim every object, line in @lines {
    not line.is_empty()
      and state_in(@pages, @number, object) is some(state)
      and state is not :vacant
  }

  claim every object: Object {
    @sleepers.on(object).is_empty()
      or (state_in(@pages, @number, object) is some(state) and state is not :vacant)
  }

  // No vacant place is listed twice, or has a living object.
  claim every object in @vacant { state_in(@pages, @number, object) is some(:vacant) }
  claim every j in 0..@vacant.size {
    every i in 0..j { @vacant[i] != @vacant[j] }
  }

  // Once an object has been removed, it stays so.
  claim every method except [page, state] {
    every object: Object { not (old self).is_removed(object) or @is_removed(object) }
  }

  // Nothing else changes a living object's count, and so nothing ends its ordinary lock.
  claim every method except [page, state, raise_count, set_class, begin_wait] {
    every object: Object {
      if (old self).count_of(object) is some(count) and @state_of(object) is not none {
        @count_of(object) == count
      }
    }
  }

internal data Grant<T: Copy + Owned> {
  value: T,
  class_number: ClassNumber,
  is_biased: Bool,
  was_picked: Bool = false,
}

// What a thread that has just joined an object's line has to do before it waits.
// - `wait`: nothing, since no thread has the object.
// - `check`: look whether the lock's holder was stopped. If not, it gives the object back unasked.
// - `revoke`: count the revocation, as the first to want this bias, and then ask its owner.
// - `ask`: ask the owner of a bias that's already revoked.
internal type NextStep = wait | check(ThreadId) | revoke(ThreadId, Bias) | ask(ThreadId)

// The policy that a bias was granted under, and its object's count before it was revoked.
internal data Bias { granted_under: Policy, count: ObjectCount }

// After `unknown_class`, nothing has changed, and the thread has to look up that class's policy.
internal type Acquired<T: Copy + Owned> =
  | granted(Grant<T>)
  | queued(ClassNumber, NextStep)
  | unknown_class(ClassNumber)

// As with `Acquired`, nothing has changed after `unknown_class`, and the thread keeps its turn.
internal type Turn<T: Copy + Owned> = granted(Grant<T>) | unknown_class(ClassNumber)

internal fn Stripe.new(number: StripeNumber) -> Stripe<T> { Stripe { number } }

internal fn Stripe.add(edit self, class_number: ClassNumber, take value: T) -> Object {
  // The name is a new one, even if its place isn't.
  claim (old self).state_of(result) is none and not (old self).is_removed(result)
  claim identical(@state_of(result), some(:resting(old value)))
    and @class_number_of(result) == class_number
  claim only_changed(old self, self, result) and @waiters_of(result).is_empty()
  claim @count_of(result) == 0

  if @vacant.pop() is some(object) {
    edit page = @page(object)
    page.state(object.offset()) = :resting(value)
    page.set_label(object.offset(), Label { generation: object.generation(), class_number })
    page.set_count(object.offset(), 0)
    return object
  }

  if (@pages.last()?.size() else page_size) == page_size {
    @pages.push(Page.new())
    @vacant.reserve(least_room)
  }

  position = @pages.size - 1
  @pages[position].push(class_number, :resting(value))
  Object.at(u32(position * stripe_count + @number), @pages[position].size() - 1)
}

// Hands over the object if nobody has it or waits for it, and otherwise puts the thread in line.
// `policies` is what the thread knows of each class's policy.
internal fn Stripe.acquire(
  edit self,
  object: Object,
  waiter: Waiter,
  policies: [Policy?],
) -> Acquired<T> fails CantEnter {
  // A value is only handed to a thread if it was here, and it then isn't here for another.
  claim (succeeds and result is :granted(_))
    == ((old self).has_value(object)
      and not (old @lines).has(object)
      and policies.get((old self).label(object).class_number.index) is some(some(_)))
  claim only_changed(old self, self, object) and identical(@sleepers, old @sleepers)
  claim if fails { identical(self, old self) }
  claim if (old self).is_removed(object) { fails :removed }
  claim if (old self).state_of(object) is some(state) {
    if state is :lost { fails :lost } else { succeeds }
  }

  claim if succeeds {
    match result {
      :granted(grant) => policies.get(grant.class_number.index) is some(some(policy))
        and was_handed_over(old self, self, object, waiter.thread, policy, grant)
        and @line_of(object).is_empty()
      :queued(class_number, next) => @class_number_of(object) == class_number
        and was_queued(old self, self, object, waiter, next)
      :unknown_class(class_number) =>
        @label_of(object)?.class_number == class_number and identical(self, old self)
    }
  }

  if @refusal(object) is some(reason) { fail reason }
  class_number = @label(object).class_number
  policy = (policies.get(class_number.index) else none) else return :unknown_class(class_number)
  if @state(object) is :resting(_) and not @has_line(object) {
    return :granted(@grant(object, waiter.thread, policy))
  }

  :queued(class_number, @join_line(object, waiter))
}

fn Stripe.join_line(edit self, object: Object, waiter: Waiter) -> NextStep {
  proved require state_in(@pages, @number, object) is not none

  @lines.get_or_insert(object, []).push(waiter)
  match @state(object) {
    :resting(_) => :wait
    :locked(thread) => :check(thread)
    :biased(thread, granted_under) => {
      @state(object) = :revoked(thread)
      :revoke(thread, Bias { granted_under, count: @count(object) })
    }

    :vacant | :lost => panic("a removed or lost object is refused")

    // The first waiter may have been stopped before it could ask, so each one asks for itself.
    :revoked(thread) => :ask(thread)
  }
}

// Raises an object's count to `count` after a revocation, unless the object has gone. It's safe to
// repeat.
internal fn Stripe.raise_count(edit self, object: Object, count: ObjectCount) {
  claim if (old self).count_of(object) is some(before) and @state_of(object) is not some(:lost) {
    @count_of(object) == max(before, count)
  }

  claim every other: Object {
    is_same(old self, self, other)
      and @label_of(other) == (old self).label_of(other)
      and (other == object or @count_of(other) == (old self).count_of(other))
  }

  if @refusal(object) is none and count > @count(object) {
    @page(object).set_count(object.offset(), count)
  }
}

// Moves an object that a thread has to another class, and ends any bias. The thread has to give the
// value back unasked, so those who join the line from now on revoke nothing. If the class that it
// leaves has ordinary locks, it keeps one for life.
internal fn Stripe.set_class(
  edit self,
  object: Object,
  class_number: ClassNumber,
  old_policy: Policy,
) {
  claim (old self).holder_of(object) is some(thread)
    and identical(@state_of(object), some(:locked(thread)))
  claim @class_number_of(object) == class_number and only_changed(old self, self, object)
  claim identical(@lines, old @lines) and identical(@sleepers, old @sleepers)
  claim every any_object: Object {
    @count_of(any_object)
      == if any_object == object and old_policy == :ordinary {
        some(own_lock)
      } else {
        (old self).count_of(any_object)
      }
  }

  @check_living(object)
  edit page = @page(object)
  thread = page.state(object.offset()).holder()
    else panic("only an object that a thread has changes class")
  page.state(object.offset()) = :locked(thread)
  page.set_label(object.offset(), Label { generation: object.generation(), class_number })
  if old_policy == :ordinary { page.lock_for_life(object.offset()) }
}

// Takes back an object's value from a thread, and makes that thread one of its sleepers. The two
// are one step, so whoever has the object next can pick it.
internal fn Stripe.begin_wait(edit self, object: Object, sleeper: Waiter, take value: T) {
  claim (old self).holder_of(object) is not none
  claim identical(@state_of(object), some(:resting(old value))) and @count_of(object) == own_lock
  claim @sleepers_of(object) == (old self).sleepers_of(object) + [sleeper]
  claim identical(@lines, old @lines)
    and @class_number_of(object) == (old self).class_number_of(object)
  claim only_changed(old self, self, object)
  claim every other: Object {
    other == object or @count_of(other) == (old self).count_of(other)
  }

  if @refusal(object) is not none { panic("a thread waits only on an object that it has") }
  @release(object, value)

  // A biased object then never has sleepers, so its owner needn't come here to notify it.
  @page(object).lock_for_life(object.offset())
  @sleepers.add(object, sleeper)
}

// Moves the sleeper that has waited longest to the back of the line. Returns false if there's none.
internal fn Stripe.notify(edit self, object: Object) -> Bool {
  spec asleep = (old self).sleepers_of(object)

  claim result == not asleep.is_empty() and only_moved(old self, self, object)
  claim @sleepers_of(object) == asleep[Int(result)..]
  claim @line_of(object) == (old self).line_of(object) + all_picked(asleep[..Int(result)], :alone)

  sleeper = @sleepers.take_first(object) else return false
  @lines.get_or_insert(object, []).push(Waiter { ..sleeper, pick: :alone })
  true
}

// Moves all of an object's sleepers to the back of its line, and returns how many there were.
internal fn Stripe.notify_all(edit self, object: Object) -> Int {
  spec asleep = (old self).sleepers_of(object)

  claim result == asleep.size and only_moved(old self, self, object)
  claim @sleepers_of(object).is_empty()
  claim @line_of(object) == (old self).line_of(object) + all_picked(asleep, :with_all)

  picked = @sleepers.take_all(object).map(sleeper => Waiter { ..sleeper, pick: :with_all })
  if not picked.is_empty() { @lines.get_or_insert(object, []).extend(picked) }
  picked.size
}

// Moves a sleeper whose time has run out to the back of the line, unless it has been picked.
internal fn Stripe.time_out(edit self, object: Object, thread: ThreadId) {
  spec asleep = (old self).sleepers_of(object)

  claim only_moved(old self, self, object) and @sleepers_of(object) == without(asleep, thread)
  claim @line_of(object) == match asleep.first_where(sleeper => sleeper.thread == thread) {
    some(sleeper) => (old self).line_of(object) + [sleeper]
    none => (old self).line_of(object)
  }

  sleeper = @sleepers.take_thread(object, thread) else return
  @lines.get_or_insert(object, []).push(sleeper)
}

// Says whether a thread that's in line or asleep can stop waiting.
internal fn Stripe.is_ready(self, object: Object, thread: ThreadId) -> Bool {
  claim if @has_value(object) { result == (@line_of(object).first()?.thread == thread) }
  claim if @state_of(object) is some(:lost) { result }
  claim if @is_removed(object) { result }

  @refusal(object) is not none or @next_up(object)?.thread == thread
}

// Says whether the object's present bias has been asked for.
internal fn Stripe.is_revoked(self, object: Object) -> Bool {
  claim result == (@state_of(object) is some(:revoked(_)))

  @refusal(object) is none and @state(object) is :revoked(_)
}

// Takes a thread out of the line or the sleepers, and hands over the object if its turn has come.
// The two are one step, so a thread that gives up just as it's woken can't use up the next one's
// turn. The grant follows the class that the object has now, and not the one that the thread saw.
internal fn Stripe.finish_waiting(
  edit self,
  object: Object,
  thread: ThreadId,
  policies: [Policy?],
) -> Turn<T> fails CantEnter {
  spec line = (old self).line_of(object)
  spec asleep = (old self).sleepers_of(object)
  spec was_asleep = (old self).is_asleep(object, thread)
  spec needed = (old self).policy_for(object, policies)

  claim succeeds
    == ((old self).has_value(object)
      and (old self).next_up(object)?.thread == thread
      and not was_asleep)
  claim if succeeds {
    match result {
      :granted(grant) => needed is some(under)
        and was_handed_over(old self, self, object, thread, under, grant)
        and grant.was_picked == (line[0].pick != :unpicked)
      :unknown_class(class_number) => @class_number_of(object) == class_number and needed is none
    }
  } else {
    identical(@state_of(object), (old self).state_of(object))
  }

  claim if (old self).is_removed(object) { fails :removed }
  claim if (succeeds and result is :granted(_)) or fails :interrupted {
    if was_asleep {
      @line_of(object) == line and @sleepers_of(object) == without(asleep, thread)
    } else if succeeds {
      @line_of(object) == without(line, thread) and @sleepers_of(object) == asleep
    } else {
      gave_up(old self, self, object, thread)
    }
  } else {
    identical(self, old self)
  }

  claim only_changed(old self, self, object)

  if @refusal(object) is some(reason) { fail reason }
  if @sleepers.take_thread(object, thread) is not none { fail :interrupted }
  if @is_ready(object, thread) {
    // A lock of the object's own outranks any policy, so a sleeper needn't know one.
    class_number = @label(object).class_number
    known: Policy? = if @count(object) == own_lock {
      :ordinary
    } else {
      policies.get(class_number.index) else none
    }

    policy = known else return :unknown_class(class_number)
    was_picked = @drop_from_line(object, thread) != :unpicked
    return :granted(Grant { ..@grant(object, thread, policy), was_picked })
  }

  // Nobody needs waking for this, since the object is held or it's another waiter's turn.
  if @drop_from_line(object, thread) == :alone { _ = @notify(object) }
  fail :interrupted
}

// Takes back an object's value from the thread that has it.
internal fn Stripe.release(edit self, object: Object, take value: T) {
  claim (old self).holder_of(object) is not none
  claim identical(@state_of(object), some(:resting(old value)))
  claim identical(@lines, old @lines)
    and @class_number_of(object) == (old self).class_number_of(object)
  claim only_changed(old self, self, object) and identical(@sleepers, old @sleepers)

  @check_living(object)
  if @state(object) is :resting(_) | :lost { panic("only a value that a thread has is given back") }
  @state(object) = :resting(value)
}

// Takes back a value from a parked owner's table, if the header still names that owner. Once the
// owner has been stopped, more than one copy may be brought, and only the first is up to date.
internal fn Stripe.recover(edit self, object: Object, owner: ThreadId, take value: T) -> Bool {
  claim result == ((old self).holder_of(object) == owner)
  claim if result {
    identical(@state_of(object), some(:resting(old value)))
  } else {
    identical(self, old self)
  }

  claim identical(@lines, old @lines)
    and @class_number_of(object) == (old self).class_number_of(object)
  claim only_changed(old self, self, object) and identical(@sleepers, old @sleepers)

  if @holder(object) != owner { return false }
  @state(object) = :resting(value)
  true
}

// Ends an object whose value the caller has. Returns its waiters, who have to be woken.
internal fn Stripe.remove(edit self, object: Object) -> List<Waiter> {
  claim (old self).state_of(object) is not none and @is_removed(object)
  claim result == (old self).waiters_of(object) and @waiters_of(object).is_empty()
  claim only_changed(old self, self, object)

  @check_living(object)
  waiters = @take_waiters(object)
  generation = object.generation() + 1
  edit page = @page(object)
  page.state(object.offset()) = :vacant
  page.set_label(object.offset(), Label { generation, class_number: ClassNumber { index: 0 } })
  if generation < last_generation {
    @vacant.push(Object.at(object.page(), object.offset(), generation))
  }

  waiters
}

// Records that an object's value is gone for good, if the header still names that holder. Returns
// its waiters, who have to be woken.
internal fn Stripe.lose(edit self, object: Object, holder: ThreadId) -> List<Waiter> {
  claim if (old self).holder_of(object) == holder {
    @state_of(object) is some(:lost)
      and result == (old self).waiters_of(object)
      and @waiters_of(object).is_empty()
  } else {
    identical(self, old self) and result.is_empty()
  }

  claim only_changed(old self, self, object)

  if @holder(object) != holder { return [] }
  @state(object) = :lost
  @take_waiters(object)
}

// Lists the objects that a thread has, and that others are in line for or asleep on.
internal fn Stripe.wanted_from(self, holder: ThreadId) -> List<Object> {
  claim every object: Object {
    result.has(object) == (@holder_of(object) == holder and not @waiters_of(object).is_empty())
  }

  // A list of all that are wanted could be too large for the stopped thread's limit on memory.
  @lines.filter_map((object, _) => if @holder(object) == holder { some(object) } else { none })
    + @sleepers.objects_where((object, _) => @holder(object) == holder)
}

// Loses every object that a stopped thread had. Returns their waiters, who have to be woken.
internal fn Stripe.lose_all(edit self, stopped: ThreadId) -> List<Waiter> {
  claim every object: Object { was_lost_with(old self, self, object, stopped) }
  claim every object: Object {
    if @state_of(object) is some(:lost) {
      @waiters_of(object).is_empty()
        and every waiter in (old self).waiters_of(object) { result.has(waiter) }
    } else if @state_of(object) is not none {
      has_same_waiters(old self, self, object)
    }
  }

  for at, edit page in @pages {
    invariant @pages.size == old @pages.size
    invariant every i in 0..@pages.size {
      if i < at {
        is_swept(old @pages[i], @pages[i], stopped)
      } else {
        identical(@pages[i], old @pages[i])
      }
    }

    lose_in(edit page, stopped)
  }

  prove every object: Object { was_lost_with(old self, self, object, stopped) }
  spec swept = self
  var waiters = List<Waiter>()
  wanted = @lines.keys() + @sleepers.objects_where((object, _) => @state(object) is :lost)
  for at, object in wanted {
    invariant identical(self, Stripe { ..swept, lines: @lines, sleepers: @sleepers })
    invariant every other: Object {
      if swept.state_of(other) is some(:lost) and wanted[..at].has(other) {
        @waiters_of(other).is_empty()
          and every waiter in swept.waiters_of(other) { waiters.has(waiter) }
      } else if swept.state_of(other) is not none {
        has_same_waiters(swept, self, other)
      }
    }

    if @state(object) is :lost { waiters.append(@take_waiters(object)) }
  }

  waiters
}

fn lose_in<T: Copy + Owned>(edit page: Page<State<T>>, stopped: ThreadId) {
  claim is_swept(old page, page, stopped)

  for offset in 0..page.size() {
    invariant every at in 0..page.size() {
      page.label_at(at) == (old page).label_at(at)
        and page.count_at(at) == (old page).count_at(at)
        and identical(
          page.state_at(at),
          if at < offset {
            after_stop((old page).state_at(at), stopped)
          } else {
            (old page).state_at(at)
          },
        )
    }

    if page.state(offset).holder() == stopped { page.state(offset) = :lost }
  }
}

// Takes a stopped thread out of the line or the sleepers that it was in, if any, and passes on its
// pick. Returns those who are left in its line, since its turn may have passed to one of them.
internal fn Stripe.forget_waiter(edit self, stopped: ThreadId) -> List<Waiter> {
  claim identical(self, Stripe { ..old self, lines: @lines, sleepers: @sleepers })
  claim every object: Object { was_forgotten(old self, self, object, stopped, result) }

  @sleepers.forget(stopped)
  var others = List<Waiter>()
  spec awake = self
  wanted = @lines.keys()
  for at, object in wanted {
    invariant identical(self, Stripe { ..awake, lines: @lines, sleepers: @sleepers })
    invariant every other: Object {
      if wanted[..at].has(other) {
        was_forgotten(old self, self, other, stopped, others)
      } else {
        has_same_waiters(awake, self, other)
      }
    }

    if not @lines[object].any(waiter => waiter.thread == stopped) { continue }
    if @drop_from_line(object, stopped) == :alone { _ = @notify(object) }
    others.extend(@lines.get(object) else [])
  }

  others
}

// Takes a thread out of an object's line, and returns the pick that it had.
fn Stripe.drop_from_line(edit self, object: Object, thread: ThreadId) -> Pick {
  claim result == pick_of((old self).line_of(object), thread)
  claim @line_of(object) == without((old self).line_of(object), thread)
  claim only_moved(old self, self, object) and identical(@sleepers, old @sleepers)

  edit line = @lines.get(object) else panic("a thread leaves only a line that it's in")
  pick = line.first_where(waiter => waiter.thread == thread)?.pick else :unpicked
  line.retain(waiter => waiter.thread != thread)
  if line.is_empty() { _ = @lines.swap_remove(object) }
  pick
}

// Returns the waiter whose turn it is, if the object is there to be had.
internal fn Stripe.next_up(self, object: Object) -> Waiter? {
  if @has_line(object) and @state(object) is :resting(_) { @lines[object][0] } else { none }
}

// There's seldom any line, so this and `take_waiters` seldom have to hash.
fn Stripe.has_line(self, object: Object) -> Bool { not @lines.is_empty() and @lines.has(object) }

// Takes out everyone who is in line for an object or asleep on it.
fn Stripe.take_waiters(edit self, object: Object) -> List<Waiter> {
  line: List<Waiter> = if @lines.is_empty() { [] } else { @lines.swap_remove(object) else [] }
  line + @sleepers.take_all(object)
}

internal fn Stripe.refusal(self, object: Object) -> CantEnter? {
  if @label(object).generation != object.generation() { return :removed }
  if @state(object) is :lost { :lost } else { none }
}

internal inline fn Stripe.holder(self, object: Object) -> ThreadId? {
  claim result == @holder_of(object)

  thread = try @state(object).holder()
  if @label(object).generation == object.generation() { thread } else { none }
}

// A write under a removed object's name would reach whichever object has taken its place.
inline fn Stripe.check_living(self, object: Object) {
  if @label(object).generation != object.generation() or @state(object) is :vacant {
    panic("only a living object's header is changed")
  }
}

fn Stripe.grant(edit self, object: Object, thread: ThreadId, policy: Policy) -> Grant<T> {
  // Those who are still in line won't ask again, so a bias would strand them.
  is_biased = policy != :ordinary and not @has_line(object) and @count(object) != own_lock
  holder: State<T> = if is_biased { :biased(thread, policy) } else { :locked(thread) }
  :resting(value) = replace(edit @state(object), holder) else panic("a granted object is resting")
  Grant { value, class_number: @label(object).class_number, is_biased }
}

fn Stripe.page(self, object: Object) -> edit Page<State<T>> {
  if object.page() % stripe_count != @number { panic("an object is taken only to its own stripe") }
  @pages.get(object.page() / stripe_count)
    else panic("an Object is used only with the heap that made it")
}

fn Stripe.state(self, object: Object) -> edit State<T> { @page(object).state(object.offset()) }

inline fn Stripe.label(self, object: Object) -> Label { @page(object).label(object.offset()) }

inline fn Stripe.count(self, object: Object) -> ObjectCount { @page(object).count(object.offset()) }

// The label of an object's place, which may by now be for a later object.
spec fn Stripe.label_of(self, object: Object) -> Label? {
  if object.page() % stripe_count != @number { return none }
  (try @pages.get(object.page() / stripe_count)).label_at(object.offset())
}

internal spec fn Stripe.is_removed(self, object: Object) -> Bool {
  @label_of(object) is some(label) and label.generation > object.generation()
}

// The state of an object's place, if its label has that object's generation. For a vacant place,
// that's the name that it will have next.
spec fn state_in<T: Copy + Owned>(
  pages: [Page<State<T>>],
  number: Int,
  object: Object,
) -> State<T>? {
  if object.page() % stripe_count != number { return none }
  page = try pages.get(object.page() / stripe_count)
  if page.label_at(object.offset())?.generation != object.generation() { return none }
  page.state_at(object.offset())
}

internal spec fn Stripe.state_of(self, object: Object) -> State<T>? {
  state = try state_in(@pages, @number, object)
  if state is :vacant { none } else { state }
}

internal spec fn Stripe.class_number_of(self, object: Object) -> ClassNumber? {
  if @state_of(object) is none { none } else { @label_of(object)?.class_number }
}

internal spec fn Stripe.count_of(self, object: Object) -> ObjectCount? {
  if @state_of(object) is none { return none }
  (try @pages.get(object.page() / stripe_count)).count_at(object.offset())
}

// The policy that a waiter would get the object under, if it knows enough to say.
spec fn Stripe.policy_for(self, object: Object, policies: [Policy?]) -> Policy? {
  if @count_of(object) == own_lock { return :ordinary }
  try policies.get((try @class_number_of(object)).index)
}

internal spec fn Stripe.has_value(self, object: Object) -> Bool {
  @state_of(object) is some(:resting(_))
}

// The thread that the header names.
internal spec fn Stripe.holder_of(self, object: Object) -> ThreadId? {
  match try @state_of(object) {
    :locked(thread) | :biased(thread, _) | :revoked(thread) => thread
    :resting(_) | :vacant | :lost => none
  }
}

internal spec fn Stripe.line_of(self, object: Object) -> [Waiter] { @lines.get(object) else [] }

internal spec fn Stripe.sleepers_of(self, object: Object) -> [Waiter] { @sleepers.on(object) }

internal spec fn Stripe.is_asleep(self, object: Object, thread: ThreadId) -> Bool {
  @sleepers_of(object).any(sleeper => sleeper.thread == thread)
}

internal spec fn Stripe.waiters_of(self, object: Object) -> [Waiter] {
  @line_of(object) + @sleepers_of(object)
}

internal spec fn without(waiters: [Waiter], thread: ThreadId) -> [Waiter] {
  waiters.filter(waiter => waiter.thread != thread)
}

internal spec fn pick_of(line: [Waiter], thread: ThreadId) -> Pick {
  line.first_where(waiter => waiter.thread == thread)?.pick else :unpicked
}

internal spec fn all_picked(sleepers: [Waiter], pick: Pick) -> [Waiter] {
  sleepers.map(sleeper => Waiter { ..sleeper, pick })
}

// The grant has the value that rested in the header, which now names the thread. Nobody is left in
// line behind a bias, since its owner wouldn't know of them.
spec fn was_handed_over<T: Copy + Owned>(
  before: Stripe<T>,
  after: Stripe<T>,
  object: Object,
  thread: ThreadId,
  policy: Policy,
  grant: Grant<T>,
) -> Bool {
  holder: State<T> = if grant.is_biased { :biased(thread, policy) } else { :locked(thread) }
  identical(before.state_of(object), some(:resting(grant.value)))
    and identical(after.state_of(object), some(holder))
    and grant.is_biased
      == (policy != :ordinary
        and after.line_of(object).is_empty()
        and before.count_of(object) != own_lock)
    and before.class_number_of(object) == grant.class_number
    and after.class_number_of(object) == grant.class_number
}

// The waiter is last in line, and its next step names any thread that has the object. Only the
// first to ask for a bias revokes it.
spec fn was_queued<T: Copy + Owned>(
  before: Stripe<T>,
  after: Stripe<T>,
  object: Object,
  waiter: Waiter,
  next: NextStep,
) -> Bool {
  state = before.state_of(object) else return false
  after.line_of(object) == before.line_of(object) + [waiter] and match state {
    :biased(thread, granted_under) => before.count_of(object) is some(count)
      and next == :revoke(thread, Bias { granted_under, count })
      and identical(after.state_of(object), some(:revoked(thread)))
    :revoked(thread) => next == :ask(thread) and identical(after.state_of(object), some(state))
    :locked(thread) => next == :check(thread) and identical(after.state_of(object), some(state))
    :resting(_) => next == :wait and identical(after.state_of(object), some(state))
    :vacant | :lost => false
  }
}

// What a header's state becomes when a thread is stopped.
spec fn after_stop<T: Copy + Owned>(state: State<T>?, stopped: ThreadId) -> State<T>? {
  if state is some(:locked(holder) | :biased(holder, _) | :revoked(holder)) and holder == stopped {
    :lost
  } else {
    state
  }
}

spec fn is_swept<T: Copy + Owned>(
  before: Page<State<T>>,
  after: Page<State<T>>,
  stopped: ThreadId,
) -> Bool {
  after.size() == before.size() and every at in 0..before.size() {
    after.label_at(at) == before.label_at(at)
      and after.count_at(at) == before.count_at(at)
      and identical(after.state_at(at), after_stop(before.state_at(at), stopped))
  }
}

spec fn was_lost_with<T: Copy + Owned>(
  before: Stripe<T>,
  after: Stripe<T>,
  object: Object,
  stopped: ThreadId,
) -> Bool {
  identical(after.state_of(object), after_stop(before.state_of(object), stopped))
    and after.label_of(object) == before.label_of(object)
    and after.count_of(object) == before.count_of(object)
}

// The thread is neither in line nor asleep, and the others keep their order. If `notify` had picked
// it, the longest sleeper has been picked in its place.
internal spec fn gave_up<T: Copy + Owned>(
  before: Stripe<T>,
  after: Stripe<T>,
  object: Object,
  thread: ThreadId,
) -> Bool {
  (line, asleep) = (before.line_of(object), without(before.sleepers_of(object), thread))
  passed_on = Int(pick_of(line, thread) == :alone and not asleep.is_empty())
  after.line_of(object) == without(line, thread) + all_picked(asleep[..passed_on], :alone)
    and after.sleepers_of(object) == asleep[passed_on..]
}

spec fn was_forgotten<T: Copy + Owned>(
  before: Stripe<T>,
  after: Stripe<T>,
  object: Object,
  stopped: ThreadId,
  woken: [Waiter],
) -> Bool {
  gave_up(before, after, object, stopped)
    and if before.line_of(object).any(waiter => waiter.thread == stopped) {
      every waiter in after.line_of(object) { woken.has(waiter) }
    }
}

// Every other object has the state, the class, the line and the sleepers that it had.
spec fn only_changed<T: Copy + Owned>(before: Stripe<T>, after: Stripe<T>, object: Object) -> Bool {
  every other: Object { other == object or is_same(before, after, other) }
}

spec fn is_same<T: Copy + Owned>(before: Stripe<T>, after: Stripe<T>, object: Object) -> Bool {
  identical(after.state_of(object), before.state_of(object))
    and after.class_number_of(object) == before.class_number_of(object)
    and has_same_waiters(before, after, object)
}

spec fn has_same_waiters<T: Copy + Owned>(
  before: Stripe<T>,
  after: Stripe<T>,
  object: Object,
) -> Bool {
  after.line_of(object) == before.line_of(object)
    and after.sleepers_of(object) == before.sleepers_of(object)
}

// Nothing has changed but one object's line and sleepers.
spec fn only_moved<T: Copy + Owned>(before: Stripe<T>, after: Stripe<T>, object: Object) -> Bool {
  identical(after, Stripe { ..before, lines: after.lines, sleepers: after.sleepers })
    and only_changed(before, after, object)
}
