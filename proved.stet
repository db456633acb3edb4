// Proves the rules that are about several threads. Nothing imports this file.
//
// A World follows one object, which stands for any. It has the real stripe, tables and mailboxes,
// and each of its methods is one of the steps that a Thread takes under a lock, along with the
// private work beside it. The claims on World hold after every step, so they hold for any number of
// threads, in any order. That a Thread takes only these steps is tested, and not proved.

import tasks
import ./classes { ClassRecord, ObjectCount, ObjectThreshold, Policy, Thresholds, own_lock }
import ./headers { Bias, Stripe, all_picked, gave_up, pick_of, without }
import ./holdings { Holdings }
import ./ids { ClassNumber, Object, ThreadId, Waiter }
import ./mailbox { Mail, Mailbox }

const wake = tasks.Notify.new()

// How far a thread has got with asking for the object. One that has `to_check` has yet to look
// whether the holder was stopped. One that's `in_wait` is asleep or in line, and remembers the
// depth that it had.
type Phase = idle | to_ask(ThreadId) | to_check(ThreadId) | waiting | in_wait(Depth)

type Depth = Size where it > 0

type Actor {
  table: Holdings<Int> = Holdings.new(),
  mailbox: Mailbox<Int> = Mailbox.new(),

  // The mail that a checkpoint has taken, and hasn't answered yet.
  unread: List<Mail> = [],
  phase: Phase = :idle,
  has_ended: Bool = false,

  // It has been stopped, and its mailbox is still open. That may be so for good.
  is_untidy: Bool = false,
}
  claim @has_ended or not @is_untidy
  claim @unread.is_empty() or (@mailbox.parked is none and not @has_ended)

// Where the steps last put the value. It's `carried` between a table and the header.
type Place = header | table(ThreadId) | carried(Int) | dropped | removed

// A requester that has revoked a bias, and has yet to count that for the class, or for the object.
// It has a `threshold` once the class has counted it.
data Revoker {
  who: ThreadId,
  owner: ThreadId,
  bias: Bias,
  class_number: ClassNumber,
  threshold: ObjectThreshold? = none,
}

// A class, and how many of its revocations were of the object.
data Account { record: ClassRecord, added: Int = 0 }

internal type World {
  stripe: Stripe<Int>,
  object: Object,

  // A thread's id is its position here.
  actors: List<Actor> = [],
  place: Place = :header,
  last_written: Int,

  // A class's number is its position here, and `class_number` is the last that the object was
  // given.
  accounts: List<Account>,
  class_number: ClassNumber,

  // The object's revocations in classes that have a threshold for it. It's worn out by the first
  // that brings this to its class's threshold, or beyond.
  count: Int = 0,
  is_worn_out: Bool = false,
  revoker: Revoker? = none,

  // It has been waited on, or has left a class with ordinary locks.
  was_given_a_lock: Bool = false,
}
  // Only one table has the object.
  claim every who, actor in @actors { actor.holdings().has(@object) == (@place == :table(who)) }

  // The value is the last one that was written, and the header says where it is.
  claim match @place {
    :header => @stripe.state_of(@object) == :resting(@last_written)
    :table(who) => @actors.get(who) is some(actor)
      and actor.holdings().value_of(@object) == @last_written
      and (@stripe.holder_of(@object) == who or (@is_lost() and actor.has_ended))
    :carried(value) =>
      value == @last_written and (@stripe.holder_of(@object) is not none or @is_lost())
    :dropped => @is_lost() or @is_doomed()
    :removed => @stripe.is_removed(@object)
  }

  // The header, and any table that has the object, have the last class that it was given.
  claim @place == :removed or @stripe.class_number_of(@object) == @class_number
  claim every actor in @actors {
    not actor.holdings().has(@object) or actor.holdings().class_number_of(@object) == @class_number
  }

  // Each thread that's asking is in line or asleep, once, and no line stands behind an unrevoked
  // bias.
  claim @place == :removed
    or @is_lost()
    or every who, actor in @actors { places(@stripe, @object, who) == Int(actor.phase != :idle) }

  claim every waiter in @stripe.line_of(@object) { 0 <= waiter.thread < @actors.size }
  claim @stripe.state_of(@object) is not some(:biased(_, _)) or @stripe.line_of(@object).is_empty()

  // Only a thread that's in a wait is asleep or picked, and none is asleep once the object has
  // gone.
  claim every sleeper in @sleepers() { sleeper.pick == :unpicked and @is_in_wait(sleeper.thread) }

  claim not @is_gone() or (@sleepers().is_empty() and @stripe.line_of(@object).is_empty())

  claim every waiter in @stripe.line_of(@object) {
    waiter.pick == :unpicked or @is_in_wait(waiter.thread)
  }

  // A thread that's in a wait has left the object wholly.
  claim every who, actor in @actors {
    actor.phase is not :in_wait(_) or @stripe.holder_of(@object) != who
  }

  // Such an object has an ordinary lock.
  claim if @was_given_a_lock {
    (@is_gone() or @stripe.count_of(@object) == own_lock)
      and @stripe.state_of(@object) is not some(:biased(_, _))
      and every actor in @actors { not actor.holdings().has_bias(@object) }
  } else {
    every actor in @actors { actor.phase is not :in_wait(_) }
  }

  // An owner has been asked by each waiter, or is about to be.
  claim if not @is_lost()
      and @place is :table(owner)
      and @actors.get(owner) is some(holder)
      and holder.holdings().has_bias(@object) {
        @stripe.state_of(@object) is some(:biased(_, _) | :revoked(_)) and every actor in @actors {
          match actor.phase {
            :idle => true
            :to_ask(asked) => asked == owner
            :to_check(_) | :waiting => holder.has_request(@object)
            :in_wait(_) => false
          }
        }
      }

  // A thread that has ended keeps the object only if it was stopped while it was blocked.
  claim every actor in @actors {
    if actor.has_ended {
      actor.phase == :idle
        and (actor.mailbox.parked is not none or not actor.table.has(@object))
        and (actor.mailbox.parked is none or actor.is_untidy)
    }
  }

  // Whoever wants an object that a stopped thread has lost is about to find that out.
  claim if @is_doomed() and @stripe.holder_of(@object) is some(holder) {
    every actor in @actors {
      actor.phase == :idle or actor.phase == :to_ask(holder) or actor.phase == :to_check(holder)
    }
  }

  // A revoker is first in line, so nobody is granted the object until the count is settled.
  claim if @revoker is some(revoker) {
    @actors.get(revoker.who) is some(actor)
      and actor.phase is :to_ask(_)
      and (@is_gone() or @stripe.line_of(@object).first()?.thread == revoker.who)
  }

  // The header has the object's count, apart from a revocation that's between the class and the
  // header, until the object is given a lock in another way.
  claim @count >= 0 and (@is_worn_out or @count < 100)
  claim if @revoker is some(revoker) {
    (@is_gone() or @was_given_a_lock or @stripe.count_of(@object) == revoker.bias.count)
      and if revoker.threshold is some(threshold) {
        @count == revoker.bias.count + 1 and @is_worn_out == (@count >= threshold)
      } else {
        @count == revoker.bias.count and not @is_worn_out
      }
  } else {
    @is_gone()
      or @was_given_a_lock
      or (@stripe.count_of(@object) is some(count)
        and Int(count) == if @is_worn_out { Int(own_lock) } else { @count })
  }

  claim @stripe.state_of(@object) is not some(:biased(_, _)) or not @is_worn_out

  // What the object adds to one class wears it out, if nothing has sooner.
  claim every account in @accounts {
    if account.threshold() is some(threshold) {
      0 <= account.added <= min(threshold, @count) and (account.added < threshold or @is_worn_out)
    }
  }

  claim every method {
    @accounts.size == old @accounts.size and every index, account in @accounts {
      account.threshold() == (old @accounts)[index].threshold()
    }
  }

  // Only a revocation changes a class, or the object's count. Only `set_class` changes its class.
  claim every method except [count_for_class, count_other] { @accounts == old @accounts }
  claim every method except [count_for_class] {
    @count == old @count and @is_worn_out == old @is_worn_out
  }

  claim every method except [set_class] { @class_number == old @class_number }
  claim every method except [set_class, wait] { @was_given_a_lock == old @was_given_a_lock }

  // Once the object has had its last revocation, it has no more, and nobody gets its bias.
  claim every method {
    if old @is_worn_out {
      @is_worn_out
        and added_nothing(old self, self)
        and every who: ThreadId { not @has_bias(who) or (old self).has_bias(who) }
    }
  }

  // A lock from a wait or a move is for life, and only a revocation that had begun before it can
  // still count.
  claim every method {
    if old @was_given_a_lock {
      @was_given_a_lock
        and if old @revoker is none { @revoker is none and added_nothing(old self, self) }
    }
  }

  // While a thread has the object under a lock, as after a change of class, no revocation begins.
  claim every method {
    if (old @stripe).state_of(@object) is some(:locked(_)) {
      @stripe.state_of(@object) is not some(:biased(_, _) | :revoked(_))
        and (old @revoker is not none or @revoker is none)
    }
  }

  // While the object lasts, only these steps change who is asleep or picked. Each says how.
  claim every method except [wait, notify, notify_all, time_out, come_back, stop] {
    @is_gone() or (@sleepers() == (old self).sleepers() and @picked() == (old self).picked())
  }

  // Once the header has stopped naming a thread that has ended, it never names it again.
  claim every method {
    if @stripe.holder_of(@object) is some(holder) and (old self).has_ended(holder) {
      (old @stripe).holder_of(@object) == holder
    }
  }

  // Only a stop loses the object.
  claim every method except [stop, drop_errand] { (old self).is_forfeit() or not @is_forfeit() }

// Two threads are never inside one object together.
pub proof fn keeps_threads_apart(world: World, one: ThreadId, other: ThreadId) {
  claim if world.is_inside(one) and world.is_inside(other) { one == other }
}

// Whoever is inside finds what was last written there, by any thread.
pub proof fn keeps_the_value(world: World, who: ThreadId) {
  claim if world.is_inside(who) {
    world.actors[who].holdings().entered_value(world.object) == world.last_written
  }
}

// A thread in line is never held up by one that has ended, or is blocked outside the object. That
// holds even if nothing is ever tidied up after a stop.
pub proof fn strands_nobody(world: World, who: ThreadId) {
  claim if world.actors.get(who) is some(actor) and actor.phase is :waiting | :in_wait(_) {
    not world.is_doomed()
  }

  claim if world.actors.get(who) is some(actor)
      and actor.phase is :waiting | :in_wait(_)
      and not world.stripe.is_asleep(world.object, who) {
    if world.is_lost() {
      world.stripe.is_ready(world.object, who)
    } else {
      match world.place {
        // The first in line may take it, and is still there to do so.
        :header => world.stripe.line_of(world.object).first() is some(first)
          and world.stripe.is_ready(world.object, first.thread)
          and world.actors[first.thread].phase != :idle
          and not world.actors[first.thread].has_ended
        :table(owner) => world.actors[owner].will_give_back(world.object)
        :carried(_) => true
        :dropped | :removed => world.stripe.is_ready(world.object, who)
      }
    }
  }
}

// Nobody is asleep on an object that's removed or lost, and whoever was can stop waiting.
pub proof fn leaves_nobody_asleep(world: World, who: ThreadId) {
  claim if world.is_gone() {
    world.sleepers().is_empty() and world.stripe.is_ready(world.object, who)
  }
}

// Once the object is removed, no thread has it and the header refuses its name.
pub proof fn keeps_a_removed_object_out(world: World) {
  claim if world.place == :removed {
    world.stripe.is_removed(world.object)
      and every actor in world.actors { not actor.holdings().has(world.object) }
  }
}

// No object adds more than a class's threshold to that class's count, and none has a lock of its
// own before it's worn out, unless it has been waited on or has left a class with ordinary locks.
pub proof fn keeps_to_the_threshold(world: World) {
  claim every account in world.accounts {
    if account.threshold() is some(threshold) { account.added <= threshold }
  }

  claim if world.stripe.count_of(world.object) == own_lock and not world.is_gone() {
    world.is_worn_out or world.was_given_a_lock
  }
}

// Whoever is inside has the object in the last class that any thread gave it.
pub proof fn keeps_the_class(world: World, who: ThreadId) {
  claim if world.is_inside(who) {
    world.actors[who].holdings().class_number_of(world.object) == world.class_number
  }
}

// The stripe may already have any other objects. There's a class for each of the thresholds.
internal fn World.new(
  take stripe: Stripe<Int>,
  class_number: ClassNumber,
  thresholds: [Thresholds],
  value: Int,
) -> World {
  object = stripe.add(class_number, value)
  accounts = thresholds.map(limits => Account { record: ClassRecord.new("", limits) })
  World { stripe, object, last_written: value, accounts, class_number }
}

internal fn World.attach(edit self) { @actors.push(Actor {}) }

internal fn World.enter(edit self, who: ThreadId, policies: [Policy?]) {
  // There's never a second revoker to follow.
  claim old @revoker is none or @revoker == old @revoker

  // A revocation belongs to the class that the object has as it begins.
  claim if old @revoker is none and @revoker is some(revoker) {
    revoker.class_number == @class_number
  }

  if not @actors[who].is_free() or @actors[who].phase != :idle { return }
  if @actors[who].table.enter(@object) != :not_held { return }

  match @stripe.acquire(@object, Waiter { thread: who, wake }, policies) catch _ { return } {
    :granted(grant) => {
      @actors[who].table.add(@object, grant.class_number, grant.is_biased, grant.value)
      @place = :table(who)
    }
    :queued(_, :wait) => @actors[who].phase = :waiting
    :queued(_, :check(holder)) => @actors[who].phase = :to_check(holder)
    :queued(_, :ask(owner)) => @actors[who].phase = :to_ask(owner)
    :queued(class_number, :revoke(owner, bias)) => {
      @actors[who].phase = :to_ask(owner)
      @revoker = Revoker { who, owner, bias, class_number }
    }
    :unknown_class(_) => {}
  }
}

internal fn World.count_for_class(edit self) {
  // It counts for the class that it began in, and no other.
  claim every index, account in @accounts {
    (old @revoker is some(revoker) and revoker.class_number.index == index)
      or (old @accounts).get(index) == account
  }

  // Once the owner has ended, it counts for neither the class nor the object.
  claim if old @revoker is some(revoker) and (old self).has_ended(revoker.owner) {
    @accounts == old @accounts and @count == old @count
  }

  revoker = @revoker else return
  if revoker.threshold is not none { return }
  @revoker = none
  if @actors[revoker.owner].has_ended { return }
  edit account = @accounts[revoker.class_number.index]
  if not account.record.is_current(revoker.bias.granted_under) { return }

  before = account.record.revocations
  _ = account.record.add_revocation()
  account.added += account.record.revocations - before
  threshold = account.record.thresholds.object_ordinary_at else return
  @count += 1
  @is_worn_out = @count >= threshold
  @revoker = Revoker { ..revoker, threshold }
}

internal fn World.count_for_object(edit self) {
  revoker = @revoker else return
  threshold = revoker.threshold else return
  @stripe.raise_count(@object, classes.count_after(revoker.bias.count, threshold))
  @revoker = none
}

internal fn World.ask(edit self, who: ThreadId) {
  if @revoker?.who == who { return }
  :to_ask(owner) = @actors[who].phase else return
  @actors[who].phase = :to_check(owner)
  value = @actors[owner].mailbox.ask(@object) else return
  @actors[who].phase = :waiting
  @place = :carried(value)
}

internal fn World.check(edit self, who: ThreadId) {
  :to_check(holder) = @actors[who].phase else return
  @actors[who].phase = :waiting
  if @actors[holder].has_lost(@object) { _ = @stripe.lose(@object, holder) }
}

// A waiter may do this before its turn, as when it's canceled.
internal fn World.leave_line(edit self, who: ThreadId, policies: [Policy?]) {
  if not @actors[who].is_free() or @actors[who].phase != :waiting { return }
  proof takes_its_own_pick(@stripe.line_of(@object), who)
  proof changes_nothing_if_absent(@sleepers(), who)
  prove not @stripe.is_asleep(@object, who)
  turn = @stripe.finish_waiting(@object, who, policies) catch _ {
    @actors[who].phase = :idle
    prove if not (old self).is_gone() { gave_up(old @stripe, @stripe, @object, who) }
    proof moves_the_others(old @stripe, @stripe, @object, who)
    return
  }

  :granted(grant) = turn else return
  @actors[who].phase = :idle
  @actors[who].table.add(@object, grant.class_number, grant.is_biased, grant.value)
  @place = :table(who)
}

// With a timeout of zero or less, `time_out` follows under the same lock.
internal fn World.wait(edit self, who: ThreadId) {
  claim @picked() == (old self).picked()
  claim if (old self).can_act_inside(who) {
    @sleepers() == (old self).sleepers() + [Waiter { thread: who, wake }]
      and @actors[who].phase is :in_wait(depth)
      and depth == (old @actors)[who].table.depth(@object)
      and not @is_inside(who)
  } else {
    identical(self, old self)
  }

  if not @can_act_inside(who) { return }
  edit actor = @actors[who]
  actor.phase = :in_wait(actor.table.depth(@object))
  @stripe.begin_wait(@object, Waiter { thread: who, wake }, actor.table.remove(@object))
  (@place, @was_given_a_lock) = (:header, true)
}

// Even an owner, which doesn't look at the header, misses no sleeper.
internal fn World.notify(edit self, who: ThreadId) -> Bool {
  spec asleep = (old self).sleepers()

  claim result == ((old self).can_act_inside(who) and not asleep.is_empty())
  claim @sleepers() == asleep[Int(result)..]
  claim @picked() == (old self).picked() + all_picked(asleep[..Int(result)], :alone)

  @can_act_inside(who) and not @actors[who].table.has_bias(@object) and @stripe.notify(@object)
}

internal fn World.notify_all(edit self, who: ThreadId) -> Int {
  spec asleep = (old self).sleepers()

  claim result == if (old self).can_act_inside(who) { asleep.size } else { 0 }
  claim @sleepers() == asleep[result..]
  claim @picked() == (old self).picked() + all_picked(asleep[..result], :with_all)

  if not @can_act_inside(who) or @actors[who].table.has_bias(@object) { return 0 }
  @stripe.notify_all(@object)
}

// A thread that has been picked keeps its pick.
internal fn World.time_out(edit self, who: ThreadId) {
  claim @sleepers() == without((old self).sleepers(), who) and @picked() == (old self).picked()

  @stripe.time_out(@object, who)
}

// Ends a wait, and returns whether the thread was notified, or none if it failed. As with
// `leave_line`, it may do this at any time.
internal fn World.come_back(edit self, who: ThreadId) -> Bool? {
  spec before = (old @actors)[who]

  // It's notified exactly if it was picked, and it uses up no other thread's pick.
  claim if result is some(is_notified) {
    is_notified == (old self).picked().any(waiter => waiter.thread == who)
      and @sleepers() == (old self).sleepers()
      and @picked() == without((old self).picked(), who)
  }

  claim if result is not none {
    before.phase is :in_wait(depth) and @actors[who].table.depth(@object) == depth
  }

  claim if result is not none {
    @actors[who].table.value_of(@object) == old @last_written
      and every other: ThreadId { other == who or not @is_inside(other) }
  }

  claim if result is none {
    if before.is_free() and (old self).is_in_wait(who) and not (old self).is_gone() {
      gave_up(old @stripe, @stripe, @object, who) and not @is_inside(who)
    } else {
      identical(@stripe, old @stripe)
    }
  }

  if not @actors[who].is_free() { return none }
  :in_wait(depth) = @actors[who].phase else return none
  proof takes_its_own_pick(@stripe.line_of(@object), who)
  proof changes_nothing_if_absent(@stripe.line_of(@object), who)
  proof changes_nothing_if_absent(@sleepers(), who)
  proof has_one_pick(@stripe.line_of(@object), who)
  prove @is_gone() or places(@stripe, @object, who) == 1
  @actors[who].phase = :idle
  turn = @stripe.finish_waiting(@object, who, []) catch _ {
    prove if not (old self).is_gone() { gave_up(old @stripe, @stripe, @object, who) }
    proof moves_the_others(old @stripe, @stripe, @object, who)
    return none
  }

  :granted(grant) = turn else return none
  @actors[who].table.restore(@object, grant.class_number, depth, grant.value)
  @place = :table(who)
  grant.was_picked
}

// `old_policy` is what the thread has just looked up for the object's present class.
internal fn World.set_class(
  edit self,
  who: ThreadId,
  class_number: ClassNumber,
  old_policy: Policy,
) {
  claim if (old self).can_act_inside(who) and class_number != old @class_number {
    @class_number == class_number
      and not @has_bias(who)
      and @stripe.state_of(@object) == :locked(who)
      and @was_given_a_lock == (old @was_given_a_lock or old_policy == :ordinary)
  } else {
    identical(self, old self)
  }

  // The value, the line, everyone's depth and any revocation that has begun are as they were.
  claim @last_written == old @last_written and @place == old @place and @revoker == old @revoker
  claim @stripe.line_of(@object) == (old @stripe).line_of(@object)
  claim @actors.size == old @actors.size
  claim every other, actor in @actors {
    actor.holdings().depth(@object) == (old @actors)[other].holdings().depth(@object)
  }

  if not @can_act_inside(who) or @actors[who].table.class_number_of(@object) == class_number {
    return
  }

  @stripe.set_class(@object, class_number, old_policy)
  @actors[who].table.set_class(@object, class_number)
  @class_number = class_number
  if old_policy == :ordinary { @was_given_a_lock = true }
}

// Writes as `Thread.value` does.
internal fn World.write(edit self, who: ThreadId, value: Int) {
  if not @actors[who].is_free() { return }
  edit held = @actors[who].table.entered_value(@object) else return
  held = value
  @last_written = value
}

// Writes as a visit does on its fast path, and returns what it found.
internal fn World.visit(edit self, who: ThreadId, value: Int) -> Int? {
  claim if result is some(found) {
    found == old @last_written and every other: ThreadId { other == who or not @is_inside(other) }
  }

  if not @actors[who].is_free() { return none }
  edit slot = try @actors[who].table.get(@object)
  found = replace(edit slot.value(), value)
  @last_written = value
  found
}

internal fn World.leave(edit self, who: ThreadId) {
  if not @actors[who].is_free() { return }
  if @actors[who].table.leave(@object) is :give_back(value) { @place = :carried(value) }
}

// Others may take any number of steps while a value is on its way to the header.
internal fn World.release(edit self) {
  :carried(value) = @place else return
  if @stripe.refusal(@object) is none { @stripe.release(@object, value) }
  @place = if @stripe.refusal(@object) is not none { :dropped } else { :header }
}

// A requester does the same for a parked owner.
internal fn World.recover(edit self) {
  :carried(value) = @place else return
  owner = @stripe.holder(@object) else return
  if @stripe.recover(@object, owner, value) { @place = :header }
}

// A stopped thread's mailbox keeps copies of values that have already been given back. One may be
// brought again at any time, or be dropped on the way.
internal fn World.bring_stale_copy(edit self, owner: ThreadId, value: Int) {
  claim identical(self, old self)

  if @stripe.holder(@object) == owner { return }
  _ = @stripe.recover(@object, owner, value)
  _ = @stripe.lose(@object, owner)
}

internal fn World.remove(edit self, who: ThreadId) {
  if not @actors[who].is_free() or @actors[who].table.depth(@object) == 0 { return }
  _ = @stripe.remove(@object)
  _ = @actors[who].table.remove(@object)
  @place = :removed
}

internal fn World.take_mail(edit self, who: ThreadId) {
  if @actors[who].is_free() { @actors[who].unread = @actors[who].mailbox.take_mail() }
}

// Answers one piece of mail. Any news of a policy is taken to be fresh.
internal fn World.answer(edit self, who: ThreadId) {
  // News of any class but the object's present one doesn't touch it.
  claim if (old @actors)[who].unread.first() is some(:new_policy(class_number, _))
      and class_number != @class_number {
    @has_bias(who) == (old self).has_bias(who) and @place == old @place
  }

  edit actor = @actors[who]
  if actor.unread.is_empty() { return }
  before = actor.table.get(@object)?.value()
  match actor.unread.remove(0) {
    :request(object) => if object != @object or @stripe.is_revoked(object) {
      _ = actor.table.revoke(object)
    }
    :new_policy(class_number, _) => actor.table.revoke_class(class_number, (_, take _) => {})
  }

  // The table's own claims say that it hands back the value that it had.
  if before is some(value) and actor.table.get(@object) is none { @place = :carried(value) }
}

internal fn World.park(edit self, who: ThreadId) {
  edit actor = @actors[who]
  if not actor.is_free() { return }
  actor.table = actor.mailbox.park(replace(edit actor.table, Holdings.new())) else return
}

internal fn World.unpark(edit self, who: ThreadId) {
  edit actor = @actors[who]
  if not actor.has_ended and actor.mailbox.parked is not none {
    actor.table = actor.mailbox.unpark()
  }
}

internal fn World.exit(edit self, who: ThreadId) {
  edit actor = @actors[who]
  if not actor.is_free() or actor.phase != :idle { return }
  if actor.table.get(@object)?.value() is some(value) { @place = :carried(value) }
  actor.table.drain((_, take _) => {})
  actor.has_ended = true
}

// A panic or a limit stops a thread, and `stops.tell_waiters` runs.
internal fn World.stop(edit self, who: ThreadId) {
  // It loses only an object whose header names it, and if it's blocked, only one that it's inside.
  claim if @is_forfeit() and not (old self).is_forfeit() {
    (old @stripe).holder_of(@object) == who
      and ((old @actors)[who].mailbox.parked is none or (old self).is_inside(who))
  }

  // A thread that's in a wait loses nothing, and passes on its pick.
  claim if (old self).is_in_wait(who) and not (old self).is_gone() {
    not @is_gone() and gave_up(old @stripe, @stripe, @object, who)
  } else {
    @is_gone() or (@sleepers() == (old self).sleepers() and @picked() == (old self).picked())
  }

  if @revoker is some(revoker) and revoker.who == who {
    // The cleanup of its Charge comes first, and is the step `count_for_object`.
    if revoker.threshold is not none { return }
    @revoker = none
  }

  proof takes_its_own_pick(@stripe.line_of(@object), who)
  proof changes_nothing_if_absent(@sleepers(), who)
  edit actor = @actors[who]
  if actor.has_ended { return }
  (actor.has_ended, actor.is_untidy, actor.phase, actor.unread) = (true, true, :idle, [])
  _ = @stripe.forget_waiter(who)
  prove gave_up(old @stripe, @stripe, @object, who)
  proof moves_the_others(old @stripe, @stripe, @object, who)
  if @stripe.wanted_from(who).has(@object) and actor.has_lost(@object) {
    _ = @stripe.lose(@object, who)
  }

  if actor.mailbox.parked is none {
    actor.table = Holdings.new()
    if @place == :table(who) { @place = :dropped }
  }
}

// `stops.tidy_up` may come at any time after that, or never.
internal fn World.tidy_up(edit self, who: ThreadId) {
  claim if @actors[who].has_ended { not @actors[who].holdings().has(@object) }

  edit actor = @actors[who]
  if not actor.is_untidy { return }
  if actor.mailbox.entered_if_parked() is some(entered) {
    if entered.has(@object) { _ = @stripe.lose(@object, who) }
    table = actor.mailbox.parked_table()
    if table.pages().has(@object.page())
        and table.copy_shelf(@object.page()).get(@object) is some(slot) {
      @place = if @stripe.recover(@object, who, slot.value()) { :header } else { :dropped }
    }
  } else {
    _ = @stripe.lose_all(who)
  }

  actor = Actor { has_ended: true }
}

// A requester is stopped while it carries the value.
internal fn World.drop_errand(edit self) {
  if @place is not :carried(_) { return }
  if @stripe.holder(@object) is some(owner) { _ = @stripe.lose(@object, owner) }
  @place = :dropped
}

// These are the steps that are about other objects. They may be any at all, even against the rules,
// and may use the object's own place once it has been removed.
internal type HeaderStep =
  | acquire(ThreadId, List<Policy?>)
  | finish_waiting(ThreadId, List<Policy?>)
  | raise_count(ObjectCount)
  | release(Int)
  | recover(ThreadId, Int)
  | set_class(ClassNumber, Policy)
  | begin_wait(ThreadId, Int)
  | notify
  | notify_all
  | time_out(ThreadId)
  | remove
  | lose(ThreadId)

internal type TableStep =
  | add(ClassNumber, Bool, Int)
  | restore(ClassNumber, Depth, Int)
  | enter
  | write(Int)
  | set_class(ClassNumber)
  | leave
  | revoke
  | remove

internal fn World.create_other(edit self, class_number: ClassNumber, value: Int) -> Object {
  claim result != @object

  @stripe.add(class_number, value)
}

internal fn World.change_other_header(edit self, other: Object, step: HeaderStep) {
  if other == @object { return }
  match step {
    :acquire(who, policies) => _ = @stripe.acquire(
      other,
      Waiter { thread: who, wake },
      policies,
    ) catch _ {
      return
    }
    :finish_waiting(who, policies) => _ = @stripe.finish_waiting(other, who, policies) catch _ {
      return
    }
    :raise_count(count) => @stripe.raise_count(other, count)
    :release(value) => @stripe.release(other, value)
    :recover(who, value) => _ = @stripe.recover(other, who, value)
    :set_class(class_number, old_policy) => @stripe.set_class(other, class_number, old_policy)
    :begin_wait(who, value) => @stripe.begin_wait(other, Waiter { thread: who, wake }, value)
    :notify => _ = @stripe.notify(other)
    :notify_all => _ = @stripe.notify_all(other)
    :time_out(who) => @stripe.time_out(other, who)
    :remove => _ = @stripe.remove(other)
    :lose(who) => _ = @stripe.lose(other, who)
  }
}

internal fn World.change_other_slot(edit self, who: ThreadId, other: Object, step: TableStep) {
  if other == @object or not @actors[who].is_free() { return }
  edit table = @actors[who].table
  match step {
    :add(class_number, is_biased, value) => table.add(other, class_number, is_biased, value)
    :restore(class_number, depth, value) => table.restore(other, class_number, depth, value)
    :enter => _ = table.enter(other)
    :write(value) => if edit table.get(other) is some(slot) { slot.value() = value }
    :set_class(class_number) => if table.depth(other) > 0 { table.set_class(other, class_number) }
    :leave => _ = table.leave(other)
    :revoke => _ = table.revoke(other)
    :remove => _ = table.remove(other)
  }

  prove holdings.is_same((old @actors)[who].table, table, @object)
}

internal fn World.ask_for_other(edit self, owner: ThreadId, other: Object) {
  if other != @object { _ = @actors[owner].mailbox.ask(other) }
}

internal fn World.count_other(edit self, class_number: ClassNumber) {
  _ = @accounts[class_number.index].record.add_revocation()
}

internal fn World.announce(edit self, who: ThreadId, class_number: ClassNumber, policy: Policy) {
  @actors[who].mailbox.announce(class_number, policy)
}

// Says whether a thread is running, and isn't in the middle of a checkpoint.
fn Actor.is_free(self) -> Bool {
  not @has_ended and @mailbox.parked is none and @unread.is_empty()
}

// This is what `MailboxCleanup.has_lost` answers.
fn Actor.has_lost(self, object: Object) -> Bool { @is_untidy and @mailbox.would_lose(object) }

fn World.can_act_inside(self, who: ThreadId) -> Bool {
  actor = @actors[who]
  actor.is_free() and actor.phase == :idle and actor.table.depth(@object) > 0
}

// A thread's table, wherever it is.
spec fn Actor.holdings(self) -> Holdings<Int> { @mailbox.parked else @table }

spec fn Actor.has_request(self, object: Object) -> Bool {
  (any mail in @mailbox.mail { mail == :request(object) })
    or any mail in @unread { mail == :request(object) }
}

// Either it's inside and gives the object back at its last exit, or it's awake and has been asked.
spec fn Actor.will_give_back(self, object: Object) -> Bool {
  is_last_stay = @holdings().depth(object) > 0 and not @holdings().has_bias(object)
  not @has_ended and (is_last_stay or (@mailbox.parked is none and @has_request(object)))
}

spec fn World.is_lost(self) -> Bool { @stripe.state_of(@object) is some(:lost) }

// A stopped thread has lost the object, and its header doesn't say so yet.
spec fn World.is_doomed(self) -> Bool {
  @stripe.holder_of(@object) is some(holder)
    and @actors.get(holder) is some(actor)
    and actor.has_lost(@object)
}

spec fn World.is_forfeit(self) -> Bool { @is_lost() or @is_doomed() }

spec fn World.is_gone(self) -> Bool { @is_lost() or @place == :removed }

spec fn World.sleepers(self) -> [Waiter] { @stripe.sleepers_of(@object) }

// Those in line who have been picked.
spec fn World.picked(self) -> [Waiter] { picked_in(@stripe.line_of(@object)) }

spec fn picked_in(line: [Waiter]) -> [Waiter] { line.filter(waiter => waiter.pick != :unpicked) }

spec fn Account.threshold(self) -> Int? { @record.thresholds.object_ordinary_at }

spec fn added_nothing(before: World, after: World) -> Bool {
  after.accounts.size == before.accounts.size
    and every index, account in after.accounts { account.added == before.accounts[index].added }
}

spec fn World.has_bias(self, who: ThreadId) -> Bool {
  @actors.get(who) is some(actor) and actor.holdings().has_bias(@object)
}

spec fn World.has_ended(self, who: ThreadId) -> Bool {
  @actors.get(who) is some(actor) and actor.has_ended
}

spec fn World.is_in_wait(self, who: ThreadId) -> Bool {
  @actors.get(who) is some(actor) and actor.phase is :in_wait(_)
}

spec fn World.is_inside(self, who: ThreadId) -> Bool {
  @actors.get(who) is some(actor) and actor.holdings().depth(@object) > 0
}

// A thread that leaves a line takes its own pick with it, and no other.
proof fn takes_its_own_pick(line: [Waiter], who: ThreadId) {
  claim picked_in(without(line, who)) == without(picked_in(line), who)
  claim if every waiter in line { waiter.thread != who or waiter.pick == :unpicked } {
    picked_in(without(line, who)) == picked_in(line) and pick_of(line, who) == :unpicked
  }
}

proof fn has_one_pick(line: [Waiter], who: ThreadId) {
  claim if line.count(waiter => waiter.thread == who) == 1
      and line.first() is some(first)
      and first.thread == who {
    (first.pick != :unpicked) == picked_in(line).any(waiter => waiter.thread == who)
  }
}

proof fn changes_nothing_if_absent(waiters: [Waiter], who: ThreadId) {
  claim if not waiters.any(waiter => waiter.thread == who) {
    without(waiters, who) == waiters and pick_of(waiters, who) == :unpicked
  }
}

// Each other thread is in line or asleep as often as it was.
proof fn moves_the_others(before: Stripe<Int>, after: Stripe<Int>, object: Object, who: ThreadId) {
  claim if gave_up(before, after, object, who) {
    every other: ThreadId {
      places(after, object, other) == if other == who { 0 } else { places(before, object, other) }
    }
  }

  claim if gave_up(before, after, object, who) {
    every waiter in after.line_of(object) {
      waiter.thread != who
        and (before.line_of(object).has(waiter) or before.is_asleep(object, waiter.thread))
    }
  }
}

// Counts a thread's places among an object's line and its sleepers.
spec fn places(stripe: Stripe<Int>, object: Object, who: ThreadId) -> Int {
  stripe.line_of(object).count(waiter => waiter.thread == who)
    + stripe.sleepers_of(object).count(sleeper => sleeper.thread == who)
}
