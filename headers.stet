// The shared part of each object: who has it, and who is in line for it.
//
// An object's value is in one place at a time. It rests in its header, or else a thread has moved
// it into its private table. A thread can only be inside an object whose value it has, and that's
// what keeps two threads apart.

import ./classes { Policy }
import ./ids { Class, Object, ThreadId, Waiter, page_size }

// Pages are dealt out in turn to this many stripes, each with its own lock.
internal const stripe_count = 64

// An index that reaches this generation is never used again, since starting over at 0 would revive
// its old objects.
const last_generation: u32 = 0xffff_ffff

// Why a thread couldn't enter an object. It isn't inside, and has nothing to undo.
// - `interrupted`: its task was canceled, or passed its deadline, while it waited.
// - `removed`: the object has been removed.
// - `lost`: a panic or a limit stopped the thread that had it, and the value went with that thread.
pub type CantEnter = interrupted | removed | lost

type Header<T: Copy + Owned> { generation: u32, state: State<T> }

// - `locked`: the thread will give the value back when it leaves, without being asked.
// - `biased`: the thread keeps it until asked. The policy is the one that it was granted under.
// - `revoked`: it was biased, and someone has asked.
type State<T: Copy + Owned> =
  | resting(T)
  | locked(ThreadId)
  | biased(ThreadId, Policy)
  | revoked(ThreadId)
  | vacant
  | lost

internal type Stripe<T: Copy + Owned> {
  number: Size,
  headers: List<Header<T>> = [],

  // The positions in `headers` that can be used again.
  vacant: List<Size> = [],

  // The threads that wait for each object, in the order that they came. No line is empty.
  lines: Map<Size, List<Waiter>> = Map(),
}

internal data Grant<T: Copy + Owned> { value: T, is_biased: Bool }

// An owner whom a new waiter has to ask. The first to ask for a bias is the one that revokes it,
// and is told the policy that it was granted under.
internal data Owner { thread: ThreadId, revoked: Policy? }

internal type Acquired<T: Copy + Owned> = granted(Grant<T>) | queued(Owner?)

internal fn Stripe.new(number: Size) -> Stripe<T> { Stripe { number } }

internal fn Stripe.add(edit self, class: Class, take value: T) -> Object {
  position = @vacant.pop() else @headers.size
  if position == @headers.size { @headers.push(Header { generation: 0, state: :vacant }) }
  edit header = @headers[position]
  header.state = :resting(value)
  Object { index: index_at(@number, position), generation: header.generation, class }
}

// Hands over the object if nobody has it or waits for it, and otherwise puts the thread in line.
internal fn Stripe.acquire(edit self, object: Object, waiter: Waiter, policy: Policy) -> Acquired<T>
    fails CantEnter {
  // A value is only handed to a thread if it was here, and it then isn't here for another.
  claim (succeeds and result is :granted(_))
    == ((old self).has_value(object) and not (old @lines).has(object.index))
  claim if succeeds and result is :granted(grant) { was_handed_over(old self, self, object, grant) }

  if @refusal(object) is some(reason) { fail reason }
  if @header(object).state is :resting(_) and not @lines.has(object.index) {
    return :granted(@grant(object, waiter.thread, policy))
  }

  @lines.get_or_insert(object.index, []).push(waiter)
  match @header(object).state {
    :resting(_) | :locked(_) => :queued(none)
    :biased(thread, granted_under) => {
      @header(object).state = :revoked(thread)
      :queued(Owner { thread, revoked: granted_under })
    }

    :vacant | :lost => panic("a removed or lost object is refused")

    // The first waiter may have been stopped before it could ask, so each one asks for itself.
    :revoked(thread) => :queued(Owner { thread, revoked: none })
  }
}

// Says whether a thread that's in line can stop waiting.
internal fn Stripe.is_ready(self, object: Object, thread: ThreadId) -> Bool {
  @refusal(object) is not none or @next_up(object)?.thread == thread
}

// Takes a thread out of the line, and hands over the object if its turn has come. The two are one
// step, so a thread that gives up just as it's woken can't use up the next one's turn.
internal fn Stripe.leave_line(
  edit self,
  object: Object,
  thread: ThreadId,
  policy: Policy,
) -> Grant<T> fails CantEnter {
  claim succeeds == ((old self).has_value(object) and (old self).next_up(object)?.thread == thread)
  claim if succeeds { was_handed_over(old self, self, object, result) }

  if @refusal(object) is some(reason) { fail reason }
  has_turn = @is_ready(object, thread)
  edit line = @lines.get(object.index) else panic("a thread leaves only a line that it's in")
  line.retain(waiter => waiter.thread != thread)
  if line.is_empty() { _ = @lines.swap_remove(object.index) }
  if not has_turn { fail :interrupted }
  @grant(object, thread, policy)
}

// Takes back an object's value.
internal fn Stripe.release(edit self, object: Object, take value: T) {
  // An owner can be stopped while a requester is bringing its value here. The line has then been
  // sent away, and those in it expect to find the object lost.
  if @header(object).state is :lost { return }
  @header(object).state = :resting(value)
}

// Ends an object whose value the caller has. Returns its waiters, who have to be woken.
internal fn Stripe.remove(edit self, object: Object) -> List<Waiter> {
  generation = object.generation + 1
  @header(object) = Header { generation, state: :vacant }
  if generation < last_generation { @vacant.push(position_of(object)) }
  @lines.swap_remove(object.index) else []
}

// Records that an object's value is gone for good. Returns its waiters, who have to be woken.
internal fn Stripe.lose(edit self, object: Object) -> List<Waiter> {
  @header(object).state = :lost
  @lines.swap_remove(object.index) else []
}

// Loses every object that a stopped thread had. Returns their waiters, who have to be woken.
internal fn Stripe.lose_all(edit self, stopped: ThreadId) -> List<Waiter> {
  var waiters = List<Waiter>()
  for position, edit header in @headers {
    (:locked(holder) | :biased(holder, _) | :revoked(holder)) = header.state else continue
    if holder != stopped { continue }
    header.state = :lost
    waiters.append(@lines.swap_remove(index_at(@number, position)) else [])
  }

  waiters
}

// Takes a stopped thread out of the line that it was in, if any. Returns those who were with it,
// since its turn may have passed to one of them.
internal fn Stripe.forget_waiter(edit self, stopped: ThreadId) -> List<Waiter> {
  var others = List<Waiter>()
  for _, edit line in @lines {
    at = line.find_where(waiter => waiter.thread == stopped) else continue
    _ = line.remove(at)
    others.extend(line)
  }

  @lines.retain((_, line) => not line.is_empty())
  others
}

// Returns the waiter whose turn it is, if the object is there to be had.
internal fn Stripe.next_up(self, object: Object) -> Waiter? {
  if @header(object).state is :resting(_) { (try @lines.get(object.index))[0] } else { none }
}

fn Stripe.refusal(self, object: Object) -> CantEnter? {
  if @header(object).generation != object.generation { return :removed }
  if @header(object).state is :lost { :lost } else { none }
}

fn Stripe.grant(edit self, object: Object, thread: ThreadId, policy: Policy) -> Grant<T> {
  // Those who are still in line won't ask again, so a bias would strand them.
  is_biased = policy != :ordinary and not @lines.has(object.index)
  holder: State<T> = if is_biased { :biased(thread, policy) } else { :locked(thread) }
  :resting(value) =
    replace(edit @header(object).state, holder) else panic("a granted object is resting")
  Grant { value, is_biased }
}

fn Stripe.header(self, object: Object) -> edit Header<T> {
  @headers.get(position_of(object)) else panic("an Object is used only with the heap that made it")
}

fn position_of(object: Object) -> Size {
  object.page() / stripe_count * page_size + object.offset()
}

fn index_at(stripe: Size, position: Int) -> Size {
  (position / page_size * stripe_count + stripe) * page_size + position % page_size
}

spec fn Stripe.state_of(self, object: Object) -> State<T>? {
  header = try @headers.get(position_of(object))
  if header.generation == object.generation { header.state } else { none }
}

spec fn Stripe.has_value(self, object: Object) -> Bool { @state_of(object) is some(:resting(_)) }

// The grant has the value that rested in the header, which no longer has one. Nobody is left in
// line behind a bias, since its owner wouldn't know of them.
spec fn was_handed_over<T: Copy + Owned>(
  before: Stripe<T>,
  after: Stripe<T>,
  object: Object,
  grant: Grant<T>,
) -> Bool {
  before.state_of(object) is some(:resting(value))
    and identical(value, grant.value)
    and not after.has_value(object)
    and not (grant.is_biased and after.lines.has(object.index))
}
