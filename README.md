# biaslock
This Stet package gives each of a program's objects a lock that costs almost nothing while only one
thread uses it. It's for authors of language runtimes, who have to guard millions of objects that
mostly never leave one thread.

Each object favors the first thread that uses it. That thread is the object's *owner*, and has its
*bias*, which lets it enter without taking any lock. Another thread that wants the object has to ask
the owner for it, which is a *revocation*. The owner answers at its next *checkpoint*, and if it's
blocked, the requester helps itself.

Revocations are slow, so the package counts them. An object that keeps moving between threads gets
an ordinary lock for life. Each object also belongs to a *class*. A class whose objects keep moving
is first *rebiased*, so that each favors its next user, and is then switched to ordinary locks.

## Using it
Add the package with `stet add DIR acme/biaslock`, and write `may use tasks` below its entry in
package.stet. Then provide a heap of objects, define a class, and attach each thread to the heap. A
thread can only reach an object's value while it's inside that object.

In this program, four threads each count in an object of their own, and then add to a shared total.

```stet
import acme/biaslock { Locks, Thread }
import cores

fn main() {
  with Locks = biaslock.new<Int>() {  // Each object holds an Int. A runtime would use its own type.
    class = biaslock.define_class("Counter")
    total = Thread<Int>.attach((edit thread) => thread.create(class, 0))

    cores.each(4, _ => Thread<Int>.attach((edit thread) => {
      // Only the first of these visits takes a lock.
      mine = thread.create(class, 0)
      for _ in 0..100_000 {
        thread.visit(mine, (edit count) => { count += 1 })
      }

      counted = thread.visit(mine, (edit count) => count)

      // All four threads share `total`, and only one is inside it at a time.
      thread.enter(total)
      thread.value(total) += counted
      thread.leave(total)
    }))

    sum = Thread<Int>.attach((edit thread) => thread.visit(total, (edit count) => count))
    entries = biaslock.report().total()
    Console.print("The total is {sum}.")
    Console.print("{entries.biased} entries took no lock, and {entries.locked} took one.")
  }
}
```

It prints this:

```text
The total is 400000.
400000 entries took no lock, and 9 took one.
```

**Owners have to cooperate.** Put each sleep, read or other wait inside `blocking`, and call
`checkpoint` in a long computation that enters nothing. Otherwise requesters wait until you next do.
A wait inside `enter`, `visit` or `wait` gives up the thread's idle objects by itself.

demo/main.stet goes on to a sleeping owner and a rebias. Build it with
`stet build demo/main.stet -o tmp/demo`.

| Call | What it does |
|-|-|
| `define_class(name, thresholds)` | Makes a class. By default it's rebiased at 20 revocations, and gets ordinary locks at 40. One object gets an ordinary lock for life at 2, or at `object_ordinary_at`, which is from 1 to 100, or `none` for never. |
| `Thread<T>.attach(work)` | Runs `work` as a thread, and gives back all of its objects when that returns or fails. |
| `thread.create(class, value)` | Makes an object. Any thread may copy the `Object` that names it. |
| `thread.visit(object, work)` | Enters, lets `work` change the value, and leaves. It's the fastest way in. |
| `thread.enter(object)`, `leave(object)` | Enter and leave, to any depth. In between, `value(object)` is the value, to read or change. |
| `thread.remove(object)` | Ends an object that the thread is inside, and returns its value. |
| `thread.set_class(object, class)` | Moves an object that the thread is inside to another class. It keeps its name and its value. |
| `thread.wait(object, timeout)` | Leaves an object wholly, and sleeps until it's notified or the optional timeout runs out. Returns `:notified` or `:timed_out`, once it's inside again at its former depth. |
| `thread.notify(object)`, `notify_all(object)` | Pick the longest sleeper and return whether there was one, or pick them all and return how many. |
| `thread.blocking(wait)` | Lets others take the thread's objects during a wait. It keeps those that it's inside, and those that nobody asks for. |
| `thread.checkpoint()` | Answers other threads' requests. That also happens every 1,024 entries, or `checkpoint_every`. |
| `thread.depth(object)`, `has_bias(object)`, `policy(class)` | Say how deep the thread is inside an object, whether it has the bias, and whether a class is `biased`, `rebiased` or `ordinary`. |
| `report()` | Counts each class's revocations, and its biased, locked and nested entries. A running thread adds its own with `publish_counts()`. |

Entering fails with `:interrupted` if the task is canceled or passes its deadline as it waits, and
with `:removed` or `:lost` if the object is gone. So does `wait`, and the thread's depth there is
then 0. `wait` and the other calls on an object fail with `NotInside` unless the thread is inside.

The rest of this page uses a few more words:
- A thread's *table* is its private store of the values that it has, and its *mailbox* is where
  others leave their requests.
- An object's *header* is its shared record. It says who has the object, and holds the *line* of
  threads that are waiting to enter.
- A *unit of work* is a call of `tasks.isolated`, or a server's request. A *stop* is a panic or a
  limit that ends such a unit and its threads, but not the process. Only a stop loses an object.

## Changing an object's class
An object's kind may change as it lives, as when it's published to other threads.

```stet
thread.enter(object)
thread.set_class(object, published)
thread.leave(object)
```

- The object keeps its name, its value, its line and its sleepers, and the thread keeps its depth.
  The call isn't an entry. Setting the class that the object already has changes nothing.
- The thread's bias ends, so the object is given back at the last exit. That's no revocation, and
  neither is asking for the object before that exit.
- From then on it follows the new class's policy, even for threads that were already waiting.
- But an object that leaves a class with ordinary locks keeps an ordinary lock for life, in every
  class, and its outermost entries are reported as locked. One that left before the class got them
  can still be biased.
- Each entry is reported in the class that the object had when the thread got in. What has been
  counted stays with the old class. So does a revocation that had begun, which goes by the old
  class's thresholds.
- The object keeps its own count of revocations, and gets a lock of its own at the first that brings
  this to the new class's `object_ordinary_at`, or beyond. Revocations in a class where that's
  `none` don't add to it. If it already has a lock of its own, it keeps that.

## Waiting for a condition
This is a bounded buffer, with one thread that fills it and one that empties it.

```stet
import acme/biaslock { Locks, Object, Thread }
import cores

const capacity = 8

fn put(edit thread: Thread<Deque<Int>>, buffer: Object, item: Int) {
  thread.enter(buffer)

  // Test again after each wait, since another thread may have got in first.
  while thread.value(buffer).size == capacity { _ = thread.wait(buffer) }
  thread.value(buffer).push_back(item)
  _ = thread.notify_all(buffer)
  thread.leave(buffer)
}

fn get(edit thread: Thread<Deque<Int>>, buffer: Object) -> Int {
  thread.enter(buffer)
  loop {
    if thread.value(buffer).pop_front() is some(item) {
      _ = thread.notify_all(buffer)
      thread.leave(buffer)
      return item
    }

    _ = thread.wait(buffer)
  }
}

fn main() {
  with Locks = biaslock.new<Deque<Int>>() {
    class = biaslock.define_class("Buffer")
    buffer = Thread<Deque<Int>>.attach((edit thread) => thread.create(class, Deque()))

    cores.each(2, id => Thread<Deque<Int>>.attach((edit thread) => {
      if id == 0 {
        for item in 1..=1000 { put(edit thread, buffer, item) }
      } else {
        var sum = 0
        for _ in 0..1000 { sum += get(edit thread, buffer) }
        Console.print("{sum}")  // This prints 500500.
      }
    }))
  }
}
```

- A sleeper is blocked like any other thread. It stays inside its other objects, and its idle ones
  can be taken. It holds up nobody who wants the object that it waits on.
- Those who are picked join the back of the object's line, and the notifier stays inside. With no
  sleepers, nothing is remembered.
- A sleeper whose time runs out joins the back of the line too, as soon as its task can run, and
  can't be picked after that. The timeout doesn't limit its time in line. With a timeout of zero or
  less, it goes straight there.
- If `notify` picked a thread that's interrupted or stopped before it has the object again, the pick
  passes to the longest sleeper. A pick by `notify_all` doesn't pass on.
- A thread that's stopped during a `wait` doesn't lose that object, unless it was just giving the
  value up or taking it back.
- An object's first `wait` gives it an ordinary lock for life, even with `object_ordinary_at: none`.
  That's no revocation. Notifying never ends a bias, and takes no lock for an owner.
- The report counts coming back from a `wait` as one locked entry.

## Limits
As with any locks, two threads that are each inside an object that the other wants will deadlock.

### Heaps
- Use one heap at a time. A heap may be provided inside another, but only the one provided last can
  be attached to, even among those of one `with`. `attach` panics for any other, before its work
  runs, and leaves both heaps as they were.
- A heap can't be nested inside a unit of work whose thread uses the outer one. The compiler refuses
  that, as `provider-conflict`.
- One value from `new`, provided by two `with` blocks, makes two heaps.
- Use an `Object`, a `Class` or an attached `Thread` only under its own heap. Nothing checks that.
  Under another it may silently reach the wrong object or class, or end the process.
- A function that lists its ports has to name this package's internal ones, since `uses Locks`
  doesn't cover them. `stet check` says which. Import the module of each, as in
  `import acme/biaslock/stripes`, and write `uses stripes.Headers`.

### Stops
A biased object's value is in its owner's private memory, so a stop can lose it. Whoever wants it
then fails with `:lost`.
- A running thread's stop loses every object that it has the bias of, even those that it left long
  before.
- A blocked thread's stop loses only the objects that it's inside, and it gives back the rest.
- In a class with ordinary locks from the start, a stop loses only what the thread was inside, or
  was taking or giving back.
- A requester that's stopped as it takes an object can lose it, even if it's another thread's idle
  one. Under a memory limit of 1 MB, one `visit` lost a value of 7 MB.
- A lost object can't be entered, so it can't be removed either, and its header is never used again.

Stet runs a stopped thread's cleanup under its unit's limits. The cleanup first tells those who want
the thread's objects. That takes no longer in a larger heap, or for a thread with more objects, and
no CPU limit is too small for it. Threads that were already in line or asleep may go untold in two
cases:
- The unit's limit on memory is under 16 KB.
- The unit has a CPU limit, and tens of thousands of threads. Each takes about 2 ns for every
  thread that's waiting anywhere in the heap, and Stet allows about a second for them all. That's
  enough for 25,000 that are all asleep.

A later requester finds out for itself even then, unless it's in line behind a stopped thread. The
threads of one unit are cleaned up in turn, so in a large heap the last one's waiters may hear a
second or so late. A stop in a unit with many sleepers takes quadratic time, which was 12 s for
100,000.

The cleanup then frees what was kept for the thread. If the thread was running, that reads every
header, at about 2 ms for a million. A limit may cut it short, which Stet logs as a failed cleanup
of `Remains`. Only memory is lost: a few hundred bytes for a running thread, and its whole table for
a blocked one. Under a CPU limit of 100 ms or less, it happens at about 50 million objects in the
heap, or 20 million in that table, and sooner if several threads are stopped.

### Units of work
In a unit of work, Stet copies whatever crosses a lock. So attach long-lived threads directly under
`cores.each` or `cores.with_threads`, where nothing is copied.
- Each `blocking` or `wait`, and each entry that has to wait, copies the thread's table, at about 2
  ms for a million objects.
- Heavy requests for a thread's objects can delay the start of its `blocking` by seconds.

### Changes of policy
- Every thread that has used the class reads its whole table, at about 1 ms for a million objects.
- A change also costs every attached thread, even one that never used the class. With 100,000
  sleepers, 4,000 changes took 25 s and 4.4 GB.
- A checkpoint that races with a change can miss it, even after `policy` has shown it. The thread
  then keeps its biases until a later checkpoint.

### Large heaps, many classes and long lines
- A thread's table grows with the heap, and not only with its own objects. Under a memory limit of 1
  MB, one visit to an object made after 40 million others lost it.
- A thread with a random share of the heap can have a slot for every object in it.
- A class that has never had an object costs the others nothing. Of those that have, the first
  65,536 are the fast ones. Later ones follow the same rules, but an owner's visit takes 35 to 70
  ns, each biased object about 60 bytes more, and each of its owner's changes of policy up to 50 ns
  for each such object.
- A thread keeps 25 bytes for each class that has had an object, up to the latest that it has met.
  So a thread that uses one object of the 50,000th takes about 200 microseconds instead of 1, and
  under a memory limit of 1 MB it loses that object.
- Clearing a long line takes quadratic time, which was 4.7 s for 100,000 threads.

## Speed
These are from four cores of a shared EPYC, and vary by a tenth from one minute to the next.

bench/runtime.stet is the load that it's tuned for: four threads make 900 million entries, mostly
among four million objects of 16 bytes. It takes 6.8 s and 232 MB, of which 48 MB is its own lists
of objects. More than half of the time is spent waiting for memory, in the one entry in ten that's
at random.

An `Object` is 8 bytes. Each object has a header, which is its value's size and about 3 bytes, and
its owner has a slot for it, of that size and 8 bytes. Slots are packed where a thread's objects
were made together, or are evenly spaced among those that were. Once a revocation has counted for an
object, or a wait or a change of class has given it a lock for life, each of the 1,024 headers in
its page takes one more byte.

The steps below are from bench/main.stet, with four threads and a million objects each. Build either
program as in `stet build bench/main.stet -o tmp/bench`.

| Step | ns |
|-|-:|
| A plain Stet lock that nobody else wants, for comparison | 20 |
| A biased `visit`, over a thousand objects or a million, in order | 3 |
| A biased `enter`, `value` and `leave`, over a million | 4 |
| A checkpoint | 25 |
| `create` | 27 |
| A first use, or a `visit` under an ordinary lock | 50 to 60 |
| `blocking`, however many objects the thread has | 75 |
| Entering an object, changing its class and leaving | 95 |
| Making an object, entering it three times and removing it | 85 |
| Taking an object from a blocked owner, which is more if the revocation counts | 110 to 125 |
| Four threads at one ordinary lock | 750 to 1,000 |
| A thread that attaches, enters ten objects of a heap of nine million, and exits | 41,000 |

In test/one_slot.stet, four threads pass numbers through a one-slot buffer with `wait` and
`notify_all`, at about 2 microseconds each. A sleeper uses no processor time.

package.counts tells the compiler which branches are usual. After a change to the busy code, take it
again with `stet build bench/runtime.stet -o tmp/runtime --profile --for-package -- tmp/runtime 5`.

## What's proved, and what's tested
Here is the short answer for each promise in SPEC.md.

| The promise | What's proved | What's only tested |
|-|-|-|
| Two threads are never inside one object together, even during a transfer. | It holds for any number of threads, in a model that's built from the real headers, tables and mailboxes. | That a real thread takes the same steps as the model. |
| An owner that sleeps or exits never strands a requester for an object that it has left. | In that model, whoever has the object is inside it, or is awake and has been asked for it. | That the requester is then woken, and does get in. "Limits" has two cases in which a stop leaves waiters untold. |
| A class changes policy only at its stated threshold. | The policy changes exactly when the count of revocations reaches a threshold, and never goes back. | Which requests count, and that each thread then follows the change. |
| Nested entry counts stay exact. | `enter` adds one and `leave` takes one off, and no checkpoint or revocation alters a depth. | That an outermost `enter`, a `visit`, a `wait` or `blocking` leaves the depths in other objects alone. |
| An owner skips locking. | Unless a checkpoint is due, its `enter` neither asks the header for the object nor reads mail. | That it takes no lock at all, and that its `visit` takes none. |
| A report shows the locking avoided. | Each successful entry is counted once, and is never called biased if it went to the header. | The report's text, and how a `visit` is counted when its `work` fails. |

The proofs are for objects that hold an Int, and for the closures that this project passes. They
trust Stet's locks. They're about calls that return or fail, and don't rule out a panic.

### Proved in the model
proved.stet follows one object, with any number of threads that act in any order. They enter, ask,
count, write, change its class, block, wait, notify, time out, remove, exit and are stopped, while
anything at all happens to other objects.

**Entering**
- Two threads are never inside one object together, even during a transfer.
- A thread that's inside finds the last value that any thread wrote.
- A thread in line isn't held up by an owner that has ended, or that sleeps outside the object.
  Whoever has the object is either inside it and gives it back at the last exit, or is awake and has
  been asked for it. Once it's back, the first in line can take it.
- Once an object is removed, no thread has it. If it's removed or lost, nobody has to go on waiting,
  and nobody is asleep on it.

**Revocations**
- A revocation doesn't count, for the class or the object, if its owner has ended by then. It counts
  for no class but the one that it began in.
- No object adds more than a class's `object_ordinary_at` revocations to that class's count, even if
  it leaves and comes back.
- Once a revocation brings an object's own count to that threshold or beyond, nobody gets its bias
  again.
- Once an object has been waited on, or has left a class with ordinary locks, nobody has its bias.
  It adds no more revocations to any class's count, apart from one that had already begun.
- An object gets a lock for life in no other way.

**Changing class**
- The object's value, its line and everyone's depth stay as they were, and so do each class's policy
  and count, and the object's own count of revocations.
- The bias ends, and no revocation begins until the object has been given back.
- A thread that's inside has the object in the last class that any thread gave it. News of another
  class's policy doesn't touch it.

**Waiting**
- A thread that waits leaves the object wholly and becomes its last sleeper, in one step. It's then
  asleep until it's picked, times out, gives up or is stopped, or the object is gone.
- `notify` picks the longest sleeper, if there is one, and `notify_all` picks them all in order.
  That holds even for an owner, which doesn't look. A timeout never takes a pick away.
- A thread that comes back is told that it was notified exactly if it was picked. It's alone in the
  object, at its former depth, and finds the last value that was written.
- If `notify` picked a thread that gives up or is stopped, the longest sleeper is picked in its
  place. Nothing else picks a thread.

**Stops**
- Only a stop loses an object. A blocked thread's stop loses only one that it's inside, and a stop
  while it's asleep or in line after a `wait` doesn't lose that object.
- Once a stopped thread's waiters have been told, nobody waits or sleeps for an object that it has
  lost, even if the rest of its cleanup never runs. A later requester finds out before it waits.
- Once a stopped thread has been cleaned up, it has no objects. A leftover copy of one of its values
  never replaces a later value.

**What the model leaves out.** These are only tested:
- A real thread takes the same steps as the model's. The next section proves pieces of that.
- A waiter does get in, in the end, a timeout comes on time, and a sleeper is woken if its object is
  lost. The model has no wake-ups and no clock.
- Other threads find nothing amiss partway through the cleanup after a stop. The real one takes many
  locks, but the model has just two steps: one stops the thread and tells its waiters, and one
  tidies up. So it's only tested that the first fits within a limit, and that a cut partway through
  the second loses nothing.
- A stopped requester finishes counting its revocation before it leaves the line.
- Stet shows a unit of work as ended before anyone can learn of its stop.

### Proved of the code itself
These are proved separately for a thread's own code, and for the headers and mailboxes that it
calls. That each call reaches the right header or mailbox is only tested.

**Nested counts.** `enter` adds one to the depth, `leave` takes one off, and a `visit` that succeeds
leaves it as it was. `leave`, `remove` and `value` are refused exactly at depth 0. No checkpoint,
revocation or change of policy alters any depth.
- It's only tested that `visit`, `blocking`, `wait` and an outermost `enter` leave the thread's
  depths in other objects alone.

**Owners skip locks.** Unless a checkpoint is due, an owner's `enter` succeeds without asking the
header for the object or reading mail. Its `notify` and `notify_all` don't look for sleepers.
- It's only tested that these take no lock at all, and that an owner's `visit` takes none.

**Values.** A table or a header stores the value that it's given, and gives back the one that it
has. A step on one object leaves the others alone, even when a table grows. `value` and an owner's
`visit` reach the object's own value. After a grant, the header names the thread that has it.

**Requests.** A thread asks the owner before it waits, and can't block with a request in its
mailbox. No more than `checkpoint_every` entries begin between two checkpoints. A checkpoint ends
each bias that was asked for, if the header confirms the request. A revocation never takes an object
from a thread that's inside it, and `leave` then gives it back at the last exit and no sooner. Lines
keep their order.
- It's only tested that a checkpoint ends no other bias, that it or an exit returns each value to
  the right header, and that the value's waiters are then woken.

**Policies.** A class's policy changes exactly when its count of revocations reaches a threshold,
and never goes back. When a thread acts on a new policy, it gives up all of its biases in that
class, and no others, and hands back each idle value in the class once.
- It's only tested which requests count, and that a thread acts on a change at its next checkpoint.
  "Limits" has a case in which it acts a checkpoint late.

**An object's count.** A new object starts at 0, even in a removed one's place. A requester raises
the count only after its revocation has counted for the class. A `wait`, or a move out of a class
with ordinary locks, gives the object a lock for life. No other step on a header changes the count.
- It's only tested that an object with an ordinary lock has its entries reported as locked.

**Changing class.** `set_class` fails with `NotInside` exactly at depth 0. If it does, or the object
already has that class, it changes no object. Otherwise it gives the header and the table the same
class, and ends the bias. It looks up the old class's policy, and the header gives the object a lock
for life exactly if that's `ordinary`. It changes no depth or value, and counts no entry. The header
grants a waiter the object by the policy that it's told for the present class.
- It's only tested that the waiter tells it the right policy.

**Waiting.** `wait`, `notify` and `notify_all` fail with `NotInside` exactly at depth 0, and then
change nothing. `wait` gives the header its value before it reads mail or blocks. It returns at its
former depth, with the value and the answer that the header gave. A sleeper that's picked or times
out joins the back of the line.
- It's only tested that a `wait` which fails leaves a depth of 0.

**Removals and exits.** A removed object stays removed, its header refuses its name, and no new
object gets that name. Its sleepers are woken, and a new object in its place has none. A thread that
exits hands back every value once.

**Stops.** The cleanup takes the thread out of every line. Each of its objects that has waiters is
marked as lost if its mailbox says so, and a requester checks the same before it waits. If the
cleanup then runs to its end, every object that a running thread had is marked as lost. For a
blocked thread, those that it was inside are, and then each page of its table is given back.
- It's only tested that a stop runs this cleanup for the right thread, and that the mailbox knows
  whether its owner was stopped.

**The report.** A successful `enter` or `visit` is counted once, in its class and kind, and is never
called biased if it went to the header. A `wait` that returns is one locked entry, and a failed
`enter` or `wait` isn't counted. Adding up and publishing keep the counts. They're kept by each
class's internal number: no two classes share one, none has two, and the report gives each class the
entries under its own.
- It's only tested how a `visit` is counted when its `work` fails, and that a thread remembers the
  right number.

### Checked at run time
`attach` checks on every call that its heap is the one provided last.

A header panics if it's changed under a removed name, given a value when it has one, given one by
its holder or waited on once it's lost, given a class while no thread has it, or looked for in the
wrong stripe, which is the group of headers under one lock. A table panics if it's given two objects
with one place. Indexes and counters that aren't proved to be in range are checked too.

### The tests
Most tests are in tests/, and share the helpers in tests/helpers.stet. The scripts in test/ use real
threads. `stet test --scripts` runs them all.

| Where | What they check |
|-|-|
| tests/model.tests | The package agrees with a plain model, on up to hundreds of objects. |
| tests/races.tests, removing.tests | Three threads that race under simulation are kept apart, and each object's count stays in step with its class's. |
| tests/unread_mail.tests | A bias lasts until it's asked for, while requests pile up. |
| tests/own_locks.tests | Objects get locks for life at their thresholds. |
| tests/changing_class.tests, class_races.tests | Objects move between classes, even as others ask and wait, and each entry is reported in the right one. |
| tests/waiting.tests, wait_model.tests, wait_races.tests | Waits come to each of their endings, and four threads agree with a plain monitor to the millisecond. Picks race against timeouts, deadlines, stops and removals. |
| stops.tests, tests/stopping.tests | A thread is stopped before each of its changes to a header or a mailbox, and leaves nothing behind. Its cleanup is cut short at each step that a limit could, and raced by requesters. |
| tests/heaps.tests | Of nested heaps, only the latest is attached to, and a refusal harms nothing. |
| tests/copying.tests | A call that needn't wait doesn't copy the thread's table. |
| tests/listing_ports.tests | A caller that lists its ports still compiles. |
| tests/many_classes.tests, test/unused_classes.stet | Unused classes cost the others no memory and no time. |
| proved.tests | The steps of the proof's model do move an object, and don't panic. |
| test/stress.stet | Two million objects keep their values and counts. |
| test/busy_object.stet, one_slot.stet | One object that's shared, or waited on, leaves the rest of its class biased. |
| test/changing_class.stet | Shared objects move between two classes at every entry. |
| test/stop_in_large_heap.stet, blocked_stop.stet, told_of_a_stop.stet | Threads are stopped under real CPU limits, among millions of objects, and taking their objects is no revocation. |
