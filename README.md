# biaslock
Biased object locks, for runtimes whose objects mostly never leave one thread. An object favors its
first user, which then enters it through a private table, with no lock. Another thread has to ask
through the owner's mailbox. A class of objects that keeps moving is rebiased in bulk, and then
switched to ordinary locks.

## Using it
Add the package with `stet add DIR acme/biaslock`, and write `may use tasks` below its entry in
package.stet.

```stet
import acme/biaslock { Locks, Thread }
import cores

fn main() {
  with Locks = biaslock.new<Int>() {  // Each object holds an Int. A runtime would use its own variant.
    class = biaslock.define_class("Counter")
    total = Thread<Int>.attach((edit thread) => thread.create(class, 0))

    cores.each(4, _ => Thread<Int>.attach((edit thread) => {
      mine = thread.create(class, 0)
      for _ in 0..1_000_000 { thread.visit(mine, (edit n) => { n += 1 }) }  // This locks once.

      thread.enter(total)
      thread.enter(mine)
      count = thread.remove(mine)
      thread.value(total) += count
      thread.leave(total)
    }))

    sum = Thread<Int>.attach((edit thread) => thread.visit(total, (edit n) => n))
    Console.print("{sum}\n{biaslock.report()}")
  }
}
```

demo/main.stet goes on to a sleeping owner and a bulk rebias. Build it with
`stet build demo/main.stet -o tmp/demo`.

| Call | What it does |
|-|-|
| `define_class(name, thresholds)` | Makes a class. By default it's rebiased at 20 revocations, and gets ordinary locks at 40. |
| `Thread<T>.attach(work)` | Runs `work` as a thread, and gives back all of its objects when that returns or fails. |
| `thread.create(class, value)` | Makes an object. Any thread may copy the `Object` that names it. |
| `thread.visit(object, work)` | Enters, lets `work` change the value, and leaves. It's the fastest way in. |
| `thread.enter(object)`, `leave(object)` | Enter and leave, to any depth. In between, `value(object)` is the value, to read or change. |
| `thread.remove(object)` | Ends an object that the thread is inside, and returns its value. |
| `thread.blocking(wait)` | Surrenders the thread's objects during a wait. It keeps those that it's inside, and those that nobody asks for. |
| `thread.checkpoint()` | Answers the thread's mail. That also happens every 1,024 entries, or `checkpoint_every`. |
| `thread.depth(object)`, `has_bias(object)`, `policy(class)` | Say how things stand. |
| `report()` | Counts each class's revocations, and its biased, locked and nested entries. A running thread adds its own with `publish_counts()`. |

Entering fails with `:interrupted` if the task is canceled or passes its deadline as it waits, and
with `:removed` or `:lost` if the object is gone. The other calls on an object fail with
`NotInside`.

**Owners have to cooperate.** Put each sleep, read or other wait inside `blocking`, and call
`checkpoint` in a long computation that enters nothing. Otherwise requesters wait until you next do.
A wait inside `enter` or `visit` surrenders by itself.

- As with any locks, two threads that are each inside an object that the other wants will deadlock.
- Provide one heap at a time, and use a `Class` or an `Object` only with the heap that made it.
- A biased object's value is in its owner's private memory. If a panic or a limit stops a thread
  inside `tasks.isolated` or a server's request, its objects are `:lost`, and their waiters are told.
  If it was blocked at the time, it loses only those that it was inside.
- In such a unit of work Stet copies whatever crosses a lock, so each `blocking` copies the thread's
  table, at about 2 ms for a million objects. Attach long-lived threads directly under `cores.each`
  or `cores.with_threads`, where nothing is copied.

## Speed
These are from four cores of a shared EPYC, and vary by a tenth from one minute to the next.

bench/runtime.stet is the load in TICKET.md: four threads make 900 million entries, mostly among
four million objects of 16 bytes. It takes 6.8 s and 232 MB, of which 48 MB is its own lists of
objects. More than half of the time is spent waiting for memory, in the one entry in ten that's at
random.

An `Object` is 8 bytes. Each object has a header, which is its value's size and about 3 bytes, and
its owner has a slot for it, of that size and 8 bytes. Slots are packed where a thread's objects
were made together, or are evenly spaced among those that were. A thread with a random share of the
heap can have a slot for every object in it.

The steps below are from bench/main.stet, with four threads and a million objects each. Build either
program as in `stet build bench/main.stet -o tmp/bench`.

| Step | ns |
|-|-:|
| A plain Stet lock that nobody else wants, for comparison | 20 |
| A biased `visit`, over a thousand objects or a million, in order | 3 |
| A biased `enter`, `value` and `leave`, over a million | 4 |
| A checkpoint | 25 |
| `create` | 27 |
| A first use, or a `visit` under an ordinary lock | 50 to 60 |
| `blocking`, however many objects the thread has | 75 |
| Making an object, entering it three times and removing it | 85 |
| Taking an object from a blocked owner | 130 |
| Four threads at one ordinary lock | 750 to 1,000 |
| A thread that attaches, enters ten objects of a heap of nine million, and exits | 41,000 |

package.counts tells the compiler which branches are usual. After a change to the busy code, take it
again with `stet build bench/runtime.stet -o tmp/runtime --profile --for-package -- tmp/runtime 5`.

## What's proved, and what's tested
These are proved of single steps. The last four are checked for objects that hold an Int, and
what they say of an exit assumes that the table is sound (see below).
- A class's policy changes exactly when its count of revocations reaches a threshold, and never goes
  back.
- In a thread's table, an entry adds one to the object's depth and an exit takes one off. An exit at
  depth 0 is refused, and neither touches another object.
- A single revocation never takes an object from a thread that's inside it, and always takes one
  that the thread has left. Once revoked, an object is given back at the last exit and no sooner.
- A header hands a value to a thread only if it has it, and then no longer has it.
- A mailbox never holds an unanswered request while its owner is parked.

A table is sound if the one entry that it notes apart from its slots is of an object that's there,
and biased. Entering, leaving, revoking and removing are proved to keep it so. That adding an object
does, and that it leaves the other objects as they were, is only tested. So is the way that `visit`
and `value` read the table.

How those steps fit together across threads is only tested. So are the promises that rest on that:
two threads are never inside one object, no requester is stranded, and each revocation is counted
once. Bulk changes, removal, stopped threads and the report are only tested too. The tests compare
the package with a plain model on up to hundreds of objects (tests/model.tests), race three threads
under simulation (tests/races.tests), and run two million objects on real threads
(test/stress.stet). Indexes and counters that aren't proved to be in range are checked at run time.
