# Reviews

## 2027-01-09, of c0183ed
Three bugs were found. None lost a value, let two threads into one object or stranded a waiter. Bugs 1
and 2 have since been fixed, though 2 remains once 65,536 classes have all had objects.

All of this was tried through callers built with `stet build`, on real threads:
- Eight threads on four cores used six objects for 90 s, with changes of class, waits,
  notifications, removals and deadlines, while a witness checked every value. That was 11 million
  entries, and 100,000 stops by a panic or a CPU limit.
- Memory and CPU limits stopped requesters as they took values of up to 70 MB, and stopped running
  and blocked owners of four million objects.
- The edges: a depth of 100,000, thresholds of 0, a negative timeout, the largest
  `checkpoint_every`, odd class names, a million classes and 100,000 sleepers.
- README.md's two programs build and run in a new project.

### Bugs, worst first
**1. Taking a stopped thread's objects counts as revocations, and can end a class's biases for
good.**
- Input: make `gate`, in a class of its own, and then 10,000 objects of a class with the default
  thresholds. Run this, where `objects` are the 10,000:
  ```stet
  cores.each(2, id => if id == 0 {
    tasks.isolated(() => Thread<Int>.attach((edit thread) => {
      for object in objects { thread.visit(object, (edit _) => {}) }
      thread.enter(gate)
      thread.blocking(() => if tasks.sleep(400ms) is :woke { panic("a bug") })
    })) catch tasks.StopReport(_) {}
  } else {
    _ = tasks.sleep(200ms)
    Thread<Int>.attach((edit thread) => {
      thread.enter(gate) catch :lost {
        for object in objects[9_900..] { thread.visit(object, (edit _) => {}) }
      }
    })
  })
  ```
- Right answer: the class is `biased`, with 0 revocations. The second thread touches none of its
  objects until `:lost` has told it that the owner was stopped. NOTES.md says "Taking an object
  whose owner has exited or been stopped isn't a revocation", and its rule 10 that such a thread
  owns nothing.
- What happened: the class is `rebiased`, with 20 revocations. After a second round, with a new gate
  and new objects, it's `ordinary`, with 40. That was so in 5 runs of 5. With 1,000 objects, one
  round rebiased the class in 3 runs of 5.

**2. Once a thread's objects are in a class past the 65,536th, changes of policy take minutes.**
- Input: define 65,536 classes, as a runtime with a class for each shape might, and then `Private`.
  A thread makes and visits a million objects of `Private`. Then 2,000 new classes are each taken
  through both changes of policy: twice for each, the thread makes and visits 20 objects, and blocks
  while another thread visits them.
- Right answer: about 4 s, since README.md gives a change "about 1 ms for a million objects".
  Without the 65,536 unused classes, it takes 3.8 s.
- What happened: it took 188 s, or 47 ms for each change. An owner's `visit` also took 70 ns, where
  README.md gives 3 for it and 20 for a plain lock, and the program took 93 MB instead of 37.
  README.md and NOTES.md give no limit on classes.

**3. A thread can see a new policy, run a checkpoint, and still have its old bias.** This is minor,
since it only delays the change until a later checkpoint.
- Input: a class has `ordinary_at: 1`, and A has the biases of x and y. On one core, A loops until
  `policy(class) == :ordinary`, and then calls `checkpoint()` and `has_bias(y)`. On another, B
  visits x.
- Right answer: false. NOTES.md says "A thread follows a change of policy from its next checkpoint",
  and so does the comment on `policy`.
- What happened: it was true in 245, 278 and 550 rounds of 1,000.

### For the owner to decide
README.md or NOTES.md names the first four, so they aren't counted as bugs.
- **One panic loses every object that a running thread has the bias of,** even those that it left
  long before. One stop lost four million. A lost object can't be entered, so it can't be removed
  either, and its header is never used again.
- **A request with a small limit on memory can destroy another thread's object.** With a limit of 1
  MB, one `visit` that changed nothing left a blocked owner's idle 7 MB value `:lost`. The same
  happens under ordinary locks.
- **In a unit of work, `blocking` copies the thread's table.** With a million objects, 1,000 empty
  calls took 2.2 s there, and under 1 ms outside one.
- **An `Object` from another heap silently reaches the wrong object.** That includes one value from
  `biaslock.new` that's provided by two `with` blocks in turn, which looks like one heap. An object
  made with 7 in the first read as 99 in the second, and was `==` to the one made there.
- **A long line takes quadratic time to clear.** After one `notify_all`, 30,000 tasks took 0.4 s to
  get through, and 100,000 took 4.3 s.
- **A heap can't be nested inside a unit of work whose thread uses the outer one.** README.md says
  that a heap may be provided inside another, but there the compiler refuses it, as
  `provider-conflict`.

### What's called proved
Four slips were planted together in a copy, and `stet prove biaslock.stet` still passed:
- An owner's `enter` takes a header's lock every time.
- An entry through the header also enters another object.
- A checkpoint ignores news of a policy.
- The cleanup after a stop is for the wrong thread.

So README.md has to name those as only tested. It also has to say that proved.stet takes a stopped
thread's cleanup as two steps, and not as one for each lock.

## 2027-01-09, of 7d26a64
The code is the same as above, so this looked elsewhere. Four more bugs were found. One strands a
requester for good, and one loses a value. None let two threads into one object. Bugs 1 and 2 have
since been fixed.

These went right, through callers built with `stet build`:
- Values other than Ints: optionals, texts, maps, a `Frozen`, arrays of 16 KB and a list that's
  nested 10,000 deep, through transfers, waits and removals, in and out of units of work.
- `wait` under a deadline, in `as_cleanup` and in `tasks.uncanceled`. None of 2,000 short timeouts
  came early.
- An HTTP server on four cores, with 16 callers. 4,320 requests counted exactly, while 480 panicked.
- 40 million objects made by two threads of `cores.with_threads` and removed by two others, in 13
  MB.
- A stop under a `with` of the caller's own, inside the unit of work.

### Bugs, worst first
**1. In a large heap, a thread that's stopped under a CPU limit strands its requesters for good.**
- Input: make 60 million objects of one class, and let `x` be the one at index `63 * 1024`. Then:
  ```stet
  tasks.isolated(limits: tasks.Limits { cpu: :total(100ms) }, () => {
    Thread<Int>.attach((edit thread) => {
      thread.visit(x, (edit _) => {})
      panic("a bug")
    })
  }) catch tasks.StopReport(_) {}
  tasks.limit_waits(60s, () => Thread<Int>.attach((edit thread) => thread.enter(x)))
  ```
- Right answer: `enter` fails with `:lost` at once, as it does with no limit or with 20 million
  objects. README.md says that a stopped thread's "objects are `:lost`, and their waiters are told".
  SPEC.md says that an owner that exits never strands a requester for an object that it has left,
  and so do rules 3 and 10 in NOTES.md.
- What happened: `enter` waited the whole 60 s, and failed with `:interrupted`. With a wait of 1 s
  it did the same in 5 runs of 5. So it did with only 15 million objects, of `number(Int) |
  fields([Int; 7])`, and in 3 runs of 5 with 10 million. Asking for such objects also counts as
  revocations, and rebiased the class. The runtime logs that the cleanup of an `Attachment` "didn't
  finish", but the requester is told nothing.

**2. A blocked thread that's stopped under a CPU limit can lose an object that it had left.**
- Input: make two million `objects` of one class, with the default thresholds. Run this, sleep for
  500 ms, and then visit them all from a new thread:
  ```stet
  tasks.isolated(limits: tasks.Limits { cpu: :per_slice(100ms) }, () => {
    Thread<Int>.attach((edit thread) => {
      for i, object in objects {
        thread.visit(object, (edit _) => {})
        if i % 10_000 == 0 { _ = tasks.yield_now() }
      }
      thread.blocking(() => if tasks.sleep(1ms) is :woke { panic("a bug") })
    })
  }) catch tasks.StopReport(_) {}
  ```
- Right answer: every visit succeeds, and the class has no revocations, as in 20 runs of 20 with no
  limit. The thread was inside nothing, and README.md says that if it was blocked, "it loses only
  those that it was inside, and gives back the rest". No requester was stopped.
- What happened: one object was `:lost` in 5 runs of 40. In all 40 the class was `rebiased`, with 20
  revocations. That's like the first review's bug 1, but needs no race, since the visits came long
  after `isolated` had returned.

**3. Changes of policy take a minute and gigabytes, because of sleepers that never used the class.**
- Input: 100,000 tasks each attach, and `wait` on an object of their own, all of one class. Another
  thread takes 2,000 new classes through both changes of policy. Twice for each, it makes and visits
  20 objects, and blocks while another thread visits them.
- Right answer: about the 0.06 s that the changes take with no sleepers, in about the 620 MB that
  the sleepers take with no changes. README.md gives a change a cost only for "every thread that has
  used the class".
- What happened: the changes took 56 s, and the program 4.3 GB. With 10,000 sleepers it was 2.7 s,
  and 440 MB instead of 52.

**4. One panic in a unit of work with many sleepers takes quadratic time to clean up.**
- Input: inside one `tasks.isolated`, 100,000 tasks each attach, and `wait` on an object of their
  own. So no line is long. Another task of that unit then panics.
- Right answer: `isolated` fails within about a second. Canceling the same tasks takes 0.3 s, and
  README.md gives a long cleanup only to "a thread that's stopped while it runs".
- What happened: it took 44 s. With 20,000 sleepers it took 1.2 s, and with 10,000 it took 0.3 s.

### For the owner to decide
Each of these is a worse case of a gap that README.md names, so they aren't counted as bugs.
- **A request with a small limit on memory can destroy even an Int, if the program is large.** With
  a limit of 1 MB, a new thread's one `visit` ran out of memory and left its object `:lost`, in 4
  runs of 4. It's enough that the object's class is the 50,000th, or that it was made after 40
  million others. In the 20,000th class it was fine. In the 50,000th, a thread that uses one object
  also takes 220 microseconds instead of 1. README.md gives no cost for the number of classes.
- **In a unit of work, one `blocking` can take seconds to begin its wait.** README.md gives it one
  copy of the table, at about 2 ms for a million objects. An owner of two million blocked while 300
  tasks on three other cores were taking half of them, in a class whose thresholds were out of
  reach. In 10 runs its wait began after 24 ms to 17 s, and in four of them after about a second or
  more. Outside a unit, it began within 4 ms.
