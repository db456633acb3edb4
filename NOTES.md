# Notes

## Open questions
- Does rule 12 bind a thread that hasn't yet heard of its class's ordinary locks? For now it
  doesn't, since a thread follows a change of policy from its next checkpoint. So until then it can
  get the bias of an object that another thread has already entered under the class's lock.

## Rules that must always hold
1. Two threads are never inside one object together, even during a transfer.
2. What I wrote in an object is what the next thread finds there.
3. An owner that sleeps or exits never keeps me waiting for an object that it has left.
4. A class changes policy only at its stated revocation threshold.
5. If I entered an object n times, I'm inside until I've left it exactly n times. The one exception
   is a `wait`, which leaves it wholly.
6. An owner enters its own object without taking a lock, apart from its checkpoints.
7. The report counts each entry once, and never calls a locked entry avoided.
8. Once an object is removed, its name never works again.
9. A thread begins no more than `checkpoint_every` entries between two checkpoints.
10. A thread that has ended, in whatever way, owns nothing.
11. No object adds more than a class's `object_ordinary_at` revocations to that class's count,
    however many threads race for it, and however often it leaves the class and comes back.
12. Once an object has an ordinary lock, nobody gets its bias again, in any class.
13. A refused `attach` harms no object and no other thread.
14. No notification is lost or invented. A thread that waited before I entered can be picked unless
    it's no longer asleep, and `wait` returns `:notified` only to a thread that was picked.
15. When `wait` returns, I'm alone in the object at my former depth, and find what was last written
    there.
16. Nobody is left asleep on an object that's been removed or lost.
17. Changing an object's class never changes its value, or anyone's depth.
18. Each entry is reported in the class that its object had when the thread got in.
19. `set_class` never changes a class's policy or its count of revocations.
20. However a thread is stopped, nobody is left waiting for an object that it had.
21. A blocked thread's stop loses only the objects that it's inside.

## Other rules that a user would notice
- A revocation is counted when a thread first asks for another's bias, even if the owner is blocked,
  and even if the requester then gives up. That bias ends either way, and no later one does.
- Taking an object whose owner has exited or been stopped isn't a revocation, for the class or the
  object. That holds for every thread of a stopped unit of work, by the time that anyone can learn
  of the stop. A request from before the stop still counts, and one that races with a stop or an
  exit may count or not.
- Nor is it a revocation to take an object whose bias dates from before its class's last change of
  policy.
- Each revocation that counts for a class also counts for its object, unless that class's
  `object_ordinary_at` is `none`, and nothing else does. A new object starts at 0, even in a removed
  one's place. An object keeps its count when its class changes.
- A revocation moves the bias to the thread that asked, unless it brings the object to its class's
  `object_ordinary_at` or beyond. That one still counts for the class, and may change its policy. A
  running owner's entries are still biased until it has answered, as with any revocation.
- A rebias ends every bias in the class, and each object then favors its next user, unless it has an
  ordinary lock for life. It resets no object's count.
- Counts don't fade, a class is rebiased once, and a class's ordinary locks are permanent.
- A thread follows a change of policy from its next checkpoint, even if the thread that caused the
  change was then stopped. It stays inside whatever it has entered, and gives that back at the last
  exit.
- `set_class` goes by the old class's policy at the time of the call, even before the thread's next
  checkpoint. Passing through a class with ordinary locks, without leaving the object, is enough to
  give it one for life.
- Threads that wait for an object get it in the order that they came. One that has others behind it
  gets no bias.
- A requester whose turn comes just as it's canceled enters the object. So does a thread that's in
  line to come back from a `wait`, and it keeps its pick. One that's canceled in its sleep fails,
  even if the object is free.
- An object's first `wait` gives it an ordinary lock for life, and isn't a revocation. A request
  that came before the `wait` still counts.
- `notify` picks the longest sleeper, and `notify_all` picks all in order. They join the back of the
  line at once, as does a sleeper whose time runs out. With no sleepers, nothing is remembered.
- A sleeper's time runs out when its own task next runs. While other work keeps its core busy, it
  can still be picked after its timeout, and then gets `:notified`.
- If `notify` picked a thread that's then interrupted or stopped in line, the longest sleeper at
  that time is picked in its place. That one joins the back of the line, and its pick can pass on
  too. A pick by `notify_all` doesn't pass on.
- A `wait` with a timeout of zero or less is never picked. If nobody is in line it returns at once,
  even in a canceled task, and lets no other task run.
- A `wait` that fails leaves the thread at depth 0 in that object. A stop during a `wait` loses the
  object only if it comes before the thread has given the value back, or as it takes it again.
- Coming back from a `wait` is one locked entry, and counts toward the next checkpoint. Notifying is
  no entry, and an owner's takes no lock.
- A thread that ends inside an object gives it back as it stands.
- An entry that fails isn't counted in the report. Nested entries are counted, but not as avoided
  locks, since they'd take no lock under any policy.
- A requester that a limit stops as it takes an object from a blocked owner can lose that object,
  as when the value is larger than its limit on memory.
- If a panic or a limit stops a thread, the entries that it hadn't published are missing from the
  report. So is a revocation that it had begun and not yet counted, which doesn't count for the
  object either. If it had counted one and not yet asked, the owner keeps that bias until the next
  request.
- A removed object's place is used again about four million times, and then set aside for good. That
  keeps an old `Object` from ever naming a new one, and costs a few dozen bytes each time.
