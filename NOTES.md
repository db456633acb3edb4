# Notes

## Rules that must always hold
1. Two threads are never inside one object together, even during a transfer.
2. What I wrote in an object is what the next thread finds there, even after a `wait` or a change of
   class.
3. Nobody is left waiting for an object that can't come to them. An owner that sleeps never keeps me
   from an object that it has left. A thread that has ended, in whatever way, owns nothing, and
   nobody stays in line for an object that it had. Nobody stays asleep on one that's removed or
   lost.
4. A class changes policy only at its stated revocation threshold. `set_class` changes neither a
   class's policy nor its count of revocations.
5. If I entered an object n times, I'm inside until I've left it exactly n times, whatever becomes
   of its class. The one exception is a `wait`, which leaves it wholly, and returns at that depth.
6. An owner enters its own object without taking a lock, apart from its checkpoints.
7. The report counts each entry once, in the class that its object had when the thread got in, and
   never calls a locked entry avoided.
8. Once an object is removed, its name never works again.
9. A thread begins no more than `checkpoint_every` entries between two checkpoints.
10. A blocked thread's stop loses only the objects that it's inside.
11. No object adds more than a class's `object_ordinary_at` revocations to that class's count,
    however many threads race for it, and however often it leaves the class and comes back.
12. Once an object has an ordinary lock, no thread that the lock binds gets its bias again, in any
    class. A class's ordinary locks bind a thread from the checkpoint at which it hears of them, and
    an object's lock for life binds everyone at once.
13. A refused `attach` harms no object and no other thread.
14. No notification is lost or invented. A thread that waited before I entered can be picked unless
    it's no longer asleep, and `wait` returns `:notified` only to a thread that was picked.

## Other rules that a user would notice
- A revocation is counted when a thread first asks for another's bias, even if the owner is blocked,
  the requester then gives up, or the owner then waits on the object. That bias ends either way, and
  no later one does. A running owner's entries are still biased until it has answered.
- It's no revocation to take a bias that dates from before its class's last change of policy, or
  whose owner has exited or been stopped. That holds for every thread of a stopped unit of work, by
  the time that anyone can learn of the stop. A request from before the stop still counts, and one
  that races with a stop or an exit may count or not.
- Each revocation that counts for a class also counts for its object, unless that class's
  `object_ordinary_at` is `none`, and nothing else does. The one that gives the object a lock for
  life still counts for the class, and may change its policy.
- A rebias ends every bias in the class, and each object then favors its next user, unless it has a
  lock for life. Counts never fade, and a rebias resets none.
- Every thread hears of a change of policy, even if the thread that caused it was then stopped. It
  stays inside whatever it has entered, and gives that back at the last exit.
- `set_class` goes by the old class's policy at the time of the call, even before the thread has
  heard of it. Passing through a class with ordinary locks, without leaving the object, is enough to
  give it a lock for life.
- Threads that wait for an object get it in the order that they came. One that has others behind it
  gets no bias.
- A requester whose turn comes just as it's canceled enters the object. So does a thread that's in
  line to come back from a `wait`, and it keeps its pick. One that's canceled in its sleep fails,
  even if the object is free.
- While other work keeps a sleeper's core busy, it can still be picked after its timeout, and then
  gets `:notified`.
- A pick that passes on goes to the longest sleeper at that time. That one joins the back of the
  line, and its pick can pass on too.
- If nobody is in line, a `wait` with a timeout of zero or less returns at once, even in a canceled
  task, and lets no other task run.
- Coming back from a `wait` counts toward the next checkpoint. Notifying is no entry.
- A thread that ends inside an object gives it back as it stands.
- An entry that fails isn't counted in the report. Nested entries are counted, but not as avoided
  locks, since they'd take no lock under any policy.
- If a panic or a limit stops a thread, the entries that it hadn't published are missing from the
  report. So is a revocation that it had begun and not yet counted, which doesn't count for the
  object either. If it had counted one and not yet asked, the owner keeps that bias until the next
  request.
- A removed object's place is used again about four million times, and then set aside for good. That
  keeps an old `Object` from ever naming a new one, and costs a few dozen bytes each time.
