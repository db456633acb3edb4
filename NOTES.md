# Notes

## Open questions
- **What does one revocation do to the object?** The spec speaks of a transfer, so the bias moves
  to the thread that asked. One object that bounces between two threads can therefore take its
  whole class to ordinary locks.
- **Do revocation counts fade with time?** The spec names only thresholds, so they don't. A class is
  rebiased once, and one that has gone to ordinary locks stays there.

## Rules that must always hold
1. Two threads are never inside one object together, even during a transfer.
2. What I wrote in an object is what the next thread finds there.
3. An owner that sleeps or exits never keeps me waiting for an object that it has left.
4. A class changes policy only at its stated revocation threshold.
5. If I entered an object n times, I'm inside until I've left it exactly n times.
6. An owner enters its own object without taking a lock, apart from its checkpoints.
7. The report counts each entry once, and never calls a locked entry avoided.
