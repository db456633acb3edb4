// A thread's counts of its entries, and its countdown to the next checkpoint.
//
// An owner's entry only writes its class in a log, which is added up later. The class is beside the
// value, and so is often on its way from memory. Counting it at once would hold up the entries that
// follow, since the processor couldn't tell whether they use the same count.

import ./ids { Class }
import ./reports { Entries }

const log_size = 512

type LogCount = Int where 0 <= it <= log_size

internal type Tally {
  // The log has `logged` entries, and is added up when it has `log_limit`.
  logged: LogCount = 0,
  log_limit: LogCount = 0,

  // The entries that are allowed before the next checkpoint, after those that the log has room for.
  spare: Int where it >= 0,

  // The counts that haven't been published, by the class's index, apart from those in the log.
  counts: List<Entries> = [],
  log: [Class; log_size] = [Class { index: 0 }; log_size],
}

internal fn Tally.new(allowed: Int) -> Tally { Tally { spare: allowed } }

// Makes room for the counts of a class. The others here only take one that has been added.
internal fn Tally.add_class(edit self, class: Class) {
  @counts.grow_to(Int(class.index) + 1, Entries {})
}

// Says whether an entry can be counted now. Each one needs this, whether or not it succeeds.
internal inline fn Tally.has_room(self) -> Bool { @logged < @log_limit }

// Adds up the log. If there's still no room after that, a checkpoint is due.
internal fn Tally.make_room(edit self) {
  add_up(@log[..@logged], edit @counts)
  @allow(@spare + (@log_limit - @logged))
}

// Starts the countdown again.
internal fn Tally.restart(edit self, allowed: Int) {
  add_up(@log[..@logged], edit @counts)
  @allow(allowed)
}

fn Tally.allow(edit self, allowed: Int) {
  @logged = 0
  @log_limit = min(allowed, log_size)
  @spare = allowed - @log_limit
}

fn add_up(log: [Class], edit counts: [Entries]) {
  // Adding one at a time to a single count would make each addition wait for the last.
  if log.first() is some(first) and log.all(class => class == first) {
    counts[first.index].biased += log.size
    return
  }

  for class in log { counts[class.index].biased += 1 }
}

internal inline fn Tally.count_biased(edit self, class: Class) {
  at = @logged
  @log[at] = class
  @logged = at + 1
}

internal inline fn Tally.count_nested(edit self, class: Class) {
  @count_attempt()
  @counts[class.index].nested += 1
}

// Counts down for an entry that isn't logged.
internal inline fn Tally.count_attempt(edit self) { @log_limit -= 1 }

// Counts an attempt that has succeeded, by way of a lock.
internal fn Tally.count_locked(edit self, class: Class) { @counts[class.index].locked += 1 }

// Returns the counts so far, and starts them again at 0.
internal fn Tally.take_counts(edit self) -> List<Entries> {
  @make_room()
  replace(edit @counts, List.filled(@counts.size, Entries {}))
}
