// A thread's counts of its entries, and its countdown to the next checkpoint.
//
// An owner's entry only writes its class in a log, which is added up later. The class is beside the
// value, and so is often on its way from memory. Counting it at once would hold up the entries that
// follow, since the processor couldn't tell whether they use the same count.

import ./ids { ClassNumber }
import ./reports { Entries, Kind }

const log_size = 512

type LogCount = Int where 0 <= it <= log_size

internal type Tally {
  // The log has `logged` entries, and is added up when it has `log_limit`.
  logged: LogCount = 0,
  log_limit: LogCount = 0,

  // The entries that are allowed before the next checkpoint, after those that the log has room for.
  spare: Int where it >= 0,

  // The counts that haven't been published, by the class's number, apart from those in the log.
  counts: List<Entries> = [],
  log: [ClassNumber; log_size] = [ClassNumber { index: 0 }; log_size],
}
  claim @logged <= @log_limit

internal fn Tally.new(allowed: Int) -> Tally {
  claim result.left() == allowed and result.is_zero()

  Tally { spare: allowed }
}

// Makes room for the counts of a class. A biased or nested entry needs one that has been added.
internal fn Tally.add_class(edit self, class_number: ClassNumber) {
  claim counts_kept(old self, self) and @left() == old @left()

  @counts.grow_to(Int(class_number.index) + 1, Entries {})
}

// Says whether an entry can be counted now. Each one needs this, whether or not it succeeds.
internal inline fn Tally.has_room(self) -> Bool { @logged < @log_limit }

// Adds up the log. If there's still no room after that, a checkpoint is due.
internal fn Tally.make_room(edit self) {
  claim counts_kept(old self, self) and @left() == old @left()
  claim @has_room() == (@left() > 0) and @logged == 0

  add_up(@log[..@logged], edit @counts)
  @allow(@spare + (@log_limit - @logged))
}

// Starts the countdown again.
internal fn Tally.restart(edit self, allowed: Int) {
  claim counts_kept(old self, self) and @left() == allowed
  claim @has_room() == (allowed > 0)

  add_up(@log[..@logged], edit @counts)
  @allow(allowed)
}

fn Tally.allow(edit self, allowed: Int) {
  @logged = 0
  @log_limit = min(allowed, log_size)
  @spare = allowed - @log_limit
}

fn add_up(log: [ClassNumber], edit counts: [Entries]) {
  claim is_added_up(log, old counts, counts)

  // Adding one at a time to a single count would make each addition wait for the last.
  if log.first() is some(first) and log.all(class_number => class_number == first) {
    counts[first.index].biased += log.size
    return
  }

  for class_number in log { counts[class_number.index].biased += 1 }
}

internal inline fn Tally.count_biased(edit self, class_number: ClassNumber) {
  proved require @has_room()
  claim counted_one(old self, self, class_number, :biased) and @left() == old @left() - 1

  at = @logged
  @log[at] = class_number
  @logged = at + 1
}

internal inline fn Tally.count_nested(edit self, class_number: ClassNumber) {
  proved require @has_room()
  claim counted_one(old self, self, class_number, :nested) and @left() == old @left() - 1

  @count_attempt()
  @counts[class_number.index].nested += 1
}

// Counts down for an entry that isn't logged.
internal inline fn Tally.count_attempt(edit self) {
  proved require @has_room()
  claim counts_kept(old self, self) and @left() == old @left() - 1

  @log_limit -= 1
}

// Counts an attempt that has succeeded, by way of a lock. The class may be new to the thread, since
// an object can change class while the thread waits for it.
internal fn Tally.count_locked(edit self, class_number: ClassNumber) {
  claim counted_one(old self, self, class_number, :locked) and @left() == old @left()

  @add_class(class_number)
  @counts[class_number.index].locked += 1
}

// Returns the counts so far, and starts them again at 0.
internal fn Tally.take_counts(edit self) -> List<Entries> {
  claim (old self).equals(result) and @is_zero() and @left() == old @left()

  @make_room()
  replace(edit @counts, List.filled(@counts.size, Entries {}))
}

// The entries that are allowed before the next checkpoint.
internal spec fn Tally.left(self) -> Int { @spare + @log_limit - @logged }

// The entries of one class and kind that haven't been published, in the log or out of it.
spec fn Tally.count(self, class_number: ClassNumber, kind: Kind) -> Int {
  in_log = if kind == :biased {
    @log[..@logged].count(entry => entry.index == class_number.index)
  } else {
    0
  }

  count_in(@counts, class_number, kind) + in_log
}

spec fn count_in(counts: [Entries], class_number: ClassNumber, kind: Kind) -> Int {
  if counts.get(class_number.index) is some(entries) { entries.of_kind(kind) } else { 0 }
}

internal spec fn Tally.equals(self, counts: [Entries]) -> Bool {
  every class_number: ClassNumber {
    every kind: Kind {
      @count(class_number, kind) == count_in(counts, class_number, kind)
    }
  }
}

internal spec fn Tally.is_zero(self) -> Bool {
  every class_number: ClassNumber {
    every kind: Kind { @count(class_number, kind) == 0 }
  }
}

internal spec fn counts_kept(before: Tally, after: Tally) -> Bool {
  every class_number: ClassNumber {
    every kind: Kind {
      after.count(class_number, kind) == before.count(class_number, kind)
    }
  }
}

// One count has gone up by one, and no other has changed.
internal spec fn counted_one(
  before: Tally,
  after: Tally,
  class_number: ClassNumber,
  kind: Kind,
) -> Bool {
  every any_number: ClassNumber {
    every any_kind: Kind {
      after.count(any_number, any_kind)
        == before.count(any_number, any_kind) + Int(any_number == class_number and any_kind == kind)
    }
  }
}

spec fn is_added_up(log: [ClassNumber], before: [Entries], after: [Entries]) -> Bool {
  after.size == before.size
    and (every entry in log { entry.index < after.size })
    and every index, entries in after {
      entries.biased == before[index].biased + log.count(entry => entry.index == index)
        and entries.locked == before[index].locked
        and entries.nested == before[index].nested
    }
}
