// Counts of how objects were entered, which show how much locking the biases avoided.

import unicode
import ./classes { Policy }

// Each successful entry is counted under one of these.
pub data Entries {
  // By the object's owner, with no lock. These are the ones that the bias saved.
  biased: Int = 0,

  // Through a lock: first uses, transfers, ordinary locks and returns from a `wait`.
  locked: Int = 0,

  // By a thread that was already inside. These take no lock under any policy.
  nested: Int = 0,
}

pub data ClassReport { name: Text, policy: Policy, revocations: Int, entries: Entries }

// The classes are in the order that they were defined. Each checkpoint takes the lock of the
// thread's own mailbox, so they're part of what the biases cost.
pub data Report { classes: List<ClassReport>, checkpoints: Int }

// Lets a claim say the same of each of the counts in `Entries`.
internal type Kind = biased | locked | nested

internal spec fn Entries.of_kind(self, kind: Kind) -> Int {
  match kind {
    :biased => @biased
    :locked => @locked
    :nested => @nested
  }
}

internal fn Entries.add(edit self, more: Entries) {
  claim every kind: Kind { @of_kind(kind) == old @of_kind(kind) + more.of_kind(kind) }

  @biased += more.biased
  @locked += more.locked
  @nested += more.nested
}

// Returns the entries of all classes together.
pub fn Report.total(self) -> Entries {
  claim result.biased == @classes.sum(class => class.entries.biased)
  claim result.locked == @classes.sum(class => class.entries.locked)
  claim result.nested == @classes.sum(class => class.entries.nested)

  var total = Entries {}
  for class in @classes { total.add(class.entries) }
  total
}

Report is Shown {
  fn text(self) -> Text {
    var rows: List<List<Text>> = [["class", "policy", "revocations", "biased", "locked", "nested"]]
    for class in @classes {
      counts = [class.revocations, class.entries.biased, class.entries.locked, class.entries.nested]
      rows.push([class.name, class.policy.name] + counts.map(count => count.with_commas()))
    }

    total = @total()
    outermost = total.biased + total.locked
    unicode.format_table(rows, [:left, :left, :right, :right, :right, :right])
      + "Avoided {total.biased.with_commas()} of {outermost.with_commas()} locks, "
      + "for {@checkpoints.with_noun("checkpoint")}."
  }
}
