// The list of classes and threads. It has one lock for the whole heap, which an owner's entries
// never take. Every revocation and every change of an object's class does, so keep those steps
// short.
//
// A caller's `uses` list may name the port and its operations, so those keep their names.

import tasks
import ./classes { ClassRecord, ObjectThreshold, Policy, Thresholds }
import ./headers { stripe_count }
import ./ids { Class, ClassNumber, ThreadId }
import ./reports { ClassReport, Entries, Kind, Report }

internal locked port Directory = Records {
  define_class,
  number,
  policy,
  numbered_policy,
  count_revocation,
  latest_change,
  next_stripe,
  attach,
  detach,
  add_counts,
  report,
}

internal type Records {
  classes: List<ClassRecord> = [],

  // What the threads have published so far. A class is listed once it has had an object, and its
  // position here is its number.
  entries: Map<Class, Entries> = Map(),
  checkpoints: Int = 0,

  // The attached threads, each with the unit of work that it runs in. Its mailbox has that too, so
  // that neither counting a revocation nor asking for an object needs the other's lock.
  threads: Map<ThreadId, tasks.UnitId> = Map(),
  next_thread: ThreadId = 0,
  stripe: Int = 0,
}
  // No two classes share a number, none has two, and each keeps its own.
  claim every class, _ in @entries {
    @entries.position(class) is some(index) and @entries.key_at(index) == class
  }

  claim every index in 0..@entries.size { @entries.position(@entries.key_at(index)) == index }
  claim every method except [record] { (old @entries).keys().is_prefix_of(@entries.keys()) }

  claim every thread, _ in @threads { thread < @next_thread }

  // Nothing but a revocation changes a class's record, and so its policy.
  claim every method except [count_revocation, record] { (old @classes).is_prefix_of(@classes) }

// A class's new policy, and the threads that have to be told. One that attaches later looks it up.
internal data Change { policy: Policy, threads: List<ThreadId> }

// A revocation counted for its class, and has yet to be counted for its object.
internal data Counted { object_ordinary_at: ObjectThreshold?, change: Change? }

internal fn Records.new() -> Records { Records {} }

internal fn Records.define_class(edit self, name: Str, thresholds: Thresholds) -> Class {
  claim result.id == old @classes.size
  claim @record(result).thresholds == thresholds and @record(result).revocations == 0

  class = Class { id: u32(@classes.size) }
  @classes.push(ClassRecord.new(name, thresholds))
  class
}

// Returns a class's number, and gives it one if it has none.
internal fn Records.number(edit self, class: Class) -> ClassNumber {
  claim @entries.position(class) == Int(result.index)
  claim @entries.values()
    == (old @entries).values() + if (old @entries).has(class) { [] } else { [Entries {}] }

  ClassNumber { index: u32(@entries.position_or_insert(class, Entries {})) }
}

// A caller names a class by its Class, since one that has had no object has no number.
internal fn Records.policy(self, class: Class) -> Policy { @record(class).policy }

// A thread only learns an object's class from its header or its table, which have just the number.
internal fn Records.numbered_policy(self, class_number: ClassNumber) -> Policy {
  @policy(@entries.key_at(class_number.index))
}

// Counts the revocation of an owner's bias, unless a change of policy or the owner's end had
// already ended that.
internal fn Records.count_revocation(
  edit self,
  class_number: ClassNumber,
  owner: ThreadId,
  granted_under: Policy,
) -> Counted? {
  spec class = (old @entries).key_at(class_number.index)

  claim @classes.size == old @classes.size
  claim every id, record in @classes { id == class.id or record == old @classes[id] }
  claim @record(class).thresholds == old @record(class).thresholds
  claim @record(class).revocations == old @record(class).revocations + Int(result is not none)

  claim (result is not none)
    == (granted_under == old @policy(class) and Records.has_ended(thread: owner) returned false)
  claim if result is some(counted) {
    counted.object_ordinary_at == @record(class).thresholds.object_ordinary_at
  }

  // Every thread is to be told of a change.
  claim if result is some(counted) and counted.change is some(change) {
    change.policy == @policy(class) and every thread, _ in @threads { change.threads.has(thread) }
  } else {
    @policy(class) == old @policy(class)
  }

  revoked = @entries.key_at(class_number.index)
  if not @record(revoked).is_current(granted_under) or @has_ended(owner) { return none }
  edit record = @record(revoked)
  new_policy = record.add_revocation()
  Counted {
    object_ordinary_at: record.thresholds.object_ordinary_at,
    change: if new_policy is none { none } else { @latest_change(class_number) },
  }
}

// A stop ends a unit of work before any of its cleanups runs, and so before anyone can learn of it.
fn Records.has_ended(self, thread: ThreadId) -> Bool {
  unit = @threads.get(thread) else return true
  unit.has_ended()
}

internal fn Records.latest_change(self, class_number: ClassNumber) -> Change {
  Change { policy: @numbered_policy(class_number), threads: @threads.keys() }
}

// Deals out the stripes in turn, so that they fill evenly, and busy threads are in different ones.
internal fn Records.next_stripe(edit self) -> Int {
  replace(edit @stripe, (@stripe + 1) % stripe_count)
}

internal fn Records.attach(edit self) -> ThreadId {
  claim not (old @threads).has(result) and @threads.has(result)

  thread = @next_thread
  @next_thread += 1
  @threads[thread] = tasks.current_unit()
  thread
}

internal fn Records.detach(edit self, thread: ThreadId) {
  claim every other: ThreadId {
    @threads.has(other) == (other != thread and (old @threads).has(other))
  }

  _ = @threads.swap_remove(thread)
}

internal fn Records.add_counts(edit self, by_class: [Entries], checkpoints: Int) {
  claim @checkpoints == old @checkpoints + checkpoints
  claim every index, entries in @entries.values() {
    every kind: Kind {
      entries.of_kind(kind)
        == (old @entries).value_at(index).of_kind(kind)
          + (by_class.get(index) else Entries {}).of_kind(kind)
    }
  }

  for index, entries in by_class { @entries.value_at(index).add(entries) }
  @checkpoints += checkpoints
}

internal fn Records.report(self) -> Report {
  claim result.classes.size == @classes.size
  claim every id, row in result.classes {
    row.policy == @classes[id].policy
      and row.revocations == @classes[id].revocations
      and row.entries == match @entries.position(Class { id: u32(id) }) {
        some(index) => @entries.value_at(index)
        none => Entries {}
      }
  }

  classes = List.filled_by(@classes.size, id => {
    record = @classes[id]
    ClassReport {
      name: record.name,
      policy: record.policy,
      revocations: record.revocations,
      entries: @entries.get(Class { id: u32(id) }) else Entries {},
    }
  })

  Report { classes, checkpoints: @checkpoints }
}

fn Records.record(self, class: Class) -> edit ClassRecord {
  @classes.get(class.id) else panic("a Class is used only with the heap that defined it")
}
