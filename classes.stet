// Classes of objects, and the revocation counts that decide how each class is locked.

// How a class's objects are locked. A class only ever moves down this list.
// - `biased`: an object favors its first user.
// - `rebiased`: the earlier biases were all given up, and an object favors its next user.
// - `ordinary`: every entry takes a lock.
pub type Policy = biased | rebiased | ordinary

// The numbers of revocations at which a class changes policy. If `rebias_at` isn't the smaller, the
// class is never rebiased, and with an `ordinary_at` of 0 it has ordinary locks from the start.
//
// An object gets an ordinary lock for life, and so causes no more, at the first of those
// revocations that brings its own count to `object_ordinary_at` or beyond. It keeps that count when
// it changes class. With `none`, they don't add to it, and its bias goes on moving until the whole
// class has ordinary locks.
pub data Thresholds {
  rebias_at: Size = 20,
  ordinary_at: Size = 40,
  object_ordinary_at: ObjectThreshold? = 2,
}

pub type ObjectThreshold = Int where 1 <= it <= 100

// The revocations that have counted for one object, or `own_lock` once it has an ordinary lock for
// life. It gets that from enough revocations, from a `wait`, or by leaving a class with ordinary
// locks. So its header can tell without knowing its class's thresholds.
internal type ObjectCount = u8
internal const own_lock: ObjectCount = 255

// Returns an object's count after one more revocation.
internal fn count_after(count: ObjectCount, threshold: ObjectThreshold) -> ObjectCount {
  if Int(count) + 1 >= threshold { own_lock } else { count + 1 }
}

// What all threads agree on about one class.
internal type ClassRecord {
  pub readonly name: Text,
  pub readonly thresholds: Thresholds,
  pub readonly revocations: Int,
  pub readonly policy: Policy,
}
  claim (@policy == :ordinary) == (@revocations >= @thresholds.ordinary_at)
  claim (@policy == :rebiased) == (@thresholds.rebias_at <= @revocations < @thresholds.ordinary_at)

internal fn ClassRecord.new(name: Str, thresholds: Thresholds) -> ClassRecord {
  claim result.revocations == 0 and result.thresholds == thresholds

  ClassRecord { name, thresholds, revocations: 0, policy: policy_after(0, thresholds) }
}

// Says whether a bias that was granted under this policy still stands. One from an earlier policy
// was ended by the change, and its owner just hasn't heard yet. So taking it is no revocation.
internal fn ClassRecord.is_current(self, granted_under: Policy) -> Bool { granted_under == @policy }

// Returns the class's new policy, if one more revocation changes it.
internal fn ClassRecord.add_revocation(edit self) -> Policy? {
  claim @revocations == old @revocations + 1 and @thresholds == old @thresholds
  claim result == if @policy == old @policy { none } else { some(@policy) }

  // A change comes exactly at a threshold, and is never undone.
  claim if result == :rebiased { @revocations == @thresholds.rebias_at }
  claim if result == :ordinary { @revocations == @thresholds.ordinary_at }
  claim Int(@policy) >= Int(old @policy)

  before = @policy
  @revocations += 1
  @policy = policy_after(@revocations, @thresholds)
  if @policy == before { none } else { @policy }
}

fn policy_after(revocations: Int, thresholds: Thresholds) -> Policy {
  if revocations >= thresholds.ordinary_at { return :ordinary }
  if revocations >= thresholds.rebias_at { :rebiased } else { :biased }
}
