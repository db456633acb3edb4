// Revokes a current bias `count` times, and lists each change with the count that it came at.
fn changes(thresholds: Thresholds, count: Int) -> List<(Int, Policy)> {
  var class = ClassRecord.new("Point", thresholds), found = List<(Int, Policy)>()
  for n in 1..=count {
    if class.count_revocation(class.policy) is some(policy) { found.push((n, policy)) }
  }

  found
}

test "by default a class is rebiased at 20 revocations, and gets ordinary locks at 40" {
  expect changes(Thresholds {}, 100) == [(20, :rebiased), (40, :ordinary)]
}

test "a class whose rebias threshold isn't the smaller goes straight to ordinary locks" {
  expect changes(Thresholds { rebias_at: each(3, 4), ordinary_at: 3 }, 9) == [(3, :ordinary)]
}

test "a threshold of 0 applies from the start" {
  expect ClassRecord.new("Queue", Thresholds { ordinary_at: 0 }).policy == :ordinary
  expect ClassRecord.new("Queue", Thresholds { rebias_at: 0 }).policy == :rebiased
}

test "a bias from before a rebias isn't counted against the class" {
  var class = ClassRecord.new("Point", Thresholds { rebias_at: 1, ordinary_at: 2 })
  expect class.count_revocation(:biased) == :rebiased
  expect class.count_revocation(:biased) is none
  expect class.revocations == 1 and class.policy == :rebiased
}
