// Adds `count` revocations, and lists each change with the count that it came at.
fn changes(thresholds: Thresholds, count: Int) -> List<(Int, Policy)> {
  var class = ClassRecord.new("Point", thresholds), found = List<(Int, Policy)>()
  for n in 1..=count {
    if class.add_revocation() is some(policy) { found.push((n, policy)) }
  }

  found
}

test "by default a class is rebiased at 20 revocations, and gets ordinary locks at 40" {
  expect changes(Thresholds {}, 100) == [(20, :rebiased), (40, :ordinary)]
}

test "a class whose rebias threshold isn't the smaller goes straight to ordinary locks" {
  expect changes(Thresholds { rebias_at: each(3, 4), ordinary_at: 3 }, 9) == [(3, :ordinary)]
}

test "a threshold of 0 applies from the start" {
  expect ClassRecord.new("Queue", Thresholds { ordinary_at: 0 }).policy == :ordinary
  expect ClassRecord.new("Queue", Thresholds { rebias_at: 0 }).policy == :rebiased
}
