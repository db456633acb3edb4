test "a bias from before a rebias isn't counted against the class" {
  var records = Records.new()
  class = records.define_class("Point", Thresholds { rebias_at: 1, ordinary_at: 2 })
  (class_number, owner) = (records.number(class), records.attach())
  expect records.count_revocation(class_number, owner, :biased)?.change?.policy == :rebiased
  expect records.count_revocation(class_number, owner, :biased) is none
  expect records.record(class).revocations == 1 and records.policy(class) == :rebiased
}
