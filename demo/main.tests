import system { FakeLog, FakeStdout }

test "the parcels change hands for 20 revocations, and the counters avoid their locks" {
  var stdout = FakeStdout.new()
  code = with Console = edit stdout, Log = FakeLog.new() { main() }
  expect code == 0
  expect stdout.out.utf8_lossy().lines()[..4] == [
    "class    policy    revocations   biased  locked  nested",
    "Counter  biased              0  199,998       2       0",
    "Parcel   rebiased           20        0   2,000       0",
    "Journal  ordinary            0        0       2       0",
  ]
}
