import tasks

const x = Object.at(0, 0)
const y = Object.at(0, 1)

// Threads 0 to 3 sleep on x, and thread 4 on y.
fn five_sleepers() -> Sleepers {
  var sleepers = Sleepers.new()
  for thread in 0..5 {
    sleepers.add(if thread < 4 { x } else { y }, Waiter { thread, wake: tasks.Notify.new() })
  }

  sleepers
}

test "an object's sleepers come out in the order that they went in" {
  var sleepers = five_sleepers()
  expect sleepers.take_first(x)?.thread == 0
  expect sleepers.take_thread(x, 2)?.thread == 2
  expect sleepers.take_thread(x, 4) is none
  expect sleepers.take_all(x).map(sleeper => sleeper.thread) == [1, 3]
  expect sleepers.take_first(x) is none and sleepers.objects_where((_, _) => true) == [y]
}

test "nothing is kept for an object once its last sleeper has gone" {
  var sleepers = five_sleepers()
  match each("first", "all", "thread", "forget") {
    "first" => _ = sleepers.take_first(y)
    "all" => _ = sleepers.take_all(y)
    "thread" => _ = sleepers.take_thread(y, 4)
    else => sleepers.forget(4)
  }

  expect sleepers.objects_where((_, _) => true) == [x] and sleepers.take_all(x).size == 4
}
