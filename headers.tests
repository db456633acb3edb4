import sim
import tasks

const point = ClassNumber { index: 0 }

fn waiter(thread: ThreadId) -> Waiter { Waiter { thread, wake: tasks.Notify.new() } }

test "a stripe numbers its objects within its own pages, and finds each again" {
  var stripe = Stripe<Int>.new(5)
  objects = List.filled_by(3 * page_size, n => stripe.add(point, n))
  for n, object in objects {
    expect object.page() % stripe_count == 5
    expect stripe.acquire(object, waiter(0), [:ordinary])
      == :granted(Grant { value: n, class_number: point, is_biased: false })
  }
}

test "waiters are served in order, and a newcomer can't jump the line" {
  var stripe = Stripe<Text>.new(0)
  object = stripe.add(point, "first")
  expect stripe.acquire(object, waiter(0), [:ordinary])
    == :granted(Grant { value: "first", class_number: point, is_biased: false })
  expect stripe.acquire(object, waiter(1), [:ordinary]) == :queued(point, :check(0))
  expect not stripe.is_ready(object, 1)

  stripe.release(object, "second")
  expect stripe.acquire(object, waiter(2), [:ordinary]) == :queued(point, :wait)
  expect stripe.is_ready(object, 1) and not stripe.is_ready(object, 2)
  expect stripe.finish_waiting(object, 1, [:ordinary]) is :granted(Grant { value: "second", .. })
  expect not stripe.is_ready(object, 2)
}

test "a waiter that gives up doesn't hold up those behind it" {
  var stripe = Stripe<Int>.new(0)
  object = stripe.add(point, 7)
  for thread in 0..3 { _ = stripe.acquire(object, waiter(thread), [:ordinary]) }
  expect stripe.finish_waiting(object, 1, [:ordinary]) fails :interrupted

  stripe.release(object, 8)
  expect stripe.finish_waiting(object, 2, [:ordinary]) is :granted(Grant { value: 8, .. })
  expect stripe.lines.is_empty()
}

test "every waiter asks the owner, but only the first revokes the bias" {
  var stripe = Stripe<Int>.new(0)
  object = stripe.add(point, 7)
  expect stripe.acquire(object, waiter(0), [:biased])
    == :granted(Grant { value: 7, class_number: point, is_biased: true })
  expect stripe.acquire(object, waiter(1), [:biased])
    == :queued(point, :revoke(0, Bias { granted_under: :biased, count: 0 }))
  expect stripe.acquire(object, waiter(2), [:biased]) == :queued(point, :ask(0))
}

test "only the last thread in a line gets a bias" {
  var stripe = Stripe<Int>.new(0)
  object = stripe.add(point, 7)
  for thread in 0..3 { _ = stripe.acquire(object, waiter(thread), [:biased]) }
  stripe.release(object, 8)
  expect stripe.finish_waiting(object, 1, [:biased])
    == :granted(Grant { value: 8, class_number: point, is_biased: false })
  stripe.release(object, 9)
  expect stripe.finish_waiting(object, 2, [:biased])
    == :granted(Grant { value: 9, class_number: point, is_biased: true })
}

test "a waiter keeps its turn while it looks up the class's policy" {
  var stripe = Stripe<Int>.new(0)
  object = stripe.add(point, 7)
  for thread in 0..3 { _ = stripe.acquire(object, waiter(thread), [:ordinary]) }
  stripe.release(object, 8)
  expect stripe.finish_waiting(object, 1, []) == :unknown_class(point)
  expect stripe.finish_waiting(object, 2, []) fails :interrupted
  expect stripe.finish_waiting(object, 1, [:biased])
    == :granted(Grant { value: 8, class_number: point, is_biased: true })
}

test "a steady turnover of objects needs no more memory" {
  var stripe = Stripe<Int>.new(0)
  for n in 0..1000 {
    object = stripe.add(point, n)
    _ = stripe.acquire(object, waiter(0), [:biased])
    _ = stripe.remove(object)
  }

  expect stripe.pages.map(page => page.size()) == [1]
}

test "an index is retired before its generation can wrap around" {
  var stripe = Stripe<Int>.new(0)
  _ = stripe.remove(stripe.add(point, 0))
  stripe.pages[0].set_label(0, Label { generation: last_generation - 1, class_number: point })
  stripe.vacant = [Object.at(0, 0, generation: last_generation - 1)]

  object = stripe.add(point, 1)
  _ = stripe.acquire(object, waiter(0), [:biased])
  _ = stripe.remove(object)
  expect stripe.add(point, 2).offset() == 1
}

test "a place that's used again takes its new object's class" {
  var stripe = Stripe<Int>.new(0)
  (removed, line) = (stripe.add(point, 1), ClassNumber { index: 1 })
  _ = stripe.acquire(removed, waiter(0), [:biased])
  _ = stripe.remove(removed)

  heir = stripe.add(line, 2)
  expect stripe.acquire(heir, waiter(0), [:biased]) == :unknown_class(line)
  expect stripe.acquire(heir, waiter(0), [:biased, :ordinary])
    == :granted(Grant { value: 2, class_number: line, is_biased: false })
}

// A requester took the value from a parked owner, which then woke and was stopped.
test "an object stays lost once its waiters have been told, even if its value turns up" {
  var stripe = Stripe<Int>.new(0)
  object = stripe.add(point, 7)
  for thread in 0..2 { _ = stripe.acquire(object, waiter(thread), [:biased]) }
  expect stripe.lose_all(0).size == 1

  expect not stripe.recover(object, 0, 7)
  expect stripe.is_ready(object, 1)
  expect stripe.finish_waiting(object, 1, [:biased]) fails :lost
}

test "a stopped owner's value is taken back once, and a later copy or loss changes nothing" {
  var stripe = Stripe<Int>.new(0)
  object = stripe.add(point, 7)
  _ = stripe.acquire(object, waiter(0), [:biased])
  expect stripe.recover(object, 0, 8)
  if each(false, true) { _ = stripe.acquire(object, waiter(1), [:biased]) }
  if each(false, true) { _ = stripe.remove(object) }

  before = copy stripe.state(object)
  expect not stripe.recover(object, 0, 9) and stripe.lose(object, 0).is_empty()
  expect stripe.state(object) == before
}

test "a count is told to the next revoker, and only an object's own lock keeps its bias back" {
  var stripe = Stripe<Int>.new(0)
  (neighbor, object) = (stripe.add(point, 6), stripe.add(point, 7))
  for _ in 0..2 { stripe.raise_count(object, 99) }
  _ = stripe.acquire(object, waiter(0), [:biased])
  expect stripe.acquire(object, waiter(1), [:biased])
    == :queued(point, :revoke(0, Bias { granted_under: :biased, count: 99 }))

  stripe.raise_count(object, own_lock)
  stripe.raise_count(object, 1)
  stripe.release(object, 8)
  expect stripe.finish_waiting(object, 1, [:biased]) is :granted(Grant { is_biased: false, .. })
  stripe.release(object, 9)
  expect stripe.acquire(object, waiter(0), [:rebiased])
    == :granted(Grant { value: 9, class_number: point, is_biased: false })
  expect stripe.acquire(neighbor, waiter(0), [:biased])
    == :granted(Grant { value: 6, class_number: point, is_biased: true })
}

test "a removed object's count doesn't reach its heir, even if it comes late" {
  var stripe = Stripe<Int>.new(0)
  removed = stripe.add(point, 1)
  _ = stripe.acquire(removed, waiter(0), [:biased])
  stripe.raise_count(removed, 1)
  _ = stripe.remove(removed)

  heir = stripe.add(point, 2)
  stripe.raise_count(removed, own_lock)
  expect heir.offset() == removed.offset() and stripe.count(heir) == 0
}

// Has each of the threads enter the object, add 1 to it and wait on it.
fn put_to_sleep(edit stripe: Stripe<Int>, object: Object, threads: [ThreadId]) {
  for thread in threads {
    :granted(grant) = stripe.acquire(object, waiter(thread), [:biased]) else panic("it's free")
    stripe.begin_wait(object, waiter(thread), grant.value + 1)
  }
}

test "sleepers hold up nobody until they're picked, and then join the back of the line" {
  var stripe = Stripe<Int>.new(0)
  object = stripe.add(point, 0)
  put_to_sleep(edit stripe, object, [0, 1, 2])
  expect stripe.acquire(object, waiter(3), [:biased])
    == :granted(Grant { value: 3, class_number: point, is_biased: false })

  _ = stripe.acquire(object, waiter(4), [:biased])
  expect stripe.notify(object) and stripe.notify_all(object) == 2
  expect not stripe.notify(object) and stripe.notify_all(object) == 0
  expect stripe.lines[object].map(waiter => waiter.thread) == [4, 0, 1, 2]
}

test "a sleeper that gives up or is stopped can't be picked" {
  var stripe = Stripe<Int>.new(0)
  object = stripe.add(point, 0)
  put_to_sleep(edit stripe, object, [0, 1])
  expect stripe.finish_waiting(object, 0, [:biased]) fails :interrupted
  _ = stripe.forget_waiter(1)
  expect stripe.notify_all(object) == 0 and stripe.lines.is_empty()
}

test "listing what's wanted from a thread takes no memory for what's wanted from others" {
  var stripe = Stripe<Int>.new(0)
  objects = List.filled_by(1000, _ => stripe.add(point, 0))
  for n, object in objects {
    if n % 2 == 0 { put_to_sleep(edit stripe, object, [2]) }
    _ = stripe.acquire(object, waiter(Int(n < 2)), [:ordinary])
    if n % 2 == 1 { _ = stripe.acquire(object, waiter(3), [:ordinary]) }
  }

  expect Set.of(stripe.wanted_from(1)) == Set.of(objects[..2])
  expect sim.bytes_allocated(() => _ = stripe.wanted_from(1)) < 500
}

test "an object's sleepers are woken when it's removed or lost, and its heir has none" {
  var stripe = Stripe<Int>.new(0)
  object = stripe.add(point, 0)
  put_to_sleep(edit stripe, object, [0, 1])
  _ = stripe.acquire(object, waiter(2), [:biased])
  woken = match each("remove", "lose", "lose_all") {
    "remove" => stripe.remove(object)
    "lose" => stripe.lose(object, 2)
    else => stripe.lose_all(2)
  }

  expect woken.map(waiter => waiter.thread) == [0, 1] and stripe.is_ready(object, 0)
  heir = stripe.add(point, 0)
  expect stripe.sleepers.objects_where((_, _) => true).is_empty() and stripe.count(heir) == 0
}

test "after a change of class, nobody is asked for the object, and its line follows the new class" {
  var stripe = Stripe<Int>.new(0)
  (neighbor, object) = (stripe.add(point, 6), stripe.add(point, 7))
  class_number = ClassNumber { index: each(1, 65_535, 65_536) }
  for thread in 0..2 { _ = stripe.acquire(object, waiter(thread), [:biased]) }
  stripe.raise_count(object, 1)
  stripe.set_class(object, class_number, :rebiased)
  expect not stripe.is_revoked(object) and stripe.count(object) == 1

  var policies = List<Policy?>.filled(Int(class_number.index) + 1, :biased)
  policies[class_number.index] = :ordinary
  expect stripe.acquire(object, waiter(2), policies) == :queued(class_number, :check(0))
  stripe.release(object, 8)
  expect stripe.finish_waiting(object, 2, policies) fails :interrupted
  expect stripe.finish_waiting(object, 1, [:biased]) == :unknown_class(class_number)
  expect stripe.finish_waiting(object, 1, policies)
    == :granted(Grant { value: 8, class_number, is_biased: false })
  expect stripe.acquire(neighbor, waiter(0), policies)
    == :granted(Grant { value: 6, class_number: point, is_biased: true })
}

test "a change of class doesn't revive the name that an object's place had before" {
  var stripe = Stripe<Int>.new(0)
  removed = stripe.add(point, 1)
  _ = stripe.remove(removed)
  heir = stripe.add(point, 2)
  _ = stripe.acquire(heir, waiter(0), [:biased])
  stripe.set_class(heir, ClassNumber { index: 1 }, :biased)
  expect stripe.refusal(removed) == :removed and stripe.refusal(heir) is none
}
