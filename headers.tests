import tasks

const point = Class { index: 0 }

fn waiter(thread: ThreadId) -> Waiter { Waiter { thread, wake: tasks.Notify.new() } }

test "a stripe numbers its objects within its own pages, and finds each again" {
  var stripe = Stripe<Int>.new(5)
  objects = List.filled_by(3 * page_size, n => stripe.add(point, n))
  for n, object in objects {
    expect object.page() % stripe_count == 5
    expect stripe.acquire(object, waiter(0)) == :granted(n)
  }
}

test "waiters are served in order, and a newcomer can't jump the line" {
  var stripe = Stripe<Text>.new(0)
  object = stripe.add(point, "first")
  expect stripe.acquire(object, waiter(0)) == :granted("first")
  expect stripe.acquire(object, waiter(1)) == :queued
  expect not stripe.is_ready(object, 1)

  stripe.release(object, "second")
  expect stripe.acquire(object, waiter(2)) == :queued
  expect stripe.is_ready(object, 1) and not stripe.is_ready(object, 2)
  expect stripe.leave_line(object, 1) == "second"
  expect not stripe.is_ready(object, 2)
}

test "a waiter that gives up doesn't hold up those behind it" {
  var stripe = Stripe<Int>.new(0)
  object = stripe.add(point, 7)
  for thread in 0..3 { _ = stripe.acquire(object, waiter(thread)) }
  expect stripe.leave_line(object, 1) is none

  stripe.release(object, 8)
  expect stripe.leave_line(object, 2) == 8
  expect stripe.lines.is_empty()
}
