// A World whose steps all did nothing, or panicked, would keep its claims too. These rule that out.

import random

const point = ClassNumber { index: 0 }
const line = ClassNumber { index: 1 }

fn new_world(threads: Int, thresholds: Thresholds = Thresholds {}) -> World {
  var world = World.new(Stripe.new(0), point, [thresholds, Thresholds {}], 7)
  for _ in 0..threads { world.attach() }
  world
}

fn World.count_and_ask(edit self, who: ThreadId) {
  @count_for_class()
  @count_for_object()
  @ask(who)
  @check(who)
}

fn World.found_by(self, who: ThreadId) -> Int? { @actors[who].table.entered_value(@object) }

test "an object passes from an owner that answers, blocks or exits" {
  var world = new_world(2)
  world.enter(0, [:biased])
  world.write(0, 8)
  world.leave(0)
  world.enter(1, [:biased])
  expect world.actors[1].phase == :to_ask(0)

  match each("answers", "blocks", "exits") {
    "answers" => {
      world.count_and_ask(1)
      world.take_mail(0)
      world.answer(0)
    }
    "blocks" => {
      world.park(0)
      world.count_and_ask(1)
    }
    else => {
      world.count_and_ask(1)
      world.exit(0)
    }
  }

  world.release()
  world.leave_line(1, [:biased])
  expect world.found_by(1) == 8 and world.found_by(0) is none
}

test "a stopped owner's waiter is turned away, unless the owner slept outside the object" {
  (sleeps, has_left) = (each(true, false), each(true, false))
  var world = new_world(2)
  world.enter(0, [:biased])
  if has_left { world.leave(0) }
  if sleeps { world.park(0) }
  asks_first = each(true, false)
  if asks_first { world.enter(1, [:biased]) }
  world.stop(0)
  if not asks_first { world.enter(1, [:biased]) }
  if each(true, false) { world.tidy_up(0) }
  world.count_and_ask(1)
  world.release()
  world.leave_line(1, [:biased])
  expect world.actors[1].phase == :idle
  expect world.found_by(1) == if sleeps and has_left { some(7) } else { none }
}

test "an object that keeps moving gets a lock of its own" {
  var world = new_world(2)
  for n in 0..6 {
    who = n % 2
    world.unpark(who)
    world.enter(who, [:biased])
    world.count_and_ask(who)
    world.release()
    world.leave_line(who, [:biased])
    expect world.found_by(who) == 7 and world.accounts[0].added == min(n, 2)
    expect world.actors[who].table.has_bias(world.object) == (n < 2)
    world.leave(who)
    world.release()
    world.park(who)
  }
}

test "a revocation that has begun stays with the old class, and the object's count goes along" {
  var world = new_world(2)
  policies: List<Policy?> = [:biased, :biased]
  for who in 0..2 { world.enter(who, policies) }
  world.set_class(0, line, :biased)
  world.leave(0)
  world.release()
  world.count_and_ask(1)
  world.leave_line(1, [:biased])
  expect world.found_by(1) is none
  world.leave_line(1, policies)
  expect world.found_by(1) == 7 and world.accounts.map(account => account.added) == [1, 0]

  world.enter(0, policies)
  world.count_and_ask(0)
  expect world.is_worn_out and world.accounts.map(account => account.added) == [1, 1]
}

test "a wait ends in a pick, one that's passed on, or a timeout" {
  var world = new_world(3)
  for who in 0..3 {
    for _ in 0..=who { world.enter(who, [:biased]) }
    if who < 2 { world.wait(who) }
  }

  world.write(2, 8)
  ending = each("picked", "interrupted", "stopped", "timed out")
  if ending == "picked" { expect world.notify_all(2) == 2 } else { expect world.notify(2) }
  if ending == "timed out" { world.time_out(1) }
  if ending == "stopped" { world.stop(0) } else { expect world.come_back(0) is none }
  for _ in 0..3 { world.leave(2) }
  world.release()
  expect world.come_back(1) == (ending != "timed out")
  expect world.found_by(1) == 8 and world.actors[1].table.depth(world.object) == 2
}

test "no order of steps panics" (seed: Int) {
  var world = new_world(3, Thresholds { object_ordinary_at: each(none, 2) }), rng = random.new(seed)
  can_wait = each(false, true)
  for n in 0..400 {
    who = rng.below(world.actors.size)
    policy = Policy.all[rng.below(3)]
    if rng.chance(0.5) { world.count_for_object() } else { world.count_for_class() }
    match rng.below(if n < 300 { 12 } else { 17 }) {
      0 => world.enter(who, [policy, policy])
      1 => if n % 2 == 0 { world.ask(who) } else { world.check(who) }
      2 => world.leave_line(who, List<Policy?>.filled(1 + n % 2, policy))
      3 => world.write(who, n)
      4 => _ = world.visit(who, n)
      5 => world.leave(who)
      6 => if n % 2 == 0 { world.release() } else { world.recover() }
      7 => world.take_mail(who)
      8 => world.answer(who)
      9 => world.park(who)
      10 => world.unpark(who)
      11 => if n % 8 == 0 { world.announce(who, point, policy) } else { world.leave(who) }
      12 => world.remove(who)
      13 => world.drop_errand()
      14 => world.tidy_up(who)
      else => {
        if rng.chance(0.5) { world.exit(who) } else { world.stop(who) }
        world.attach()
      }
    }

    world.bring_stale_copy(who, -1)
    if rng.chance(0.1) {
      world.set_class(who, [point, line][rng.below(2)], if n < 200 { :biased } else { policy })
    }

    if can_wait and n >= 100 {
      match rng.below(12) {
        0 => world.wait(who)
        1 => _ = world.notify(who)
        2 => _ = world.notify_all(who)
        3 => world.time_out(who)
        4 => _ = world.come_back(who)
        else => {}
      }
    }

    if world.found_by(who) is some(found) { expect found == world.last_written }
  }
}
