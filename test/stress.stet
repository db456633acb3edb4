// Runs the package on real threads, with two million private objects and some that keep moving.

import biaslock { Class, Locks, Object, Thread, Thresholds }
import cores
import random
import tasks

const threads = 4
const private_per_thread = 500_000
const payments_per_thread = 40_000
const turnovers_per_payment = 5
const accounts_per_class = 8
const opening_balance = 100

// A thread's private objects, and what its payments should have done to each account.
data Outcome { own: List<Object>, changes: List<Int> }

locked port Outcomes = Collected { add, all }

type Collected { outcomes: List<Outcome> = [] }

fn Collected.add(edit self, take outcome: Outcome) { @outcomes.push(outcome) }

fn Collected.all(self) -> List<Outcome> { @outcomes }

fn check(holds: Bool, rule: Str) {
  if not holds { panic("broken: {rule}") }
}

// Moves a coin between two accounts, entering them in order, with a nested entry on the way.
fn pay(edit thread: Thread<Int>, accounts: [Object], from: Int, to: Int) {
  thread.enter(accounts[min(from, to)])
  thread.enter(accounts[max(from, to)])
  thread.value(accounts[from]) -= 1
  thread.visit(accounts[to], (edit balance) => { balance += 1 })
  thread.leave(accounts[from])
  thread.leave(accounts[to])
}

// Makes an object and removes it, so that threads keep using each other's places again.
fn turn_over(edit thread: Thread<Int>, class: Class, value: Int) {
  object = thread.create(class, value)
  thread.enter(object)
  check(thread.remove(object) == value, "a new object has its own value")
}

fn work(edit thread: Thread<Int>, seed: Int, private: Class, accounts: [Object]) -> Outcome {
  var rng = random.new(seed), changes = List.filled(accounts.size, 0)
  own = List.filled_by(private_per_thread, _ => thread.create(private, 0))
  for _ in 0..3 {
    for object in own {
      thread.visit(object, (edit count) => { count += 1 })
    }
  }

  for n in 0..payments_per_thread {
    (from, to) = (rng.below(accounts.size), rng.below(accounts.size))
    pay(edit thread, accounts, from, to)
    for _ in 0..turnovers_per_payment { turn_over(edit thread, private, n * threads + seed) }
    changes[from] -= 1
    changes[to] += 1
    if n % 1000 == 0 { _ = thread.blocking(() => tasks.sleep(1ms)) }
  }

  Outcome { own, changes }
}

fn main() {
  with Locks = biaslock.new<Int>(), Outcomes = Collected {} {
    private = biaslock.define_class("Private")
    classes = [
      biaslock.define_class("Switches", Thresholds {
        rebias_at: 100,
        ordinary_at: 200,
        object_ordinary_at: none,
      }),
      biaslock.define_class("Stays", Thresholds {
        rebias_at: Size.largest(),
        ordinary_at: Size.largest(),
        object_ordinary_at: none,
      }),
      biaslock.define_class("Settles", Thresholds { ordinary_at: 1000, object_ordinary_at: 10 }),
    ]

    accounts = Thread<Int>.attach((edit thread) => {
      List.filled_by(
        classes.size * accounts_per_class,
        n => thread.create(classes[n % classes.size], opening_balance),
      )
    })

    cores.each(threads, seed => {
      Outcomes.add(Thread<Int>.attach((edit thread) => work(edit thread, seed, private, accounts)))
    })

    report = biaslock.report()
    Console.print("{report}")
    check(report.classes[0].entries.biased == 2 * threads * private_per_thread, "owners skip locks")
    check(report.classes[0].revocations == 0, "private objects aren't revoked")
    check(
      report.classes[1].policy == :ordinary and report.classes[1].revocations == 200,
      "a class switches at its threshold",
    )
    check(report.classes[2].policy == :biased, "a class switches only at its threshold")
    check(
      report.classes[3].revocations == 10 * accounts_per_class,
      "an object stops at its threshold",
    )
    total = report.total()
    check(
      total.biased + total.locked + total.nested
        == threads * (3 * private_per_thread + (3 + turnovers_per_payment) * payments_per_thread),
      "each entry is counted once",
    )

    outcomes = Outcomes.all()
    Thread<Int>.attach((edit thread) => {
      for n, account in accounts {
        expected = opening_balance + outcomes.sum(outcome => outcome.changes[n])
        check(thread.visit(account, (edit balance) => balance) == expected, "no payment is lost")
      }

      for outcome in outcomes {
        for object in outcome.own {
          check(thread.visit(object, (edit count) => count) == 3, "an exit gives everything back")
        }
      }
    })
  }
}
