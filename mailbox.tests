import ./ids { ClassNumber }

const point = ClassNumber { index: 0 }
const idle = Object.at(0, 1)
const entered = Object.at(0, 2)

fn two_biases() -> Holdings<Text> {
  var holdings = Holdings<Text>.new()
  holdings.add(idle, point, is_biased: true, value: "idle")
  _ = holdings.leave(idle)
  holdings.add(entered, point, is_biased: true, value: "entered")
  holdings
}

test "an owner can't park while a request is unanswered" {
  var mailbox = Mailbox<Text>.new()
  expect mailbox.ask(idle) is none
  expect mailbox.park(two_biases()) is not none
  expect mailbox.take_mail() == [:request(idle)]
  expect mailbox.park(two_biases()) is none
}

test "a parked owner loses what it has left at once, and what it's inside when it leaves" {
  var mailbox = Mailbox<Text>.new()
  _ = mailbox.park(two_biases())
  expect mailbox.ask(idle) == "idle"
  expect mailbox.ask(idle) is none
  expect mailbox.ask(entered) is none

  var holdings = mailbox.unpark()
  expect holdings.enter(idle) == :not_held
  expect holdings.leave(entered) == :give_back("entered")
}
