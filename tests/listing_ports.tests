// A caller that lists its ports has to name the package's internal ones. So these stop compiling if
// a port is renamed or moved, or if a call comes to use another.

import biaslock { Class, Locks, Object, Thread }
import tasks
import biaslock/directory
import biaslock/stops
import biaslock/stripes

with Locks = biaslock.new<Int>()

fn define(edit thread: Thread<Int>) -> Class uses directory.Directory {
  class = biaslock.define_class("Point")
  thread.publish_counts()
  expect biaslock.report().classes[0].policy == biaslock.policy(class)
  class
}

fn create(edit thread: Thread<Int>, class: Class) -> Object
    uses directory.Directory, stripes.Headers {
  thread.create(class, 0)
}

fn enter_twice(edit thread: Thread<Int>, object: Object)
    uses directory.Directory, stripes.Headers, stripes.HeaderCleanup, stripes.Mailboxes,
      stripes.MailboxCleanup, tasks {
  thread.visit(object, (edit value) => { value += 1 })
  for _ in 0..2 { thread.enter(object) }
}

fn move_to(edit thread: Thread<Int>, object: Object, class: Class)
    uses directory.Directory, stripes.Headers {
  thread.set_class(object, class)
}

fn answer_mail(edit thread: Thread<Int>) uses stripes.Headers, stripes.Mailboxes {
  thread.checkpoint()
  thread.blocking(() => {})
}

// A list may also name single operations.
fn wait(edit thread: Thread<Int>, object: Object)
    uses stripes.Headers.begin_wait, stripes.Headers.is_ready, stripes.Headers.is_revoked,
      stripes.Headers.leave_line, stripes.Headers.release, stripes.Headers.time_out,
      stripes.Mailboxes, tasks {
  _ = thread.wait(object, 1ms)
}

fn finish(edit thread: Thread<Int>, object: Object) -> Int uses stripes.Headers {
  expect not thread.notify(object) and thread.notify_all(object) == 0
  thread.leave(object)
  thread.remove(object)
}

fn use_every_call() -> Int
    uses directory.Directory, stripes.Headers, stripes.HeaderCleanup, stripes.Mailboxes,
      stripes.MailboxCleanup, stops.Salvage, tasks {
  Thread<Int>.attach((edit thread) => {
    class = define(edit thread)
    object = create(edit thread, class)
    enter_twice(edit thread, object)
    move_to(edit thread, object, class)
    answer_mail(edit thread)
    wait(edit thread, object)
    finish(edit thread, object)
  })
}

test "a caller can list the ports that each call uses" { expect use_every_call() == 1 }
