// The tuning load: a language runtime's heap, with four busy threads and many brief ones.
// An argument divides its size. What it prints doesn't depend on how the threads interleave.

import biaslock { Class, Locks, Object, Thread }
import cores
import random
import tasks

const workers = 4
const hot_count = 4096
const batch_size = 100
const batch_sent = tasks.Notify.new()

data Cell { count: Int = 0, payload: Int }

// What the loader leaves for the other threads.
data Loaded {
  classes: List<Class>,
  message_class: Class,
  to_deal: List<Object>,
  for_brief_threads: List<Object>,
  common: List<Object>,
}

locked port Post = Inboxes { send, receive, has_mail, add_to_total, total }

type Inboxes { messages: [List<Object>; workers] = [[], [], [], []], sum: Int = 0 }

fn Inboxes.send(edit self, to: Int, take batch: List<Object>) {
  @messages[to].append(batch)
  batch_sent.wake_all()
}

fn Inboxes.receive(edit self, worker: Int) -> List<Object> { @messages[worker].take() }

fn Inboxes.has_mail(self, worker: Int) -> Bool { not @messages[worker].is_empty() }

fn Inboxes.add_to_total(edit self, amount: Int) { @sum += amount }

fn Inboxes.total(self) -> Int { @sum }

fn bump(edit cell: Cell) { cell.count += 1 }

fn create_many(edit thread: Thread<Cell>, classes: [Class], count: Int) -> List<Object> {
  var rng = random.new(count)
  List.filled_by(count, n => thread.create(classes[rng.below(classes.size)], Cell { payload: n }))
}

fn load(edit thread: Thread<Cell>, divisor: Int) -> Loaded {
  classes = List.filled_by(10, n => biaslock.define_class("Class {n}"))
  Loaded {
    classes,
    message_class: biaslock.define_class("Message"),
    to_deal: create_many(edit thread, classes, workers * (500_000 / divisor)),
    for_brief_threads: create_many(edit thread, classes, 100_000 / divisor),
    common: create_many(edit thread, [biaslock.define_class("Common")], 16),
  }
}

// Every other object is the thread's own making, and the rest are its share of the loader's.
fn long_lived(edit thread: Thread<Cell>, id: Int, loaded: Loaded) -> List<Object> {
  var rng = random.new(id)
  List.filled_by(loaded.to_deal.size / workers * 2, n => if n % 2 == 0 {
    thread.create(loaded.classes[rng.below(loaded.classes.size)], Cell { payload: n })
  } else {
    loaded.to_deal[n / 2 * workers + id]
  })
}

// Makes twenty entries, of which two are nested, and then a short-lived object. Returns its count.
fn run_slice(edit thread: Thread<Cell>, edit rng: random.Rng, own: [Object], class: Class) -> Int {
  for step in 0..18 {
    bits = rng.next()
    range = if bits & 0xffff < 6554 { own.size } else { min(hot_count, own.size) }
    object = own[Int(bits.mul_high(u64(range)))]
    if step % 2 == 0 {
      thread.visit(object, bump)
    } else {
      thread.enter(object)
      thread.value(object).count += 1
      if step == 5 { thread.visit(object, bump) }
      if step == 13 {
        thread.enter(object)
        thread.value(object).count += 1
        thread.leave(object)
      }

      thread.leave(object)
    }
  }

  temporary = thread.create(class, Cell { payload: 0 })
  for _ in 0..2 { thread.visit(temporary, bump) }
  thread.enter(temporary)
  thread.remove(temporary).count
}

fn send_batch(edit thread: Thread<Cell>, to: Int, class: Class) {
  batch = List.filled_by(batch_size, _ => thread.create(class, Cell { payload: 0 }))
  for n, message in batch {
    thread.visit(message, (edit cell) => { cell.payload = n })
  }

  Post.send(to, batch)
}

// Returns how many messages there were.
fn read_messages(edit thread: Thread<Cell>, id: Int) -> Int {
  messages = Post.receive(id)
  var sum = 0
  for message in messages {
    for _ in 0..9 { thread.visit(message, bump) }
    thread.enter(message)
    cell = thread.remove(message)
    sum += cell.count + cell.payload
  }

  Post.add_to_total(sum)
  messages.size
}

fn run_worker(edit thread: Thread<Cell>, id: Int, loaded: Loaded, rounds: Int) {
  own = long_lived(edit thread, id, loaded)
  var rng = random.new(id), sum = 0, received = 0

  // A round has 100,000 entries of the thread's own objects.
  for _ in 0..rounds {
    for _ in 0..100 {
      for slice in 0..50 {
        sum += run_slice(edit thread, edit rng, own, loaded.classes[slice % 10])
      }

      thread.visit(loaded.common[rng.below(loaded.common.size)], bump)
    }

    send_batch(edit thread, (id + 1) % workers, loaded.message_class)
    if thread.blocking(() => Post.has_mail(id)) { received += read_messages(edit thread, id) }
  }

  while received < rounds * batch_size {
    _ = thread.blocking(() => batch_sent.wait_until(() => Post.has_mail(id)))
    received += read_messages(edit thread, id)
  }

  for object in own { sum += thread.visit(object, (edit cell) => cell.count) }
  Post.add_to_total(sum)
}

fn run_brief_threads(objects: [Object], count: Int) {
  var rng = random.new(count)
  for _ in 0..count {
    Thread<Cell>.attach((edit thread) => {
      for _ in 0..10 { thread.visit(objects[rng.below(objects.size)], bump) }
    })
  }
}

fn main() {
  divisor = if Env.args() is [arg] { arg.to_int() else panic("expected a divisor") } else { 1 }
  with Locks = biaslock.new<Cell>(), Post = Inboxes {} {
    loaded = Thread<Cell>.attach((edit thread) => load(edit thread, divisor))
    cores.each(workers + 1, id => if id == workers {
      run_brief_threads(loaded.for_brief_threads, 5000 / divisor)
    } else {
      Thread<Cell>.attach((edit thread) => run_worker(edit thread, id, loaded, 2000 / divisor))
    })

    Thread<Cell>.attach((edit thread) => {
      for object in loaded.common + loaded.for_brief_threads {
        Post.add_to_total(thread.visit(object, (edit cell) => cell.count))
      }
    })

    report = biaslock.report()
    for class in report.classes[..10] { Console.print("{class.name}: {class.entries}") }
    for class in report.classes[10..] {
      Console.print("{class.name}: {class.policy} after {class.revocations} revocations")
    }

    Console.print("The counts add up to {Post.total().with_commas()}.")
  }
}
