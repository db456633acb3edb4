// The threads that are asleep in a `wait`, on the objects of one stripe. An object with no sleepers
// takes no room here, and while a stripe has none at all, nothing has to be hashed.

import ./ids { Object, ThreadId, Waiter }

internal type Sleepers {
  // Each object's sleepers are in the order that they began to wait.
  by_object: Map<Object, List<Waiter>> = Map(),
}
  claim every _, asleep in @by_object { not asleep.is_empty() }

internal fn Sleepers.new() -> Sleepers {
  claim every object: Object { result.on(object).is_empty() }

  Sleepers {}
}

internal fn Sleepers.add(edit self, object: Object, sleeper: Waiter) {
  claim @on(object) == (old self).on(object) + [sleeper] and only_changed(old self, self, object)

  @by_object.get_or_insert(object, []).push(sleeper)
}

// Takes out the sleeper that has waited longest.
internal fn Sleepers.take_first(edit self, object: Object) -> Waiter? {
  spec before = (old self).on(object)

  claim result == before.first() and @on(object) == before[min(1, before.size)..]
  claim only_changed(old self, self, object)

  if @by_object.is_empty() { return none }
  edit asleep = try @by_object.get(object)
  first = asleep.remove(0)
  if asleep.is_empty() { _ = @by_object.swap_remove(object) }
  first
}

internal fn Sleepers.take_all(edit self, object: Object) -> List<Waiter> {
  claim result == (old self).on(object) and @on(object).is_empty()
  claim only_changed(old self, self, object)

  if @by_object.is_empty() { [] } else { @by_object.swap_remove(object) else [] }
}

// Takes out one thread, if it's asleep on the object.
internal fn Sleepers.take_thread(edit self, object: Object, thread: ThreadId) -> Waiter? {
  spec before = (old self).on(object)

  claim result == before.first_where(sleeper => sleeper.thread == thread)
  claim @on(object) == before.filter(sleeper => sleeper.thread != thread)
  claim only_changed(old self, self, object)

  if @by_object.is_empty() { return none }
  edit asleep = try @by_object.get(object)
  found = try asleep.first_where(sleeper => sleeper.thread == thread)
  asleep.retain(sleeper => sleeper.thread != thread)
  if asleep.is_empty() { _ = @by_object.swap_remove(object) }
  found
}

// Takes out a thread, whichever object it's asleep on.
internal fn Sleepers.forget(edit self, thread: ThreadId) {
  claim every object: Object {
    @on(object) == (old self).on(object).filter(sleeper => sleeper.thread != thread)
  }

  objects = @objects_where((_, asleep) => asleep.any(sleeper => sleeper.thread == thread))
  for at, object in objects {
    invariant every other: Object {
      before = (old self).on(other)
      @on(other)
        == if objects[..at].has(other) {
          before.filter(sleeper => sleeper.thread != thread)
        } else {
          before
        }
    }

    _ = @take_thread(object, thread)
  }
}

// Lists the objects that have sleepers and pass a test, which is given those sleepers too.
internal fn Sleepers.objects_where(self, test: pure fn(Object, [Waiter]) -> Bool) -> List<Object> {
  claim every object: Object {
    result.has(object) == (not @on(object).is_empty() and test(object, @on(object)))
  }

  @by_object.filter_map((object, asleep) => if test(object, asleep) { some(object) } else { none })
}

internal spec fn Sleepers.on(self, object: Object) -> [Waiter] { @by_object.get(object) else [] }

spec fn only_changed(before: Sleepers, after: Sleepers, object: Object) -> Bool {
  every other: Object { other == object or after.on(other) == before.on(other) }
}
