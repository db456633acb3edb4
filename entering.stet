// A thread's way into an object and out again. Only an object that isn't in the thread's table
// needs a request (requests.stet).

part of biaslock

inline fn Thread.prepare_entry(edit self) {
  claim @tally.has_room() and only_revoked(old @holdings, @holdings)
  claim if old @tally.left() > 0 { identical(@holdings, old @holdings) and took_no_lock<T>() }
  claim Headers<T>.acquire never called

  if not @tally.has_room() { @make_room() }
}

fn Thread.make_room(edit self) {
  claim @tally.has_room() and only_revoked(old @holdings, @holdings)
  claim if old @tally.left() > 0 { identical(@holdings, old @holdings) and took_no_lock<T>() }

  @tally.make_room()
  if not @tally.has_room() { @checkpoint() }
}

inline fn Thread.enter_now(edit self, object: Object) {
  proved require @tally.has_room()
  claim if succeeds { was_counted(old self, self, object) } else { counts_kept(old @tally, @tally) }
  claim counted_down(old self, self, 1)
  claim if succeeds { @depth(object) == old @depth(object) + 1 }
  claim if old @depth(object) > 0 { succeeds and other_depths_kept(old self, self, object) }
  claim if (old @holdings).has(object) { succeeds and took_no_lock<T>() }

  match @holdings.enter(object) {
    :outermost(class_number) => @tally.count_biased(class_number)
    :nested(class_number) => @tally.count_nested(class_number)
    :not_held => @acquire(object)
  }
}

fn Thread.visit_slowly<T: Copy + Owned, R: Owned, E>(
  edit self,
  object: Object,
  work: nonblocking fn(edit T) -> R fails E,
) -> R fails CantEnter | E {
  proved require @tally.has_room()
  claim if succeeds { was_counted(old self, self, object) }
  claim counted_down(old self, self, 1)
  claim if succeeds { @depth(object) == old @depth(object) }

  @enter_now(object)
  edit slot = @holdings.get(object) else panic("an object that was just entered is held")
  result = work(edit slot.value()) catch failure {
    _ = @try_leave(object)
    fail failure
  }

  _ = @try_leave(object)
  result
}

inline fn Thread.try_leave(edit self, object: Object) -> Bool {
  claim result == (old @depth(object) > 0)
  claim @depth(object) == old @depth(object) - Int(result)
  claim other_depths_kept(old self, self, object)

  match @holdings.leave(object) {
    :kept => {}
    :give_back(value) => release(object, value)
    :not_inside => return false
  }

  true
}

fn release<T: Copy + Owned>(object: Object, take value: T) {
  Headers<T>.release(object.page(), object, value)
}
