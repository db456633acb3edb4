// What the two ways to reach a value find. These are only here for their claims.

part of biaslock

// `value` finds the object's own value, and does so exactly when the thread is inside.
internal proof fn value_needs_an_entry(thread: Thread<Int>, object: Object) {
  claim (thread.value(object) succeeds) == (thread.depth(object) > 0)
  claim if thread.value(object) returns found { thread.holdings.value_of(object) == found }
}

// An owner's visit works on the object's own value, and on no other.
internal fn swap_by_visit(edit thread: Thread<Int>, object: Object, value: Int) -> Int {
  spec stays =
    old thread.depth(object) > 0 or (old thread.has_bias(object) and old thread.tally.left() > 0)

  claim if succeeds and stays {
    (old thread.holdings).value_of(object) == result and thread.holdings.value_of(object) == value
  }

  thread.visit(object, (edit held) => replace(edit held, value))
}
