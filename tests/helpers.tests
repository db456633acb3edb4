// Helpers that use `expect`, which only tests can. They're imported along with helpers.stet.

// Passes an object back and forth between two threads, and expects it to have a lock for life after
// that many rounds. Returns false if it's lost.
pub fn wear_out(object: Object, rounds: Int) -> Bool {
  Thread<Int>.attach((edit a) => Thread<Int>.attach((edit b) => {
    for _ in 0..rounds {
      a.blocking(() => b.visit(object, (edit _) => {})) catch :lost { return false }
      b.blocking(() => a.visit(object, (edit _) => {}))
    }

    expect not a.has_bias(object)
    true
  }))
}
