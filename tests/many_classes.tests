import biaslock { Entries, Locks, Thread, Thresholds }
import sim

with Locks = biaslock.new<Int>()

// Slots and headers keep a class's number in 16 bits if they can, and elsewhere if they can't.
test "classes on both sides of the 65,536th are counted and rebiased apart" {
  set_time_limit(120s)
  thresholds = Thresholds { rebias_at: 1, ordinary_at: 9 }
  classes = List.filled_by(65_538, _ => biaslock.define_class("", thresholds))
  indexes = [0, 1, 65_534, 65_535, 65_536, 65_537]
  Thread<Int>.attach((edit ann) => Thread<Int>.attach((edit bo) => {
    for class in classes { _ = ann.create(class, 0) }
    pairs = indexes.map(index => List.filled_by(2, _ => ann.create(classes[index], index)))
    for n, pair in pairs {
      for object in pair {
        for _ in 0..2 {
          expect ann.visit(object, (edit value) => value) == indexes[n]
        }

        ann.enter(object)
        ann.visit(object, (edit value) => { value += 1 })
        expect ann.value(object) == indexes[n] + 1
        ann.leave(object)
      }
    }

    for n, pair in pairs {
      expect ann.blocking(() => bo.visit(pair[0], (edit value) => value)) == indexes[n] + 1
      for m, other in pairs { expect ann.has_bias(other[1]) == (m > n) }
    }
  }))

  report = biaslock.report()
  for index in indexes {
    expect report.classes[index].entries == Entries { biased: 4, locked: 3, nested: 2 }
    expect report.classes[index].policy == :rebiased
  }
}

// Returns the bytes that it takes to put objects through every kind of step. That many unused
// classes are defined before each of the three that are used.
fn cost_with(unused: [Int; 3]) -> Int {
  with Locks = biaslock.new<Int>() {
    classes = unused.map(count => {
      for _ in 0..count { _ = biaslock.define_class("Unused") }
      biaslock.define_class("Used", Thresholds { rebias_at: 1, ordinary_at: 2 })
    })

    sim.bytes_allocated(() => Thread<Int>.attach((edit ann) => {
      objects = List.filled_by(300, n => ann.create(classes[n % 2], 0))
      for object in objects {
        for _ in 0..2 {
          ann.visit(object, (edit _) => {})
        }
      }

      for object in objects[..4] {
        ann.blocking(() => Thread<Int>.attach((edit bo) => {
          bo.enter(object)
          bo.set_class(object, classes[2])
          _ = bo.wait(object, 0s)
        }))
      }

      ann.publish_counts()
    }))
  }
}

// Whatever is kept for each class, or for each object of a late one, shows up as memory.
test "classes that have never had an object cost the others nothing" {
  set_time_limit(120s)
  var unused = [0; 3]
  unused[each(0..3)] = each(300, 65_536)
  expect cost_with(unused) == cost_with([0; 3])
}
