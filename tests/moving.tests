import biaslock { Locks, Thread, Thresholds }
import sim

const megabyte = 1 << 20

with Locks = biaslock.new<List<u8>>()

test "a value moves between threads without being copied, under each policy" {
  class = biaslock.define_class("Buffer", Thresholds {
    rebias_at: 2,
    ordinary_at: 4,
    object_ordinary_at: none,
  })

  allocated = sim.bytes_allocated(() => {
    Thread<List<u8>>.attach((edit ann) => Thread<List<u8>>.attach((edit bo) => {
      object = ann.create(class, List.filled(megabyte, u8(0)))
      for _ in 0..4 {
        ann.blocking(() => bo.visit(object, (edit bytes) => { bytes[0] += 1 }))
        bo.blocking(() => {
          ann.enter(object)
          ann.value(object)[0] += 1
          ann.leave(object)
        })
      }

      ann.enter(object)
      expect ann.remove(object)[0] == 8
    }))
  })

  expect megabyte <= allocated < 2 * megabyte
}
