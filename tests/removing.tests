import biaslock { Locks, NotInside, Thread, Thresholds }
import cores
import tasks

with Locks = biaslock.new<Text>()

test "a removed object isn't mistaken for the one that takes its place" {
  class = biaslock.define_class("Name")
  Thread<Text>.attach((edit thread) => {
    gull = thread.create(class, "Gull")
    expect thread.remove(gull) fails NotInside {}
    thread.enter(gull)
    expect thread.remove(gull) == "Gull"

    tern = thread.create(class, "Tern")
    thread.enter(tern)
    expect thread.enter(gull) fails :removed
    expect thread.leave(gull) fails NotInside {}
    expect thread.remove(gull) fails NotInside {}
    expect thread.value(tern) == "Tern" and thread.depth(tern) == 1
  })
}

test "those who wait for an object are told when it's removed" {
  class = biaslock.define_class("Name")
  Thread<Text>.attach((edit owner) => {
    object = owner.create(class, "Gull")
    owner.enter(object)
    _ = simulate(
      only: [],
      () => tasks.all(
        () => {
          _ = tasks.sleep(1s)
          _ = owner.remove(object)
          owner.enter(owner.create(class, "Tern"))
        },
        () => tasks.each_index(2, _ => Thread<Text>.attach((edit thread) => {
          expect thread.enter(object) fails :removed
        })),
      ),
    )
  })
}

test "of the threads that race to remove an object, one does, and none reaches its heir" {
  class = biaslock.define_class("Name", Thresholds {
    ordinary_at: each(0, 1, 40),
    object_ordinary_at: each(none, 1),
  })

  object = Thread<Text>.attach((edit thread) => thread.create(class, ""))
  removed = simulate(
    only: [],
    () => cores.map([0, 1, 2], who => Thread<Text>.attach((edit thread) => {
      thread.visit(object, (edit text) => text.add("x")) catch :removed {}
      text = {
        thread.enter(object)
        some(thread.remove(object))
      } catch :removed {
        none
      }

      // Each thread makes an object in every stripe, so one of them takes the removed one's place.
      heirs =
        List.filled_by(64, _ => Thread<Text>.attach((edit maker) => maker.create(class, "{who}")))
      expect thread.enter(object) fails :removed
      expect heirs.all(heir => thread.visit(heir, (edit name) => name == "{who}"))
      text
    })),
  )

  // Every visit that got in left its mark on the value that was removed.
  [some(text)] = removed.filter(text => text is not none) else panic("one thread removes it")
  entries = biaslock.report().total()
  expect entries.biased + entries.locked == text.size + 1 + 3 * 64
}
