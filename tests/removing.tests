import biaslock { Locks, NotInside, Thread }
import tasks

with Locks = biaslock.new<Text>()

test "a removed object isn't mistaken for the one that takes its place" {
  class = biaslock.define_class("Name")
  Thread<Text>.attach((edit thread) => {
    gull = thread.create(class, "Gull")
    expect thread.remove(gull) fails NotInside {}
    thread.enter(gull)
    expect thread.remove(gull) == "Gull"

    tern = thread.create(class, "Tern")
    thread.enter(tern)
    expect thread.enter(gull) fails :removed
    expect thread.leave(gull) fails NotInside {}
    expect thread.remove(gull) fails NotInside {}
    expect thread.value(tern) == "Tern" and thread.depth(tern) == 1
  })
}

test "those who wait for an object are told when it's removed" {
  class = biaslock.define_class("Name")
  Thread<Text>.attach((edit owner) => {
    object = owner.create(class, "Gull")
    owner.enter(object)
    _ = simulate(
      only: [],
      () => tasks.all(
        () => {
          _ = tasks.sleep(1s)
          _ = owner.remove(object)
          owner.enter(owner.create(class, "Tern"))
        },
        () => tasks.each_index(2, _ => Thread<Text>.attach((edit thread) => {
          expect thread.enter(object) fails :removed
        })),
      ),
    )
  })
}
