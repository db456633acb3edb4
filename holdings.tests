import ./ids { ClassNumber, page_size }

const point = ClassNumber { index: 0 }

fn numbered(index: Size) -> Object { Object.at(u32(index / page_size), index % page_size) }

test "an ordinary lock is given back at the last exit, and no sooner" {
  var holdings = Holdings<Text>.new()
  object = numbered(each(0, page_size - 1, page_size, 100_000))
  expect holdings.enter(object) == :not_held

  holdings.add(object, point, is_biased: false, value: "tea")
  expect holdings.enter(object) == :nested(point)
  expect holdings.leave(object) == :kept
  expect holdings.leave(object) == :give_back("tea")
  expect holdings.leave(object) == :not_inside
}

test "a biased object stays after its last exit, and can't be left once too often" {
  var holdings = Holdings<Int>.new()
  holdings.add(numbered(3), point, is_biased: true, value: 7)
  expect holdings.leave(numbered(3)) == :kept
  expect holdings.leave(numbered(3)) == :not_inside
  expect holdings.enter(numbered(3)) == :outermost(point)
  expect holdings.enter(numbered(4)) == :not_held
}

test "draining gives back everything once" {
  var holdings = Holdings<Int>.new(), values = List<Int>()
  for index in [500, 2, 64] {
    holdings.add(numbered(index), point, is_biased: true, value: index)
  }

  _ = holdings.leave(numbered(2))
  for _ in 0..2 {
    holdings.drain((page, take shelf) => shelf.drain(page, (_, take value) => values.push(value)))
  }

  expect values.sorted() == [2, 64, 500]
}

test "a revocation waits for the last of the nested exits" {
  var holdings = Holdings<Int>.new()
  holdings.add(numbered(3), point, is_biased: true, value: 7)
  _ = holdings.enter(numbered(3))
  expect holdings.revoke(numbered(3)) is none
  expect holdings.leave(numbered(3)) == :kept
  expect holdings.leave(numbered(3)) == :give_back(7)
  expect holdings.revoke(numbered(3)) is none
}

test "a bulk revocation takes a class's idle objects, and leaves the other classes alone" {
  var holdings = Holdings<Text>.new(), given = List<Text>()
  other = numbered(2)
  holdings.add(numbered(0), point, is_biased: true, value: "entered")
  holdings.add(numbered(900), point, is_biased: true, value: "idle")
  holdings.add(other, ClassNumber { index: 1 }, is_biased: true, value: "other")
  for object in [numbered(900), other] { _ = holdings.leave(object) }

  holdings.revoke_class(point, (_, take value) => given.push(value))
  expect given == ["idle"]
  expect holdings.leave(numbered(0)) == :give_back("entered")
  expect holdings.enter(other) == :outermost(ClassNumber { index: 1 })
}

test "a depth or a class that's too large for its slot is kept exactly" {
  class_number = ClassNumber { index: each(0, 65_535, 65_536) }
  revoked_at = each(1, 126, 127, 128, 300, 301)
  var holdings = Holdings<Int>.new()
  holdings.add(numbered(3), class_number, is_biased: true, value: 7)
  for depth in 1..=300 {
    if depth > 1 { expect holdings.enter(numbered(3)) == :nested(class_number) }
    if depth == revoked_at { expect holdings.revoke(numbered(3)) is none }
    expect holdings.depth(numbered(3)) == depth and holdings.entered() == [numbered(3)]
    expect holdings.has_bias(numbered(3)) == (depth < revoked_at)
  }

  for depth in reverse 1..300 {
    expect holdings.leave(numbered(3)) == :kept
    expect holdings.depth(numbered(3)) == depth and holdings.entered_value(numbered(3)) == 7
  }

  if revoked_at <= 300 {
    expect holdings.leave(numbered(3)) == :give_back(7)
  } else {
    expect holdings.leave(numbered(3)) == :kept
    expect holdings.entered().is_empty() and holdings.entered_value(numbered(3)) is none
    expect holdings.revoke(numbered(3)) == 7
  }

  expect holdings.large_standings.is_empty()
}

test "the entry that's noted apart counts like any other" {
  var holdings = Holdings<Int>.new()
  (first, second) = (numbered(1), numbered(2))
  for object in [first, second] {
    holdings.add(object, point, is_biased: true, value: 7)
    _ = holdings.leave(object)
  }

  for object in [first, second] { expect holdings.enter(object) == :outermost(point) }
  expect holdings.is_noted(first) and holdings.entered().size == 2

  depth = each(1, 2, 127, 128)
  for _ in 1..depth { expect holdings.enter(first) == :nested(point) }
  expect holdings.depth(first) == depth and holdings.entered().size == 2
  expect holdings.revoke(first) is none
  for _ in 1..depth { expect holdings.leave(first) == :kept }
  expect holdings.leave(first) == :give_back(7)
  expect holdings.entered() == [second]
}

test "a change of class keeps the depth and the value, and the last exit gives the object back" {
  (before, after) = (ClassNumber { index: each(0, 65_536) }, ClassNumber { index: each(1, 65_537) })
  (object, depth) = (numbered(3), each(1, 2, 126, 127, 128, 300))
  var holdings = Holdings<Int>.new()
  holdings.add(object, before, is_biased: true, value: 7)

  // Entering it again has the first of its entries noted apart.
  _ = holdings.leave(object)
  for _ in 0..depth { _ = holdings.enter(object) }
  holdings.set_class(object, after)
  expect holdings.depth(object) == depth and not holdings.has_bias(object)
  expect holdings.enter(object) == :nested(after)
  for _ in 0..depth { expect holdings.leave(object) == :kept }
  expect holdings.leave(object) == :give_back(7) and holdings.large_standings.is_empty()
}
