import random
import ./ids { Offset }

test "a shelf finds each value again, whatever order they come and go in" (offsets: List<Offset>) {
  var shelf = Shelf<Text>.new(), plain = Set<Offset>()
  for offset in offsets {
    object = Object.at(9, offset, generation: 5)
    if plain.add(offset) {
      shelf.add(object, "{offset}")
    } else {
      expect shelf.remove(object) == "{offset}"
      _ = plain.swap_remove(offset)
    }
  }

  expect shelf.objects(9, _ => true).size == plain.size
  for offset in 0..page_size {
    expect shelf.get(Object.at(9, offset, generation: 5))?.content
      == if plain.has(offset) { some("{offset}") } else { none }
    expect shelf.get(Object.at(9, offset, generation: 4)) is none
  }
}

test "objects that are evenly spaced need less than twice their own room" {
  (step, first) = (each(1..=16), each(0, 1))
  var shelf = Shelf<Int>.new()
  offsets = List.filled_by((page_size - first).ceil_div(step), n => first + n * step)
  is_shuffled = each(false, true)
  var order = copy offsets, rng = random.new(step)
  if is_shuffled { rng.shuffle(edit order) }
  for offset in order { shelf.add(Object.at(0, offset), offset) }
  expect shelf.slots.size < 2 * offsets.size
  expect offsets.all(offset => shelf.get(Object.at(0, offset))?.content == offset)
}
