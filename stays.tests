import random

test "entries and exits in any order agree with a plain map" {
  var rng = random.new(each(0..10)), stays = Stays.new(), plain = Map<Object, Stay>()
  objects = List.filled_by(each(2, near_size + 1, 3 * near_size), n => Object.at(0, n))
  for _ in 0..300 {
    object = objects[rng.below(objects.size)]
    before = plain.get(object)
    match rng.below(8) {
      0 => {
        stays.end(object)
        _ = plain.swap_remove(object)
      }
      1..=3 => match before {
        none => expect stays.leave(object) == :not_inside
        some(stay) if stay.depth > 1 => {
          expect stays.leave(object) == :kept
          plain[object].depth -= 1
        }
        some(stay) => {
          expect stays.leave(object) == if stay.is_biased { Left.kept } else { Left.unbiased }
          _ = plain.swap_remove(object)
        }
      }
      else => {
        is_biased = rng.chance(0.5)
        expect stays.enter(object, is_biased) == (before is none)
        plain[object] = Stay {
          depth: (before?.depth else 0) + 1,
          is_biased: before?.is_biased else is_biased,
        }
      }
    }

    expect objects.all(
      other => stays.get(other) == plain.get(other) and stays.has(other) == plain.has(other)
    )
    expect stays.objects().size == plain.size and stays.objects().all(other => plain.has(other))
  }
}
