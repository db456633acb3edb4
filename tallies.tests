import random

test "a tally's counts and countdown agree with plain ones" {
  interval = each(1, 2, log_size - 1, log_size, log_size + 1, 2500)
  var rng = random.new(interval), tally = Tally.new(interval)
  var plain = List.filled(3, Entries {}), left = interval
  tally.add_class(ClassNumber { index: 2 })
  for _ in 0..6000 {
    if not tally.has_room() { tally.make_room() }
    expect tally.has_room() == (left > 0)
    if left == 0 {
      tally.restart(interval)
      left = interval
    }

    left -= 1
    class_number = ClassNumber { index: u32(rng.below(3)) }
    edit entries = plain[class_number.index]
    match rng.below(20) {
      0 => tally.count_attempt()
      1 => {
        tally.count_attempt()
        tally.count_locked(class_number)
        entries.locked += 1
      }
      2 => {
        tally.count_nested(class_number)
        entries.nested += 1
      }
      else => {
        tally.count_biased(class_number)
        entries.biased += 1
      }
    }

    if rng.chance(0.0005) {
      expect tally.take_counts() == plain
      plain.fill(Entries {})
    }
  }

  expect tally.take_counts() == plain
}
