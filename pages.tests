import sim

test "a page keeps every label when one needs more than two bytes" {
  var page = Page<Int>.new(), plain = List<Label>()
  odd = each(
    Label { generation: 0, class_number: ClassNumber { index: 65_535 } },
    Label { generation: 0, class_number: ClassNumber { index: 65_536 } },
    Label { generation: 1, class_number: ClassNumber { index: 3 } },
  )
  for n in 0..10 {
    class_number = ClassNumber { index: if n == 8 { 70_000 } else { u32(n) } }
    page.push(class_number, n)
    plain.push(Label { generation: 0, class_number })
    if n == 5 {
      expect page.labels.is_empty()
      page.set_label(2, odd)
      plain[2] = odd
    }

    expect List.filled_by(page.size(), offset => page.label(offset)) == plain
    expect page.state(n) == n
  }
}

test "counts take no memory until one is set, and then a byte for each header" {
  var page = Page<Int>.new()
  for n in 0..page_size { page.push(ClassNumber { index: 0 }, n) }
  expect sim.bytes_allocated(() => page.set_count(5, 0)) == 0
  expect sim.bytes_allocated(() => {
    for offset in 0..page_size by 3 { page.set_count(offset, 7) }
  }) <= page_size

  for offset in 0..page_size {
    expect page.count(offset) == if offset % 3 == 0 { 7 } else { 0 }
  }
}
