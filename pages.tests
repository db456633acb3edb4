test "a page keeps every label when one needs more than two bytes" {
  var page = Page<Int>.new(), plain = List<Label>()
  odd = each(
    Label { generation: 0, class: Class { index: 65_535 } },
    Label { generation: 0, class: Class { index: 65_536 } },
    Label { generation: 1, class: Class { index: 3 } },
  )
  for n in 0..10 {
    class = Class { index: if n == 8 { 70_000 } else { u32(n) } }
    page.push(class, n)
    plain.push(Label { generation: 0, class })
    if n == 5 {
      expect page.labels.is_empty()
      page.set_label(2, odd)
      plain[2] = odd
    }

    expect List.filled_by(page.size(), offset => page.label(offset)) == plain
    expect page.state(n) == n
  }
}
