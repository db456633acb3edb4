// A page of headers. Each has a state, and a label that says which object it's for.
//
// Most pages hold objects that have never been removed, from the first 65,536 classes to be used.
// Their labels fit in two bytes each, and a page only makes room for whole ones once it needs to.
// It likewise has no room for counts of revocations until one of its objects has one, or gets a
// lock for life.

import ./classes { ObjectCount, own_lock }
import ./ids { ClassNumber, Generation, Offset, page_size }

internal data Label { generation: Generation, class_number: ClassNumber }

type Header<State> { state: State, short_label: u16 }

internal type Page<State: Copy + Owned> {
  headers: List<Header<State>> = [],

  // If there are any of these, there's one for each header, and the short labels aren't used.
  labels: List<Label> = [],

  // The headers past the end of this have a count of 0.
  counts: List<ObjectCount> = [],
}
  claim @labels.is_empty() or @labels.size == @headers.size
  claim @counts.size <= @headers.size

// A thread that keeps making and removing an object writes the first items of a few short lists.
// With room for this many, two threads' lists can't begin in one cache line, which was twice as
// slow.
internal const least_room = 32

internal fn Page.new() -> Page<State> {
  var page = Page<State> {}
  page.headers.reserve(least_room)
  page
}

internal fn Page.size(self) -> Size { @headers.size }

// Adds a header of generation 0.
internal fn Page.push(edit self, class_number: ClassNumber, take state: State) {
  spec last = old @size()

  claim @size() == last + 1 and identical(@headers[last].state, old state)
  claim @label_at(last) == Label { generation: 0, class_number } and @count_at(last) == 0
  claim every at in 0..last { is_same(old self, self, at) }

  label = Label { generation: 0, class_number }
  @headers.push(Header { short_label: 0, state })
  if not @labels.is_empty() { @labels.push(label) }
  @set_label(@headers.size - 1, label)
}

internal fn Page.state(self, offset: Offset) -> edit State { @headers[offset].state }

internal inline fn Page.label(self, offset: Offset) -> Label {
  claim result == @label_at(offset)

  if @labels.is_empty() { whole_label(@headers[offset].short_label) } else { @labels[offset] }
}

internal inline fn Page.set_label(edit self, offset: Offset, label: Label) {
  claim @size() == old @size() and @label_at(offset) == label
  claim identical(@headers[offset].state, (old @headers)[offset].state)
  claim @count_at(offset) == (old self).count_at(offset)
  claim every at in 0..@size() { at == offset or is_same(old self, self, at) }

  if @labels.is_empty() {
    if label.generation == 0 and u16.of(label.class_number.index) is some(short_label) {
      @headers[offset].short_label = short_label
      return
    }

    @labels.reserve(max(least_room, @headers.size))
    for header in @headers { @labels.push(whole_label(header.short_label)) }
  }

  @labels[offset] = label
}

internal inline fn Page.count(self, offset: Offset) -> ObjectCount { @counts.get(offset) else 0 }

internal inline fn Page.set_count(edit self, offset: Offset, count: ObjectCount) {
  require offset < @size()
  claim identical(self, Page { ..old self, counts: @counts }) and @count_at(offset) == count
  claim every at in 0..@size() { at == offset or is_same(old self, self, at) }

  if offset >= @counts.size {
    if count == 0 { return }

    // Growing by steps could leave it with more than a byte for each header.
    if @counts.is_empty() { @counts.reserve(page_size) }
    @counts.grow_to(offset + 1, 0)
  }

  @counts[offset] = count
}

internal inline fn Page.lock_for_life(edit self, offset: Offset) { @set_count(offset, own_lock) }

fn whole_label(short_label: u16) -> Label {
  Label { generation: 0, class_number: ClassNumber { index: short_label } }
}

// A header's label, in whichever form the page keeps it.
internal spec fn Page.label_at(self, at: Int) -> Label? {
  header = try @headers.get(at)
  @labels.get(at)
    else Label { generation: 0, class_number: ClassNumber { index: header.short_label } }
}

internal spec fn Page.state_at(self, at: Int) -> State? { @headers.get(at)?.state }

internal spec fn Page.count_at(self, at: Int) -> ObjectCount { @counts.get(at) else 0 }

spec fn is_same<State: Copy + Owned>(before: Page<State>, after: Page<State>, at: Int) -> Bool {
  after.label_at(at) == before.label_at(at)
    and after.count_at(at) == before.count_at(at)
    and identical(after.state_at(at), before.state_at(at))
}
