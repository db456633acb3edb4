// The values that a thread has from one page.
//
// An object's slot is a few bits of its offset, so finding it takes one read of memory and no
// search. When two objects want one slot, the shelf grows, and skips the low bits that all of its
// objects share. So objects that are evenly spaced, as when a page is dealt out among threads, fill
// every slot before that happens. At the largest size, each offset has a slot of its own.

import ./ids { Class, Object, PageNumber, offset_bits, page_size }

internal type Held<T: Copy + Owned> {
  pub readonly stamp: u32,
  pub readonly class: Class,
  pub value: T,
}

// Picks the bits of an offset that number the slots.
data Layout { shift: u8 where it <= offset_bits = 0, mask: u32 = 0 }

inline fn Layout.position(self, stamp: u32) -> Int { (stamp >> @shift) & @mask }

fn Layout.size(self) -> Int { Int(@mask) + 1 }

internal type Shelf<T: Copy + Owned> { slots: List<Held<T>?> = [], layout: Layout = Layout {} }
  tested claim @slots.is_empty() or @slots.size == @layout.size()
  tested claim @layout.size() << @layout.shift <= page_size
  tested claim every at in 0..@slots.size {
    if @slots[at] is some(held) { @layout.position(held.stamp) == at }
  }

internal fn Shelf.new() -> Shelf<T> { Shelf {} }

internal fn Shelf.has_slots(self) -> Bool { not @slots.is_empty() }

// Each method takes objects of the shelf's own page.
internal fn Shelf.get(self, object: Object) -> edit Held<T>? {
  edit held = try try @slots.get(@layout.position(object.stamp()))
  if held.stamp == object.stamp() { held } else { none }
}

// Returns the value of an object that's here.
internal fn Shelf.value(self, object: Object) -> edit T {
  edit held = @slots[@layout.position(object.stamp())] else panic("a held object has a slot")
  held.value
}

// Adds an object that isn't here.
internal fn Shelf.add(edit self, object: Object, class: Class, take value: T) {
  if @slots.get(@layout.position(object.stamp())) is not some(none) { @grow(object.stamp()) }
  @slots[@layout.position(object.stamp())] = Held { stamp: object.stamp(), class, value }
}

// Takes out an object that's here.
internal fn Shelf.remove(edit self, object: Object) -> T {
  held = @slots[@layout.position(object.stamp())].take() else panic("only a held object is removed")
  if held.stamp != object.stamp() { panic("only a held object is removed") }
  take held.value
}

// Lists the objects of one class that are here.
internal fn Shelf.objects(self, page: PageNumber, class: Class) -> List<Object> {
  var objects = List<Object>()
  for slot in @slots {
    if slot is some(held) and held.class == class {
      objects.push(Object.with_stamp(page, held.stamp))
    }
  }

  objects
}

// Gives back every object.
internal fn Shelf.drain(take self, page: PageNumber, give_back: fn(Object, take T)) {
  for slot in take @slots {
    held = take slot else continue
    give_back(Object.with_stamp(page, held.stamp), take held.value)
  }
}

// Moves to the next size that has a slot for each object that's here, and for one with this stamp.
fn Shelf.grow(edit self, stamp: u32) {
  layout = @larger_layout(stamp)
  smaller = replace(edit @slots, List.filled_by(layout.size(), _ => none))
  @layout = layout
  for slot in take smaller {
    held = take slot else continue
    @slots[layout.position(held.stamp)] = held
  }
}

fn Shelf.larger_layout(self, stamp: u32) -> Layout {
  var differences: u32 = 0
  for slot in @slots {
    if slot is some(held) { differences |= held.stamp ^ stamp }
  }

  for bits in @slots.size.bit_width()..=offset_bits {
    shift = min(differences.trailing_zeros(), offset_bits - bits)
    layout = Layout { shift: u8(shift), mask: u32((1 << bits) - 1) }
    if @would_fit(stamp, layout) { return layout }
  }

  panic("two objects with one offset are never alive together")
}

fn Shelf.would_fit(self, stamp: u32, layout: Layout) -> Bool {
  var is_taken = [false; page_size]
  is_taken[layout.position(stamp)] = true
  for slot in @slots {
    held = slot else continue
    if replace(edit is_taken[layout.position(held.stamp)], true) { return false }
  }

  true
}
