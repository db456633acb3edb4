// The values that a thread has from one page.
//
// An object's slot is a few bits of its offset, so finding it takes one read of memory and no
// search. When two objects want one slot, the shelf grows, and skips the low bits that all of its
// objects share. So objects that are evenly spaced, as when a page is dealt out among threads, fill
// every slot before that happens. At the largest size, each offset has a slot of its own.

import ./ids { Object, PageNumber, no_stamp, offset_bits, page_size }

// Beside a value that's a whole number of words, the rest of this fits in one more. That keeps most
// slots within one cache line.
internal type Slot<T: Copy + Owned> {
  content: T? = none,
  stamp: u32 = no_stamp,

  // These are for holdings.stet.
  pub short_class: u16 = 0,
  pub marks: u8 = 0,
}
  claim (@content is none) == (@stamp == no_stamp)

internal fn Slot.value(self) -> edit T { @content else panic("a held object has a value") }

// Picks the bits of an offset that number the slots.
data Layout { shift: u8 where it <= offset_bits = 0, mask: u32 = 0 }

inline fn Layout.position(self, stamp: u32) -> Int { (stamp >> @shift) & @mask }

fn Layout.size(self) -> Int { Int(@mask) + 1 }

internal type Shelf<T: Copy + Owned> { slots: List<Slot<T>> = [], layout: Layout = Layout {} }
  claim @slots.is_empty() or @slots.size == @layout.size()
  claim @layout.size() << @layout.shift <= page_size
  claim every at in 0..@slots.size {
    @slots[at].content is none or @layout.position(@slots[at].stamp) == at
  }

internal fn Shelf.new() -> Shelf<T> {
  claim every object: Object { result.get(object) is none }

  Shelf {}
}

internal fn Shelf.has_slots(self) -> Bool { not @slots.is_empty() }

// Each method takes objects of the shelf's own page.
internal fn Shelf.get(self, object: Object) -> edit Slot<T>? {
  edit slot = try @slots.get(@layout.position(object.stamp()))
  if slot.stamp == object.stamp() { slot } else { none }
}

// Returns the value of an object that's here.
internal fn Shelf.value(self, object: Object) -> edit T {
  @slots[@layout.position(object.stamp())].value()
}

// Adds an object that isn't here.
internal fn Shelf.add(edit self, object: Object, take value: T) {
  require object.stamp() != no_stamp
  claim (old self).get(object) is none
  claim @get(object) is some(slot) and identical(slot.value(), old value) and slot.marks == 0
  claim only_changed(old self, self, object)

  stamp = object.stamp()
  if @slots.get(@layout.position(stamp))?.stamp != no_stamp { @grow(stamp) }
  @slots[@layout.position(stamp)] = Slot { content: value, stamp }
}

// Takes out an object that's here.
internal fn Shelf.remove(edit self, object: Object) -> T {
  claim (old self).get(object) is some(slot) and identical(result, slot.value())
  claim @get(object) is none
  claim only_changed(old self, self, object)

  edit slot = @get(object) else panic("only a held object is removed")
  slot.stamp = no_stamp
  slot.content.take() else panic("a held object has a value")
}

// Lists the objects whose slots pass a test.
internal fn Shelf.objects(self, page: PageNumber, test: fn(Slot<T>) -> Bool) -> List<Object> {
  claim every object: Object {
    result.has(object) == (object.page() == page and @get(object) is some(slot) and test(slot))
  }

  var objects = List<Object>()
  for at, slot in @slots {
    invariant every object: Object {
      objects.has(object)
        == (object.page() == page
          and @layout.position(object.stamp()) < at
          and @get(object) is some(found)
          and test(found))
    }

    if slot.content is not none and test(slot) { objects.push(Object.with_stamp(page, slot.stamp)) }
  }

  objects
}

// Gives back every object.
internal fn Shelf.drain(take self, page: PageNumber, give_back: fn(Object, take T)) {
  claim every object: Object {
    object.page() != page or (old self).get(object) is none or hand_over(object) called
  }

  claim before hand_over<T>(object, value) {
    object.page() == page
      and (old self).get(object) is some(slot)
      and identical(value, slot.value())
      and not hand_over(object) called
  }

  for at, slot in take @slots {
    invariant every object: Object {
      hand_over(object) called
        == (object.page() == page
          and (old self).get(object) is not none
          and (old @layout).position(object.stamp()) < at)
    }

    value = take slot.content else continue
    hand_over(Object.with_stamp(page, slot.stamp), value, give_back)
  }
}

// A claim can't name a callback's calls, so they all go through here.
internal inline fn hand_over<T: Copy + Owned>(
  object: Object,
  take value: T,
  give_back: fn(Object, take T),
) {
  give_back(object, value)
}

// Moves to a larger size that has a slot for each object that's here, and for one with this stamp.
fn Shelf.grow(edit self, stamp: u32) {
  claim every object: Object { identical(@get(object), (old self).get(object)) }
  claim @slots.get(@layout.position(stamp))?.stamp == no_stamp

  var stamps: List<u32> = [stamp]
  for at, slot in @slots {
    invariant every i in 0..at {
      @slots[i].content is none or any k in 1..stamps.size { stamps[k] == @slots[i].stamp }
    }

    if slot.content is not none { stamps.push(slot.stamp) }
  }

  layout = larger_layout(@slots.size, stamps)
  spec before = self

  // No slot that's moved can land on another.
  prove every i, a in before.slots {
    every j, b in before.slots {
      if i != j and a.content is not none and b.content is not none {
        layout.position(a.stamp) != layout.position(b.stamp)
      }
    }
  }

  smaller = replace(edit @slots, List.filled_by(layout.size(), _ => Slot<T> {}))
  @layout = layout
  for at, slot in take smaller {
    invariant every i in 0..at {
      before.slots[i].content is none
        or identical(@slots[layout.position(before.slots[i].stamp)], before.slots[i])
    }

    invariant every j, moved in @slots {
      moved.content is none
        or (layout.position(moved.stamp) == j
          and identical(before.slots.get(before.layout.position(moved.stamp)), some(moved)))
    }

    if slot.content is not none { @slots[layout.position(slot.stamp)] = slot }
  }
}

fn larger_layout(old_size: Size, stamps: [u32]) -> Layout {
  claim result.keeps_apart(stamps)
  claim result.size() << result.shift <= page_size

  // All of the offsets are a multiple of this apart.
  var spacing = 0
  for stamp in stamps {
    spacing = spacing.gcd(Int(stamp % page_size) - Int(stamps[0] % page_size))
  }

  for bits in old_size.bit_width()..=offset_bits {
    layout = Layout {
      shift: u8(min(spacing.trailing_zeros(), offset_bits - bits)),
      mask: u32((1 << bits) - 1),
    }

    // Objects that come in no order would soon outgrow each size that they leave mostly empty, and
    // the lists that were given up would add to the program's memory.
    is_passing = layout.size() > max(32, 4 * stamps.size) and layout.size() * spacing < page_size
    if not is_passing and layout.separates(stamps) { return layout }
  }

  panic("two objects with one offset are never alive together")
}

fn Layout.separates(self, stamps: [u32]) -> Bool {
  claim if result { @keeps_apart(stamps) }

  var is_taken = [false; page_size]
  for stamp in stamps {
    if replace(edit is_taken[@position(stamp)], true) { return false }
  }

  true
}

spec fn Layout.keeps_apart(self, stamps: [u32]) -> Bool {
  every j in 0..stamps.size {
    every i in 0..j { @position(stamps[i]) != @position(stamps[j]) }
  }
}

// Every other object of the page has the slot that it had, with the same value and marks.
spec fn only_changed<T: Copy + Owned>(before: Shelf<T>, after: Shelf<T>, object: Object) -> Bool {
  every other: Object {
    other.stamp() == object.stamp() or identical(after.get(other), before.get(other))
  }
}
