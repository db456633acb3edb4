// The values that a thread has from one page.
//
// An object's slot is its offset modulo the number of slots, so finding it takes one read of memory
// and no search. When two objects want one slot, the shelf grows. The smaller sizes are primes, so
// objects that are evenly spaced, as when a page is dealt out among threads, fill every slot before
// that happens. At the largest size, each offset has a slot of its own.

import ./ids { Class, Object, Offset, PageNumber, page_size }

type SlotCount = Int where 0 <= it <= page_size

const sizes = [5, 17, 67, 131, 257, 347, 521, page_size]

internal type Held<T: Copy + Owned> {
  pub readonly stamp: u32,
  pub readonly class: Class,
  pub value: T,
}

internal type Shelf<T: Copy + Owned> { slots: List<Held<T>?> = [], reciprocal: u32 = 0 }
  where slots.size <= page_size
  tested claim @slots.is_empty() or @reciprocal == reciprocal_of(@slots.size)
  tested claim every at in 0..@slots.size {
    if @slots[at] is some(held) { held.offset() % @slots.size == at }
  }

internal fn Shelf.new() -> Shelf<T> { Shelf {} }

// Each method takes objects of the shelf's own page.
internal fn Shelf.get(self, object: Object) -> edit Held<T>? {
  edit held = try try @slots.get(@position(object.offset()))
  if held.stamp == object.stamp() { held } else { none }
}

// Adds an object that isn't here.
internal fn Shelf.add(edit self, object: Object, class: Class, take value: T) {
  if @slots.get(@position(object.offset())) is not some(none) { @grow(object.offset()) }
  @slots[@position(object.offset())] = Held { stamp: object.stamp(), class, value }
}

// Takes out an object that's here.
internal fn Shelf.remove(edit self, object: Object) -> T {
  held = @slots[@position(object.offset())].take() else panic("only a held object is removed")
  if held.stamp != object.stamp() { panic("only a held object is removed") }
  take held.value
}

// Lists the objects of one class that are here.
internal fn Shelf.objects(self, page: PageNumber, class: Class) -> List<Object> {
  var objects = List<Object>()
  for slot in @slots {
    if slot is some(held) and held.class == class {
      objects.push(Object.with_stamp(page, held.stamp))
    }
  }

  objects
}

// Gives back every object.
internal fn Shelf.drain(take self, page: PageNumber, give_back: fn(Object, take T)) {
  for slot in take @slots {
    held = take slot else continue
    give_back(Object.with_stamp(page, held.stamp), take held.value)
  }
}

// Moves to the next size that has a slot for each object that's here, and for one at `offset`.
fn Shelf.grow(edit self, offset: Offset) {
  size = sizes.first_where(size => size > @slots.size and @would_fit(offset, size))
    else panic("two objects with one offset are never alive together")
  smaller = replace(edit @slots, List.filled_by(size, _ => none))
  @reciprocal = reciprocal_of(size)
  for slot in take smaller {
    held = take slot else continue
    @slots[@position(held.offset())] = held
  }
}

fn Shelf.would_fit(self, offset: Offset, size: Int) -> Bool {
  if size == page_size { return true }
  reciprocal = reciprocal_of(size)
  var is_taken = [false; page_size]
  is_taken[remainder(offset, size, reciprocal)] = true
  for slot in @slots {
    held = slot else continue
    if replace(edit is_taken[remainder(held.offset(), size, reciprocal)], true) { return false }
  }

  true
}

fn Held.offset(self) -> Offset { Object.with_stamp(0, @stamp).offset() }

inline fn Shelf.position(self, offset: Offset) -> Int {
  remainder(offset, @slots.size, @reciprocal)
}

// Returns 1 / size, as a fraction of 2^32 that's rounded up.
fn reciprocal_of(size: Int) -> u32 { u32((1 << 32).ceil_div(size)) }

// Returns `offset % size` without dividing. The wrap drops the whole part of the quotient.
inline fn remainder(offset: Offset, size: SlotCount, reciprocal: u32) -> Int {
  (Int(u32(offset) *% reciprocal) * size) >> 32
}
