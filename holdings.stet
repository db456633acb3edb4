// A thread's private bookkeeping: the objects whose values it has, and how deep it is inside each.
// Nothing here takes a lock.

import ./ids { Class, Object, PageNumber }
import ./shelves { Shelf, Slot }
import ./stays { Stays }

// A slot has room for the index of a class below this. Any other class's slots have this instead.
const long_class: u16 = 0xffff

internal type Holdings<T: Copy + Owned> {
  // These are indexed by the page's number.
  shelves: List<Shelf<T>> = [],

  // The class of each object whose slot has no room for it.
  long_classes: Map<Object, Class> = Map(),

  // A value on a shelf is biased, unless its object is listed here as not being so.
  stays: Stays = Stays.new(),
}

internal type Entry = outermost(Class) | nested(Class) | not_held

internal type Exit<T: Copy + Owned> = kept | give_back(T) | not_inside

internal fn Holdings.new() -> Holdings<T> { Holdings {} }

fn Holdings.get(self, object: Object) -> edit Slot<T>? {
  (try @shelves.get(object.page())).get(object)
}

// Finds an object's slot, if the thread has the object and the slot says its class.
internal fn Holdings.get_with_class(self, object: Object) -> edit Slot<T>? {
  edit slot = try @get(object)
  if slot.short_class == long_class { none } else { slot }
}

inline fn Holdings.class_of(self, object: Object) -> Class? {
  index = try @get(object)?.short_class
  if index == long_class { @long_class_of(object) } else { Class { index } }
}

fn Holdings.long_class_of(self, object: Object) -> Class { @long_classes[object] }

fn short_class(class: Class) -> u16 { u16.of(class.index) else long_class }

// Returns the value of an object that the thread is inside.
internal fn Holdings.value(self, object: Object) -> edit T { @shelves[object.page()].value(object) }

internal fn Holdings.depth(self, object: Object) -> Int { @stays.get(object)?.depth else 0 }

internal inline fn Holdings.is_inside(self, object: Object) -> Bool { @stays.has(object) }

internal fn Holdings.has_bias(self, object: Object) -> Bool {
  @stays.get(object)?.is_biased else (@get(object) is not none)
}

// Adds an object that the thread has just been granted, and so has entered once.
internal fn Holdings.add(edit self, object: Object, class: Class, is_biased: Bool, take value: T) {
  tested claim if old @depth(object) == 0 { @depth(object) == 1 and @has_bias(object) == is_biased }
  tested claim only_changed(old self, self, object)

  if @shelves.size <= object.page() { @shelves.grow_to(Int(object.page()) + 1, Shelf.new()) }
  @shelves[object.page()].add(object, short_class(class), value)
  if short_class(class) == long_class { @long_classes[object] = class }
  _ = @stays.enter(object, is_biased)
}

internal inline fn Holdings.enter(edit self, object: Object) -> Entry {
  spec is_held = old @get(object) is not none

  tested claim (result != :not_held) == is_held
  tested claim @depth(object) == old @depth(object) + Int(is_held)
  tested claim @has_bias(object) == old @has_bias(object)
  tested claim only_changed(old self, self, object)

  class = @class_of(object) else return :not_held
  if @stays.enter(object, is_biased: true) { :outermost(class) } else { :nested(class) }
}

internal inline fn Holdings.leave(edit self, object: Object) -> Exit<T> {
  tested claim (result is :not_inside) == (old @depth(object) == 0)
  tested claim @depth(object) == old @depth(object) - Int(result is not :not_inside)
  tested claim only_changed(old self, self, object)

  // The value goes only at the last exit, and always goes then unless the object is biased.
  tested claim (result is :give_back(_)) == (old @depth(object) == 1 and not old @has_bias(object))
  tested claim (@get(object) is none) == (result is :give_back(_) or old @get(object) is none)
  tested claim if old @get(object) is not none { @has_bias(object) == old @has_bias(object) }

  match @stays.leave(object) {
    :not_inside => :not_inside
    :kept => :kept
    :unbiased => :give_back(@take_out(object))
  }
}

// Ends an object's bias. Returns its value if the thread isn't inside, and otherwise the last
// `leave` gives it back. It does nothing for an object that has already gone.
internal fn Holdings.revoke(edit self, object: Object) -> T? {
  // An object is never taken from a thread that's inside it, and one that it has left always is.
  tested claim (result is not none) == (old @get(object) is not none and old @depth(object) == 0)
  tested claim if @get(object) is not none { result is none and not @has_bias(object) }
  tested claim @depth(object) == old @depth(object)
  tested claim only_changed(old self, self, object)

  if @get(object) is none { return none }
  if edit @stays.get(object) is some(stay) {
    stay.is_biased = false
    return none
  }

  @take_out(object)
}

// Revokes every bias in a class. This reads the whole table, but a class changes at most twice.
internal fn Holdings.revoke_class(edit self, class: Class, give_back: fn(Object, take T)) {
  for page in 0..@shelves.size {
    for object in @shelves[page].objects(u32(page), short_class(class)) {
      if @class_of(object) != class { continue }
      if take @revoke(object) is some(value) { give_back(object, value) }
    }
  }
}

// Lists the objects that the thread is inside.
internal fn Holdings.entered(self) -> List<Object> { @stays.objects() }

// Gives back every object, a page at a time, even those that the thread is inside.
internal fn Holdings.drain(edit self, give_back: fn(PageNumber, take Shelf<T>)) {
  @stays = Stays.new()
  @long_classes.clear()
  for page, shelf in take @shelves.take() {
    if shelf.has_slots() { give_back(u32(page), shelf) }
  }
}

// Takes out an object that the thread is inside, along with its entries.
internal fn Holdings.remove(edit self, object: Object) -> T {
  @stays.end(object)
  @take_out(object)
}

fn Holdings.take_out(edit self, object: Object) -> T {
  if not @long_classes.is_empty() { _ = @long_classes.swap_remove(object) }
  @shelves[object.page()].remove(object)
}

// Objects with one page and offset are never alive together, so this covers every other living
// object.
spec fn only_changed<T: Copy + Owned>(
  before: Holdings<T>,
  after: Holdings<T>,
  object: Object,
) -> Bool {
  every other: Object {
    (other.page() == object.page() and other.offset() == object.offset())
      or (identical(after.get(other), before.get(other))
        and after.stays.get(other) == before.stays.get(other))
  }
}
