// A thread's private bookkeeping: the objects whose values it has, and how deep it is inside each.
// Nothing here takes a lock.

import ./ids { Class, Object, page_size }

internal type Held<T: Copy + Owned> {
  // The rest of the object's name, whose index is the place in the table.
  generation: u32,
  class: Class,

  // The entries that haven't been left yet.
  pub readonly depth: Size,

  // Whether the thread keeps the object once it has left.
  pub readonly is_biased: Bool,
  pub value: T,
}

type Page<T: Copy + Owned> = [Held<T>?; page_size]

// Indexed by the object's number, so that a lookup is two loads and no hashing. A page is only made
// when the thread first has one of its objects.
internal type Holdings<T: Copy + Owned> { pages: List<Box<Page<T>>?> = [] }

internal type Entry = outermost | nested | not_held

internal type Exit<T: Copy + Owned> = kept | give_back(T) | not_inside

internal fn Holdings.new() -> Holdings<T> { Holdings {} }

internal fn Holdings.get(self, object: Object) -> edit Held<T>? {
  edit page = try try @pages.get(object.page())
  edit held = try page[object.offset()]
  if held.generation == object.generation { held } else { none }
}

internal fn Holdings.depth(self, object: Object) -> Int { @get(object)?.depth else 0 }

// Adds an object that the thread has just been granted, and so has entered once.
internal fn Holdings.add(edit self, object: Object, is_biased: Bool, take value: T) {
  claim @depth(object) == 1
  claim only_changed(old self, self, object)

  while @pages.size <= object.page() { @pages.push(none) }
  if @pages[object.page()] is none { @pages[object.page()] = Box.of([none; page_size]) }
  @page(object)[object.offset()] = Held {
    generation: object.generation,
    class: object.class,
    depth: 1,
    is_biased,
    value,
  }
}

internal inline fn Holdings.enter(edit self, object: Object) -> Entry {
  spec is_held = old @get(object) is not none

  claim (result != :not_held) == is_held
  claim @depth(object) == old @depth(object) + Int(is_held)
  claim @get(object)?.is_biased == old @get(object)?.is_biased
  claim only_changed(old self, self, object)

  edit held = @get(object) else return :not_held
  held.depth += 1
  if held.depth == 1 { :outermost } else { :nested }
}

internal inline fn Holdings.leave(edit self, object: Object) -> Exit<T> {
  claim (result is :not_inside) == (old @depth(object) == 0)
  claim @depth(object) == old @depth(object) - Int(result is not :not_inside)
  claim only_changed(old self, self, object)

  // The value goes only at the last exit, and always goes then unless the object is biased.
  claim (result is :give_back(_))
    == ((old self).get(object) is some(before) and before.depth == 1 and not before.is_biased)
  claim if result is :give_back(_) {
    @get(object) is none
  } else {
    @get(object)?.is_biased == old @get(object)?.is_biased
  }

  edit held = @get(object) else return :not_inside
  if held.depth == 0 { return :not_inside }
  held.depth -= 1
  if held.is_biased or held.depth > 0 { :kept } else { :give_back(@remove(object)) }
}

// Ends an object's bias. Returns its value if the thread isn't inside, and otherwise the last
// `leave` gives it back. It does nothing for an object that has already gone.
internal fn Holdings.revoke(edit self, object: Object) -> T? {
  // An object is never taken from a thread that's inside it, and one that it has left always is.
  claim (result is not none) == ((old self).get(object) is some(before) and before.depth == 0)
  claim if @get(object) is some(after) { result is none and not after.is_biased }
  claim @depth(object) == old @depth(object)
  claim only_changed(old self, self, object)

  if @get(object) is none { return none }
  end_bias(edit @page(object)[object.offset()])
}

// Revokes every bias in a class. This reads the whole table, but a class changes at most twice.
internal fn Holdings.revoke_class(edit self, class: Class, give_back: fn(Object, take T)) {
  for number, edit entry in @pages {
    edit page = entry else continue
    for offset, edit slot in page {
      if slot is some(held) and held.class == class {
        object = held.object(number, offset)
        if take end_bias(edit slot) is some(value) { give_back(object, value) }
      }
    }
  }
}

// Lists the objects that the thread is inside.
internal fn Holdings.entered(self) -> List<Object> {
  var objects = List<Object>()
  for number, entry in @pages {
    page = entry else continue
    for offset, slot in page {
      if slot is some(held) and held.depth > 0 { objects.push(held.object(number, offset)) }
    }
  }

  objects
}

// Gives back every object, even those that the thread is inside.
internal fn Holdings.drain(edit self, give_back: fn(Object, take T)) {
  for number, edit entry in @pages {
    edit page = entry else continue
    for offset, edit slot in page {
      held = slot.take() else continue
      give_back(held.object(number, offset), take held.value)
    }
  }
}

fn Held.object(self, page: Int, offset: Int) -> Object {
  Object { index: page * page_size + offset, generation: @generation, class: @class }
}

fn end_bias<T: Copy + Owned>(edit slot: Held<T>?) -> T? {
  edit held = try slot
  held.is_biased = false
  if held.depth > 0 { return none }
  idle = try slot.take()
  take idle.value
}

internal fn Holdings.remove(edit self, object: Object) -> T {
  held = @page(object)[object.offset()].take() else panic("only a held object is removed")
  take held.value
}

fn Holdings.page(self, object: Object) -> edit Page<T> {
  @pages[object.page()] else panic("a held object has a page")
}

// Objects with one index are never alive together, so this covers every other living object.
spec fn only_changed<T: Copy + Owned>(
  before: Holdings<T>,
  after: Holdings<T>,
  object: Object,
) -> Bool {
  every other: Object {
    other.index == object.index or identical(after.get(other), before.get(other))
  }
}
