// A thread's private bookkeeping: the objects whose values it has, and how deep it is inside each.
// Nothing here takes a lock.

import ./ids { ClassNumber, Object, PageNumber, no_stamp }
import ./shelves { Shelf, Slot, hand_over }

// How a thread has an object. `depth` counts the entries that haven't been left yet, and
// `is_biased` says whether the thread keeps the object once it has left.
data Standing { class_number: ClassNumber, depth: Size, is_biased: Bool }

// A standing is kept in its object's slot if it fits. The slot's marks are then the depth, plus
// `unbiased` if the object is so. That makes them 0 for an owner's idle object, the usual case.
const max_marked_depth: u8 = 126
const unbiased: u8 = 128

// The marks of a slot whose standing doesn't fit, as its depth or its class's number is too large.
const spilled: u8 = 255

const nothing_noted: u64 = no_stamp

internal type Holdings<T: Copy + Owned> {
  // These are indexed by the page's number.
  shelves: List<Shelf<T>> = [],

  // The standings of the objects whose slots are marked as `spilled`.
  large_standings: Map<Object, Standing> = Map(),

  // One entry of a biased object may be noted here, by the object's bits, and not in its slot's
  // marks. A thread that's in one object at a time then leaves each without looking for it.
  noted: u64 = nothing_noted,
}
  // A noted object is held and biased, and its standing is in its slot.
  claim every object: Object {
    if @noted == object.bits {
      slot_in(@shelves, object) is some(slot) and slot.marks <= max_marked_depth
    }
  }

  // Each object has a standing, and one that isn't biased is only held while the thread is inside.
  claim every object: Object {
    if slot_in(@shelves, object) is some(slot) {
      if slot.marks == spilled {
        @large_standings.get(object) is some(standing)
          and (standing.is_biased or standing.depth > 0)
      } else {
        slot.marks <= max_marked_depth or slot.marks > unbiased
      }
    }
  }

internal type Entry = outermost(ClassNumber) | nested(ClassNumber) | not_held

internal type Exit<T: Copy + Owned> = kept | give_back(T) | not_inside

internal fn Holdings.new() -> Holdings<T> {
  claim result.is_empty()

  Holdings {}
}

internal fn Holdings.get(self, object: Object) -> edit Slot<T>? {
  (try @shelves.get(object.page())).get(object)
}

internal inline fn Holdings.is_noted(self, object: Object) -> Bool { @noted == object.bits }

// Returns the entry that a visit to a slot's object would be. A spilled slot doesn't say, so it
// gets `not_held`, which sends the caller the slow way.
internal inline fn entry_for<T: Copy + Owned>(slot: Slot<T>, is_noted: Bool) -> Entry {
  class_number = ClassNumber { index: slot.short_class }
  if slot.marks == 0 and not is_noted { return :outermost(class_number) }
  if slot.marks != spilled { :nested(class_number) } else { :not_held }
}

// Finds the value of an object that the thread is inside.
internal fn Holdings.entered_value(self, object: Object) -> edit T? {
  if not @is_noted(object) {
    marks = try @get(object)?.marks
    if marks == 0 or (marks == spilled and @depth(object) == 0) { return none }
  }

  @shelves[object.page()].value(object)
}

internal fn Holdings.depth(self, object: Object) -> Int { @standing(object)?.depth else 0 }

internal fn Holdings.has_bias(self, object: Object) -> Bool {
  @standing(object)?.is_biased else false
}

internal fn Holdings.class_number_of(self, object: Object) -> ClassNumber? {
  @standing(object)?.class_number
}

// Adds an object that the thread has just been granted, and so has entered once.
internal fn Holdings.add(
  edit self,
  object: Object,
  class_number: ClassNumber,
  is_biased: Bool,
  take value: T,
) {
  claim not (old self).has(object)
  claim @depth(object) == 1 and @has_bias(object) == is_biased
  claim identical(@value_of(object), some(old value)) and @class_number_of(object) == class_number
  claim only_changed(old self, self, object)

  if @shelves.size <= object.page() { @shelves.grow_to(Int(object.page()) + 1, Shelf.new()) }
  @shelves[object.page()].add(object, value)

  @set_standing(object, Standing { class_number, depth: 1, is_biased })
}

// Adds an object that the thread has got back after a wait, at the depth that it had.
internal fn Holdings.restore(
  edit self,
  object: Object,
  class_number: ClassNumber,
  depth: Size,
  take value: T,
) {
  proved require depth > 0
  claim not (old self).has(object)
  claim @depth(object) == depth and not @has_bias(object)
  claim identical(@value_of(object), some(old value)) and @class_number_of(object) == class_number
  claim only_changed(old self, self, object)

  @add(object, class_number, false, value)
  @set_standing(object, Standing { class_number, depth, is_biased: false })
}

internal inline fn Holdings.enter(edit self, object: Object) -> Entry {
  spec is_held = old @get(object) is not none

  claim (result != :not_held) == is_held
  claim result == (old self).next_entry(object)
  claim keeps_value(old self, self, object)
  claim @depth(object) == old @depth(object) + Int(is_held)
  claim @has_bias(object) == old @has_bias(object)
  claim only_changed(old self, self, object)

  noted = @noted
  edit slot = @get(object) else return :not_held
  (marks, class_number) = (slot.marks, ClassNumber { index: slot.short_class })
  if marks == 0 and noted == nothing_noted {
    @noted = object.bits
    return :outermost(class_number)
  }

  if marks >= max_marked_depth { return @enter_slowly(object) }
  slot.marks = marks + 1
  if marks == 0 and noted != object.bits { :outermost(class_number) } else { :nested(class_number) }
}

fn Holdings.enter_slowly(edit self, object: Object) -> Entry {
  before = @standing(object) else return :not_held
  @set_standing(object, Standing { ..before, depth: before.depth + 1 })
  if before.depth == 0 { :outermost(before.class_number) } else { :nested(before.class_number) }
}

internal inline fn Holdings.leave(edit self, object: Object) -> Exit<T> {
  claim (result is :not_inside) == (old @depth(object) == 0)
  claim @depth(object) == old @depth(object) - Int(result is not :not_inside)
  claim only_changed(old self, self, object)

  // The value goes only at the last exit, and always goes then unless the object is biased.
  claim (result is :give_back(_)) == (old @depth(object) == 1 and not old @has_bias(object))
  claim (@get(object) is none) == (result is :give_back(_) or old @get(object) is none)
  claim @has_bias(object) == old @has_bias(object)
  claim if result is :give_back(value) {
    identical(some(value), (old self).value_of(object))
  } else {
    keeps_value(old self, self, object)
  }

  if @is_noted(object) {
    @noted = nothing_noted
    return :kept
  }

  if edit @get(object) is some(slot) and 1 <= slot.marks <= max_marked_depth {
    slot.marks -= 1
    return :kept
  }

  @leave_slowly(object)
}

fn Holdings.leave_slowly(edit self, object: Object) -> Exit<T> {
  before = @standing(object) else return :not_inside
  if before.depth == 0 { return :not_inside }
  if before.depth == 1 and not before.is_biased { return :give_back(@remove(object)) }
  @set_standing(object, Standing { ..before, depth: before.depth - 1 })
  :kept
}

// Ends an object's bias. Returns its value if the thread isn't inside, and otherwise the last
// `leave` gives it back. It does nothing for an object that has already gone.
internal fn Holdings.revoke(edit self, object: Object) -> T? {
  // An object is never taken from a thread that's inside it, and one that it has left always is.
  claim (result is not none) == (old @get(object) is not none and old @depth(object) == 0)
  claim if @get(object) is not none { result is none and not @has_bias(object) }
  claim @depth(object) == old @depth(object)
  claim only_changed(old self, self, object)
  claim if result is none {
    keeps_value(old self, self, object)
  } else {
    identical(result, (old self).value_of(object)) and not @has(object)
  }

  before = try @standing(object)
  if before.depth == 0 { return @remove(object) }
  @set_standing(object, Standing { ..before, is_biased: false })
  none
}

// Moves an object that the thread is inside to a class, and ends any bias, so that the last `leave`
// gives it back.
internal fn Holdings.set_class(edit self, object: Object, class_number: ClassNumber) {
  proved require @depth(object) > 0
  claim @class_number_of(object) == class_number and not @has_bias(object)
  claim @depth(object) == old @depth(object)
  claim identical(@value_of(object), (old self).value_of(object))
  claim only_changed(old self, self, object)

  @set_standing(object, Standing { class_number, depth: @depth(object), is_biased: false })
}

// Revokes every bias in a class. This reads the whole table, but a class changes at most twice.
internal fn Holdings.revoke_class(
  edit self,
  class_number: ClassNumber,
  give_back: fn(Object, take T),
) {
  claim only_revoked(old self, self)
  claim every object: Object {
    if (old self).class_number_of(object) == class_number {
      not @has_bias(object)
    } else {
      is_same(old self, self, object)
    }
  }

  // Each value that leaves the table is given back, once, and no other is.
  claim every object: Object {
    (old self).has(object) == @has(object) or hand_over(object) called
  }

  claim before hand_over<T>(object, value) {
    (old self).class_number_of(object) == class_number
      and (old self).depth(object) == 0
      and identical(some(value), (old self).value_of(object))
      and not hand_over(object) called
  }

  for page in 0..@shelves.size {
    invariant @shelves.size == old @shelves.size
    invariant is_partly_revoked(old self, self, class_number)
    invariant every object: Object {
      ((old self).has(object) != @has(object)) == hand_over(object) called
    }

    invariant every object: Object {
      if object.page() < page and @class_number_of(object) == class_number { not @has_bias(object) }
    }

    candidates = @shelves[page].objects(
      u32(page),
      slot => slot.short_class == class_number.index or slot.marks == spilled,
    )
    for at, object in candidates {
      invariant @shelves.size == old @shelves.size
      invariant is_partly_revoked(old self, self, class_number)
      invariant every other: Object {
        ((old self).has(other) != @has(other)) == hand_over(other) called
      }

      invariant every other: Object {
        if other.page() <= page and @class_number_of(other) == class_number and @has_bias(other) {
          candidates[at..].has(other)
        }
      }

      if @standing(object)?.class_number != class_number { continue }
      if take @revoke(object) is some(value) { hand_over(object, value, give_back) }
    }
  }
}

// Lists the pages that the thread may have objects from.
internal fn Holdings.pages(self) -> List<PageNumber> {
  claim every object: Object { not @has(object) or result.has(object.page()) }

  var pages = List<PageNumber>()
  for page, shelf in @shelves {
    if shelf.has_slots() { pages.push(u32(page)) }
  }

  pages
}

internal fn Holdings.copy_shelf(self, page: PageNumber) -> Shelf<T> {
  claim every object: Object {
    object.page() != page or identical(result.get(object), @get(object))
  }

  @shelves[page]
}

// Lists the objects that the thread is inside.
internal fn Holdings.entered(self) -> List<Object> {
  claim every object: Object { result.has(object) == (@depth(object) > 0) }

  var objects = List<Object>()
  for page, shelf in @shelves {
    invariant every object: Object {
      objects.has(object)
        == (object.page() < page and @get(object) is some(slot) and slot.marks != 0)
    }

    objects.append(shelf.objects(u32(page), slot => slot.marks != 0))
  }

  objects.retain(object => @depth(object) > 0)
  if @noted != nothing_noted { objects.push_unique(Object.from_bits(@noted)) }
  objects
}

// Gives back every object, a page at a time, even those that the thread is inside.
internal fn Holdings.drain(edit self, give_back: fn(PageNumber, take Shelf<T>)) {
  claim @is_empty()
  claim every object: Object {
    not (old self).has(object) or hand_over_shelf(page: object.page()) called
  }

  claim before hand_over_shelf<T>(page, shelf) {
    identical((old @shelves).get(page), some(shelf)) and not hand_over_shelf(page) called
  }

  @large_standings.clear()
  @noted = nothing_noted
  for page, shelf in take @shelves.take() {
    invariant every later: PageNumber { later < page or not hand_over_shelf(later) called }

    if shelf.has_slots() { hand_over_shelf(u32(page), shelf, give_back) }
  }
}

// As with `hand_over`, this lets a claim name the calls.
fn hand_over_shelf<T: Copy + Owned>(
  page: PageNumber,
  take shelf: Shelf<T>,
  give_back: fn(PageNumber, take Shelf<T>),
) {
  give_back(page, shelf)
}

// Takes out an object that the thread has, along with its entries.
internal inline fn Holdings.remove(edit self, object: Object) -> T {
  claim identical(some(result), (old self).value_of(object)) and not @has(object)
  claim only_changed(old self, self, object)

  if @is_noted(object) { @noted = nothing_noted }
  if @get(object)?.marks == spilled { _ = @large_standings.swap_remove(object) }
  @shelves[object.page()].remove(object)
}

inline fn Holdings.standing(self, object: Object) -> Standing? {
  slot = try @get(object)
  if slot.marks == spilled { return @large_standings[object] }
  Standing {
    class_number: ClassNumber { index: slot.short_class },
    depth: Int(slot.marks % unbiased) + Int(@is_noted(object)),
    is_biased: slot.marks < unbiased,
  }
}

inline fn Holdings.set_standing(edit self, object: Object, standing: Standing) {
  proved require standing.is_biased or standing.depth > 0

  if @is_noted(object) { @noted = nothing_noted }
  edit slot = @get(object) else panic("only a held object has a standing")
  was_spilled = slot.marks == spilled
  if standing.depth <= max_marked_depth
      and u16.of(standing.class_number.index) is some(short_class) {
    slot.short_class = short_class
    slot.marks = u8(standing.depth) + if standing.is_biased { 0 } else { unbiased }
    if was_spilled { _ = @large_standings.swap_remove(object) }
  } else {
    slot.marks = spilled
    @large_standings[object] = standing
  }
}

internal spec fn Holdings.has(self, object: Object) -> Bool { @get(object) is not none }

internal spec fn Holdings.is_empty(self) -> Bool {
  every object: Object { not @has(object) }
}

internal spec fn Holdings.value_of(self, object: Object) -> T? { (try @get(object)).value() }

// The kind of entry that the thread would make now.
internal spec fn Holdings.next_entry(self, object: Object) -> Entry {
  class_number = @class_number_of(object) else return :not_held
  if @depth(object) == 0 { :outermost(class_number) } else { :nested(class_number) }
}

// The object is held if it was, with the same value and class.
internal spec fn keeps_value<T: Copy + Owned>(
  before: Holdings<T>,
  after: Holdings<T>,
  object: Object,
) -> Bool {
  identical(after.value_of(object), before.value_of(object))
    and after.class_number_of(object) == before.class_number_of(object)
}

// `visit` reads the table by a path of its own. It finds the entry that `enter` would make, or else
// takes the slow way. An outermost entry is of a biased object, so there's nothing to give back.
pub proof fn visit_agrees_with_enter(table: Holdings<Int>, object: Object) {
  claim if table.get(object) is some(slot) {
    entry = entry_for(slot, table.is_noted(object))
    if slot.marks == spilled { entry == :not_held } else { entry == table.next_entry(object) }
  }

  claim if table.next_entry(object) is :outermost(_) { table.has_bias(object) }
}

// So does `value`. It finds the object's own value, and finds it exactly if the thread is inside.
pub proof fn value_needs_an_entry(table: Holdings<Int>, object: Object) {
  claim table.entered_value(object)
    == if table.depth(object) > 0 { table.value_of(object) } else { none }
  claim if table.depth(object) > 0 { table.has(object) }
}

spec fn slot_in<T: Copy + Owned>(shelves: [Shelf<T>], object: Object) -> Slot<T>? {
  (try shelves.get(object.page())).get(object)
}

// Every other object has the slot, the value and the standing that it had.
internal spec fn only_changed<T: Copy + Owned>(
  before: Holdings<T>,
  after: Holdings<T>,
  object: Object,
) -> Bool {
  every other: Object { other == object or is_same(before, after, other) }
}

internal spec fn is_same<T: Copy + Owned>(
  before: Holdings<T>,
  after: Holdings<T>,
  object: Object,
) -> Bool {
  identical(after.get(object), before.get(object))
    and after.large_standings.get(object) == before.large_standings.get(object)
    and after.is_noted(object) == before.is_noted(object)
}

// Biases may have ended, and idle objects gone. The rest have their depths, values and classes.
internal spec fn only_revoked<T: Copy + Owned>(before: Holdings<T>, after: Holdings<T>) -> Bool {
  every object: Object {
    after.depth(object) == before.depth(object)
      and (not after.has(object) or keeps_value(before, after, object))
      and (not after.has_bias(object) or before.has_bias(object))
  }
}

spec fn is_partly_revoked<T: Copy + Owned>(
  before: Holdings<T>,
  after: Holdings<T>,
  class_number: ClassNumber,
) -> Bool {
  only_revoked(before, after) and every object: Object {
    before.class_number_of(object) == class_number or is_same(before, after, object)
  }
}
