// The objects that a thread is inside. There are seldom more than a few, so they're listed here and
// not marked in the table of values, whose entries are mostly out of the cache.

import ./ids { Object, no_object }

const near_size = 8

// `depth` counts the entries that haven't been left yet. `is_biased` says whether the thread keeps
// the object once it has left.
internal data Stay { depth: Size where it > 0, is_biased: Bool }

internal type Stays {
  // The first `near_count` of these are in use, and are searched in turn.
  near_objects: [Object; near_size] = [no_object; near_size],
  near: [Stay; near_size] = [Stay { depth: 1, is_biased: true }; near_size],
  near_count: Int where 0 <= it <= near_size = 0,
  far: Map<Object, Stay> = Map(),
}
  tested claim @far.is_empty() or @near_count == near_size
  tested claim every i in 0..@near_count, j in 0..i { @near_objects[i] != @near_objects[j] }
  tested claim every i in 0..@near_count { not @far.has(@near_objects[i]) }

// - `kept`: it's still inside, or it has the object's bias.
// - `unbiased`: it has left an object that it has to give back.
internal type Left = not_inside | kept | unbiased

internal fn Stays.new() -> Stays { Stays {} }

internal fn Stays.get(self, object: Object) -> edit Stay? {
  for at in 0..@near_count {
    if @near_objects[at] == object { return @near[at] }
  }

  if @near_count < near_size { none } else { @far.get(object) }
}

// Each of the next three begins with the usual case, in which the thread is inside no other object.
internal inline fn Stays.has(self, object: Object) -> Bool {
  @near_count > 0 and (@near_objects[0] == object or @get(object) is not none)
}

// Counts an entry, and returns true if it's the outermost. `is_biased` only matters then.
internal inline fn Stays.enter(edit self, object: Object, is_biased: Bool) -> Bool {
  if @near_count > 0 {
    if @near_objects[0] != object { return @enter_another(object, is_biased) }
    @near[0].depth += 1
    return false
  }

  @near_objects[0] = object
  @near[0] = Stay { depth: 1, is_biased }
  @near_count = 1
  true
}

internal inline fn Stays.leave(edit self, object: Object) -> Left {
  if @near_count != 1 or @near_objects[0] != object { return @leave_one_of_several(object) }
  if @near[0].depth > 1 {
    @near[0].depth -= 1
    return :kept
  }

  @near_count = 0
  if @near[0].is_biased { :kept } else { :unbiased }
}

fn Stays.enter_another(edit self, object: Object, is_biased: Bool) -> Bool {
  if edit @get(object) is some(stay) {
    stay.depth += 1
    return false
  }

  if @near_count == near_size {
    @far[object] = Stay { depth: 1, is_biased }
  } else {
    @near_objects[@near_count] = object
    @near[@near_count] = Stay { depth: 1, is_biased }
    @near_count += 1
  }

  true
}

fn Stays.leave_one_of_several(edit self, object: Object) -> Left {
  edit stay = @get(object) else return :not_inside
  if stay.depth > 1 {
    stay.depth -= 1
    return :kept
  }

  is_biased = stay.is_biased
  @end(object)
  if is_biased { :kept } else { :unbiased }
}

// Ends a stay, whatever its depth.
internal fn Stays.end(edit self, object: Object) {
  at = @near_objects[..@near_count].find(object) else {
    _ = @far.swap_remove(object)
    return
  }

  if @far.is_empty() {
    @near_count -= 1
    @near_objects[at] = @near_objects[@near_count]
    @near[at] = @near[@near_count]
  } else {
    @near_objects[at] = @far.key_at(@far.size - 1)
    @near[at] = @far.swap_remove(@near_objects[at]) else panic("a map has its own keys")
  }
}

internal fn Stays.objects(self) -> List<Object> { @near_objects[..@near_count] + @far.keys() }
