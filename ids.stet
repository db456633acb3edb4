// The small values that name classes, objects and threads.

import tasks

// Objects are numbered in pages. A page's headers share one lock, and a thread's private table has
// an entry for each page.
internal const page_size = 1 << offset_bits
internal const offset_bits = 10

// A place whose generation reaches this is never used again, since starting over at 0 would revive
// its old objects.
internal const last_generation = (1 << 22) - 1

// These can number 2^42 objects at once, whose headers alone would take 48 TB.
internal type PageNumber = u32
internal type Offset = Int where 0 <= it < page_size

// Counts the objects that have been removed from a place.
internal type Generation = u32 where it <= last_generation

// A kind of object. Its members share one policy, and the count of revocations that decides it.
pub type Class {
  // Counts the classes that were defined before this one.
  internal id: u32,
}

// Stands for a class in headers, tables and counts, which all favor small numbers. A class is given
// the next one along with its first object, so those that are never used take none.
internal data ClassNumber { index: u32 }

// Names one object. It's a plain value, which any thread may copy or store inside another object.
// From the top, its bits are its page's number, its generation, and its offset in the page.
pub type Object { internal readonly bits: u64 } where bits % (1 << 32) != no_stamp

Class is Equal
Object is Equal

// No object has this stamp, since it's of the last generation.
internal const no_stamp = 0xffff_ffff

internal fn Object.at(page: PageNumber, offset: Offset, generation: Generation = 0) -> Object {
  claim result.page() == page and result.offset() == offset and result.generation() == generation

  Object.with_stamp(page, generation * page_size + u32(offset))
}

internal fn Object.with_stamp(page: PageNumber, stamp: u32) -> Object {
  claim result.page() == page and result.stamp() == stamp

  Object { bits: (u64(page) << 32) | u64(stamp) }
}

internal fn Object.from_bits(bits: u64) -> Object { Object { bits } }

internal fn Object.page(self) -> PageNumber { u32(@bits >> 32) }

// Tells an object from all others that its page has ever had.
internal fn Object.stamp(self) -> u32 { u32.wrap(@bits) }

internal fn Object.generation(self) -> Generation { @stamp() / page_size }

internal fn Object.offset(self) -> Offset { @stamp() % page_size }

// A number is never given to a second thread, so late mail can't reach the wrong one.
internal type ThreadId = Int

// A thread that's in line for an object or asleep on it, and the key that wakes it.
internal data Waiter { thread: ThreadId, wake: tasks.Notify, pick: Pick = :unpicked }

// Says whether a waiter was put in line by `notify`, by `notify_all` or by neither.
internal type Pick = alone | with_all | unpicked

internal fn Waiter.wake_up(self) { @wake.wake_all() }
