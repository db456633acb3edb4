// The small values that name classes, objects and threads.

import tasks

// Objects are numbered in pages. A page's headers share one lock, and a thread's private table
// grows a page at a time.
internal const page_size = 64

// A kind of object. Its members share one count of revocations, and one policy.
pub type Class { internal index: u32 }

// Names one object. It's a plain value, which any thread may copy or store inside another object.
// The generation counts the objects that have been removed from this index.
pub type Object { internal index: Size, internal generation: u32, internal class: Class }

// Fills a place that's not in use.
internal const no_object = Object { index: 0, generation: 0, class: Class { index: 0 } }

Class is Equal
Object is Equal

internal fn Object.page(self) -> Size { @index / page_size }

internal fn Object.offset(self) -> Size { @index % page_size }

// A number is never given to a second thread, so late mail can't reach the wrong one.
internal type ThreadId = Int

// A thread in line for an object, and the key that wakes it.
internal data Waiter { thread: ThreadId, wake: tasks.Notify }
