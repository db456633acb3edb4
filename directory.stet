// The list of classes and threads. It has one lock, so nothing here is on a busy path.

import ./classes { ClassRecord, Thresholds }
import ./ids { Class, ThreadId }

internal locked port Directory = Records { define_class, attach }

internal type Records { classes: List<ClassRecord> = [], next_thread: ThreadId = 0 }

internal fn Records.new() -> Records { Records {} }

internal fn Records.define_class(edit self, name: Str, thresholds: Thresholds) -> Class {
  class = Class { index: u32(@classes.size) }
  @classes.push(ClassRecord.new(name, thresholds))
  class
}

internal fn Records.attach(edit self) -> ThreadId {
  @next_thread += 1
  @next_thread - 1
}
