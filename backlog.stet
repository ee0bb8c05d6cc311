// Works out how far a late driver is behind the line's clock, from the frames that it finds queued.

import ./hardware

must not panic

// A number of the line's ticks between one call of the driver and the next.
pub type Ticks = Int where 0 <= it <= hardware.queue_size

pub type Backlog { calls_owed: Int = 0 } where 0 <= calls_owed < hardware.queue_size

pub fn Backlog.new() -> Backlog { Backlog {} }

// Takes the most frames that either card had for this call, and returns how many ticks are known to
// have passed since the last one. That's several for a late call, and none for one that catches up.
pub fn Backlog.note_call(edit self, frames: Size) -> Ticks {
  owed = (@calls_owed + frames - 1).clamp(0, hardware.queue_size - 1)
  ticks = owed + 1 - @calls_owed
  @calls_owed = owed
  ticks
}
