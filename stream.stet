// Follows the frame numbers that arrive on one link.

import ./hardware { FrameNumber }

must only panic explicitly

// A link has stopped once it has been quiet for this many frames, which is 2 ms. A shorter time
// would blame the link when the driver is called late, and collects a full queue at once.
const longest_quiet = hardware.queue_size

pub type Stream {
  pub readonly newest: FrameNumber? = none,
  expected: FrameNumber? = none,
  quiet_for: Size = 0,
}

pub fn Stream.new() -> Stream { Stream {} }

// A frame is only believed if it follows the one before it. So one stray number doesn't move the
// stream, and a card that repeats a frame forever counts as stopped.
pub fn Stream.note_frame(edit self, number: FrameNumber) {
  if @newest == some(number -% 1) {
    @expected = number
    @quiet_for = 0
  }

  @newest = number
}

// Frames were missed, so the newest one no longer shows how far the link has got.
pub fn Stream.note_gap(edit self) { @newest = none }

// A link in loopback can't deliver, so its quiet isn't held against it.
pub fn Stream.end_frame(edit self, is_looped: Bool = false) {
  @expected = @expected.map(number => number +% 1)
  if not is_looped { @quiet_for += 1 }
}

pub fn Stream.has_stopped(self) -> Bool { @quiet_for > longest_quiet }

// The number of the frame that the link should be delivering now, if it's delivering any.
pub fn Stream.position(self) -> FrameNumber? {
  if @has_stopped() { none } else { @expected }
}
