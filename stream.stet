// Follows the frame numbers that arrive on one link.

import ./backlog { Ticks }
import ./hardware { FrameNumber }

must only panic explicitly

// A link has stopped once it has been quiet for this many ticks, which is 2 ms.
const longest_quiet = 16

pub type Stream {
  pub readonly newest: FrameNumber? = none,
  expected: FrameNumber? = none,

  // How far past its position the link has got, because the driver was called late.
  pub readonly ahead: Size = 0,
  arrivals: Size = 0,           // Since the ticks were last noted.
  has_delivered: Bool = false,  // Whether any of those was in sequence.
  quiet_for: Size = 0,
}

pub fn Stream.new() -> Stream { Stream {} }

// A frame is only believed if it follows the one before it. So one stray number doesn't move the
// stream, and a card that repeats a frame forever counts as stopped.
pub fn Stream.note_frame(edit self, number: FrameNumber) {
  if @newest == some(number -% 1) {
    // Each frame before it in the card's queue took a tick, which the driver has yet to make up.
    @expected = number -% u16.wrap(@arrivals)
    @ahead = @arrivals
    @has_delivered = true
  }

  @newest = number
  @arrivals += 1
}

// Frames were missed, so the newest one no longer shows how far the link has got.
pub fn Stream.note_gap(edit self) { @newest = none }

// Takes the time over which the frames that were just noted had to arrive. A link in loopback can't
// deliver, so its quiet isn't held against it.
pub fn Stream.note_ticks(edit self, ticks: Ticks, is_looped: Bool = false) {
  if @has_delivered {
    @quiet_for = 0
  } else if not is_looped and not @has_stopped() {
    @quiet_for += ticks
  }

  @arrivals = 0
  @has_delivered = false
}

pub fn Stream.end_frame(edit self) { @expected = @expected.map(number => number +% 1) }

// Whether the latest tick brought no frame in sequence, which may be a failure's first sign.
pub fn Stream.is_quiet(self) -> Bool { @quiet_for > 0 }

pub fn Stream.has_stopped(self) -> Bool { @quiet_for > longest_quiet }

// The number of the link's frame for the tick that the driver is working on, unless it has stopped.
pub fn Stream.position(self) -> FrameNumber? {
  if @has_stopped() { none } else { @expected }
}
