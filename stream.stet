// Follows the frame numbers that arrive on one link.

import ./backlog { Ticks }
import ./hardware { FrameNumber }

must only panic explicitly

// A link has stopped once it has been quiet for this many ticks, which is 2 ms.
const longest_quiet = 16

// A number of quiet ticks. They aren't counted past the call that finds the link stopped.
pub type Quiet = Int where 0 <= it <= longest_quiet + hardware.queue_size

// A number of frames that a card's queue held before another.
pub type Ahead = Int where 0 <= it < hardware.queue_size

// A jump back in the numbers that's small enough to need reporting. Any larger is out of range.
pub type JumpBack = Int where 1 <= it <= 255

// What came between one call of the driver and the next.
pub data Intake {
  frames: Size = 0,
  has_sequence: Bool = false,  // Whether any of them followed the one before it.
  skipped: u16 = 0,            // The numbers that they passed over.
  empty_ticks: Ticks = 0,      // Outside a loopback.

  // Whether neither link had a frame, so that this call may only be making up for a late one.
  is_in_doubt: Bool = false,
}

pub type Stream {
  pub readonly newest: FrameNumber? = none,
  expected: FrameNumber? = none,

  // How far past its position the link has got, because the driver was called late.
  pub readonly ahead: Ahead = 0,

  // How many frames have come since the ticks were last noted, how many numbers they passed over,
  // and the last that was in sequence.
  arrivals: Size = 0,
  skipped: u16 = 0,
  delivered: FrameNumber? = none,
  pub readonly intake: Intake = Intake {},  // Over the ticks that were last noted.

  // The frame for the last tick that was noted, whether or not it came.
  clock: FrameNumber? = none,
  pub readonly quiet_for: Quiet = 0,

  // A late call in a loopback hides the ticks that the other link missed. They turn up as ticks in
  // doubt when it's made up, however much later, so this many of those are put down to the
  // loopback.
  hidden_ticks: Ticks = 0,

  // How far back the numbers seem to have gone, and the same once they've carried on from there.
  suspected_jump: JumpBack? = none,
  confirmed_jump: JumpBack? = none,
}

pub fn Stream.new() -> Stream { Stream {} }

// A frame is only believed if it follows the one before it. So one stray number doesn't move the
// stream, and a card that repeats a frame forever counts as stopped.
pub fn Stream.note_frame(edit self, number: FrameNumber) {
  if @newest == some(number -% 1) {
    // Each frame before it in the card's queue took a tick, which the driver has yet to make up.
    @ahead = min(@arrivals, hardware.queue_size - 1)
    @expected = number -% u16(@ahead)
    @delivered = number
    @confirmed_jump = @suspected_jump.take()
  } else {
    @note_break(number)
  }

  @newest = number
  @arrivals += 1
}

// Takes a frame that doesn't follow the one before it.
fn Stream.note_break(edit self, number: FrameNumber) {
  behind = @next_number().map(next => next -% number) else 0

  // A late call can make the clock run ahead, so it only gives the size of a jump that's been seen.
  var has_gone_back = @suspected_jump is not none
  match @newest {
    none => if behind == 0 { @hidden_ticks = 0 }  // The clock kept up through the loopback.
    some(newest) if i16.wrap(number -% newest) > 0 => @skipped +%= number -% newest -% 1
    some(_) => has_gone_back = true
  }

  if has_gone_back { @suspected_jump = JumpBack.of(Int(behind)) }
}

// Returns the jump that the last frame confirmed, if it did. Ask after each frame.
pub fn Stream.take_jump(edit self) -> JumpBack? { @confirmed_jump.take() }

// The number that the next frame should have, given the ticks since the last one in sequence.
fn Stream.next_number(self) -> FrameNumber? {
  if @delivered is not none { return (try @expected) +% u16.wrap(@arrivals) }
  if @has_stopped() { none } else { (try @clock) +% u16.wrap(@arrivals + 1) }
}

// Frames were missed in a loopback, so the newest one no longer shows how far the link has got.
pub fn Stream.note_gap(edit self) {
  @newest = none
  @hidden_ticks = hardware.queue_size - 1
}

// Takes the time over which the frames that were just noted had to arrive. A link in loopback can't
// deliver, so its quiet isn't held against it if that time may overlap one.
pub fn Stream.note_ticks(
  edit self,
  ticks: Ticks,
  overlaps_loopback: Bool = false,
  is_in_doubt: Bool = false,
) {
  was_hidden = is_in_doubt and 0 < ticks <= @hidden_ticks
  @intake = Intake {
    frames: @arrivals,
    has_sequence: @delivered is not none,
    skipped: @skipped,
    empty_ticks: if overlaps_loopback or was_hidden { 0 } else { max(ticks - @arrivals, 0) },
    is_in_doubt,
  }

  @clock = @clock.map(number => number +% u16(ticks))
  if @delivered.take() is some(last) {
    quiet = @ticks_since(last, ticks)
    @clock = last +% u16.wrap(quiet)
    @quiet_for = if overlaps_loopback { 0 } else { quiet }
  } else if was_hidden {
    // It isn't held against the link, but nor is the link known to be delivering.
    @hidden_ticks -= ticks
    @quiet_for = max(@quiet_for, 1)
  } else if not overlaps_loopback and not @has_stopped() {
    @quiet_for += ticks
  }

  @arrivals = 0
  @skipped = 0
}

// How many of a late call's ticks came after the link's last frame in sequence. Its number tells,
// unless the numbers have jumped, so the answer is kept to the ticks that its frames didn't take.
fn Stream.ticks_since(self, last: FrameNumber, ticks: Ticks) -> Ticks {
  clock = @clock else return 0
  spare = ticks - (@ahead + 1)
  max(min(Int(i16.wrap(clock -% last)), spare), 0)
}

pub fn Stream.end_frame(edit self) { @expected = @expected.map(number => number +% 1) }

// Whether the latest tick brought no frame in sequence, which may be a failure's first sign.
pub fn Stream.is_quiet(self) -> Bool { @quiet_for > 0 }

pub fn Stream.has_stopped(self) -> Bool { @quiet_for > longest_quiet }

// The number of the link's frame for the tick that the driver is working on, unless it has stopped.
pub fn Stream.position(self) -> FrameNumber? {
  if @has_stopped() { none } else { @expected }
}
