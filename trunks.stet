// A driver for two redundant phone links that carry the same numbered frames by different routes.
//
// Both links' frames wait in a delay memory, and are played at the same moment whichever link they
// came by. So the selector can change links between any two frames, and nobody hears it.

pub module

import ./delay_memory { DelayMemory }
import ./hardware { Cards, FrameNumber, Link, Selector }
import ./stream { Stream }

must only panic explicitly

// The other link may be this much faster or this much slower, and both have to fit in the memory.
pub type SkewLimit = Int where 0 <= it < delay_memory.depth / 2

// Times are in frames, of which there are 8,000 in a second.
pub data Settings {
  // The largest difference in delay that's sure to be absorbed. The audio is held back by this many
  // frames and one more, so that a slower link's copy arrives in time.
  max_skew: SkewLimit = 64,
}

// What the operators heard in one frame.
pub type Played =
  | frame(FrameNumber)
  | lost(FrameNumber)  // Silence, in place of this frame.
  | nothing            // Silence, while the driver finds the frames and fills its memory.

type Phase = searching | filling(Size) | playing

pub type Driver {
  settings: Settings,
  pub readonly active: Link,  // The link that carries the calls. The other is the standby.
  phase: Phase = :searching,
  memory: DelayMemory = DelayMemory(0),
  streams: [Stream; 2] = [Stream(), Stream()],
}

// Takes over the hardware, and leaves the calls on whichever link the selector has.
pub fn Driver.start(settings: Settings = Settings {}) -> Driver
    uses hardware.Cards, hardware.Selector {
  // Frames that queued up before now would make a link look slower than it is.
  for link in Link.all {
    for _ in 0..hardware.queue_size { _ = Cards.receive(link) }
  }

  Driver { settings, active: Selector.position() }
}

// Does one frame's work. Call it once for each tick of the line's clock, which is every 125 µs.
pub fn Driver.service(edit self) -> Played uses hardware.Cards, hardware.Selector {
  for link in Link.all { @collect_frames(link) }
  if @phase is :searching { @search() }
  played = @play()
  for edit stream in @streams { stream.end_frame() }
  played
}

// How many frames later link B delivers than link A, or none unless both are delivering.
pub fn Driver.skew(self) -> Int? { Int(i16.wrap((try @position(:a)) -% (try @position(:b)))) }

// Whether both links are delivering, and each has every frame from the next one to be played up to
// its newest. Either could then take the calls over.
pub fn Driver.is_aligned(self) -> Bool { @is_unbroken(:a) and @is_unbroken(:b) }

fn Driver.position(self, link: Link) -> FrameNumber? { @streams[Int(link)].position() }

fn Driver.is_unbroken(self, link: Link) -> Bool {
  @phase is :playing
    and @position(link) is not none
    and @streams[Int(link)].newest is some(newest)
    and @memory.has_all_until(link, newest)
}

fn Driver.collect_frames(edit self, link: Link) {
  for _ in 0..hardware.queue_size {
    :voice(frame) = Cards.receive(link) else break
    @streams[Int(link)].note_frame(frame.number)
    @memory.put(link, frame)
  }
}

fn Driver.search(edit self) {
  if (@position(@active) else @position(@active.other())) is some(position) { @lock_to(position) }
}

// Starts afresh with the frame after `position`, which will be played once it has waited its time.
fn Driver.lock_to(edit self, position: FrameNumber) {
  wait = @settings.max_skew + 1
  @memory = DelayMemory(position -% u16(wait))
  @phase = :filling(wait)
}

fn Driver.play(edit self) -> Played {
  due = @memory.due
  var played = Played.nothing
  if @phase is :playing {
    played = if @memory.has_due_frame(@active) { :frame(due) } else { :lost(due) }
    Selector.play(
      @memory.get(:a, due) else hardware.silence,
      @memory.get(:b, due) else hardware.silence,
    )
  } else {
    Selector.play(hardware.silence, hardware.silence)
  }

  @memory.advance()
  if @phase is :filling(left) {
    @phase = if left == 0 { :playing } else { :filling(left - 1) }
  }

  played
}
