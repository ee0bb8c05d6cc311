// The devices that the driver runs: a line card for each of two links, and a selector that passes
// one link's audio to the operators. No operation waits, and the line may tick between any two.

pub module

pub const frames_per_second = 8000
pub const channel_count = 32

// The most frames that a card keeps for the driver to collect.
pub const queue_size = 16

pub table Link | label: Str {
  a            | "A"
  b            | "B"
}

pub fn Link.other(self) -> Link {
  claim result != self

  if self is :a { :b } else { :a }
}

// One A-law sample for each channel.
pub type Samples = [u8; channel_count]

pub const silence: Samples = [0xd5; channel_count]

// The far end gives a frame the same number on both links. Numbers wrap around every 8.192 s.
pub type FrameNumber = u16

pub data Frame { number: FrameNumber, samples: Samples }

// A card's registers. The counters wrap around, and reading them doesn't clear them.
pub data CardStatus {
  has_signal: Bool = true,
  crc_errors: u16 = 0,  // Frames that were dropped because they arrived damaged.
  overruns: u16 = 0,    // Frames that were dropped because the card's queue was full.
}

pub type Arrival =
  | voice(Frame)
  | echo(Samples)  // A probe that has come back.

pub port Cards {
  // Takes the oldest frame from a card's queue. A damaged frame is never queued.
  receive(link: Link) -> Arrival?
  status(link: Link) -> CardStatus

  // Joins a card's transmitter to its receiver where they meet the cable. Until the loopback ends,
  // the cable's frames are lost.
  start_loopback(link: Link)

  // Sends a test frame around a card's loopback.
  send_probe(link: Link, samples: Samples)

  // Also discards any probes that haven't been received. It does nothing if there's no loopback.
  end_loopback(link: Link)
}

pub port Selector {
  position() -> Link

  // Programs the selector to change links at the frame boundary, so that the next `play` passes all
  // of this link's frame. If it answers `stuck`, it stays where it was.
  select(link: Link) -> latched | stuck

  // Feeds in one frame from each link. The operators hear the selected one.
  play(a: Samples, b: Samples)
}
