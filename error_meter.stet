// Turns a card's wrapping error counters, and its link's gaps, into a verdict on its error rate.

import ./hardware { CardStatus }

must only panic explicitly

pub type Positive = Size where it >= 1

// How many errors a link may have in each window. A verdict is reached as soon as the count reaches
// its limit, and lasts until a whole window has had fewer than half as many.
pub data ErrorLimits {
  window: Positive = hardware.frames_per_second,  // In frames.
  degraded: Positive = 8,
  severe: Positive = 800,
}

pub type ErrorMeter {
  last_status: CardStatus,
  frames: Size = 0,  // So far in this window.
  errors: Size = 0,
  pub readonly is_degraded: Bool = false,
  pub readonly is_severe: Bool = false,
}

// Errors that the card has already counted are left out, since nobody knows when they happened.
pub fn ErrorMeter.new(status: CardStatus) -> ErrorMeter { ErrorMeter { last_status: status } }

// How many frames the card has counted since the last reading.
pub fn ErrorMeter.newly_counted(self, status: CardStatus) -> Size {
  damaged = Int(status.crc_errors -% @last_status.crc_errors)
  overrun = Int(status.overruns -% @last_status.overruns)
  damaged + overrun
}

// Takes one frame's reading, and any missed frames that the card didn't count.
pub fn ErrorMeter.update(edit self, status: CardStatus, limits: ErrorLimits, missed: Size = 0) {
  // Counting past both limits would change no verdict.
  @errors = min(@errors + @newly_counted(status) + missed, max(limits.degraded, limits.severe))
  @last_status = status
  @frames += 1
  if @errors >= limits.degraded { @is_degraded = true }
  if @errors >= limits.severe { @is_severe = true }
  if @frames < limits.window { return }

  if 2 * @errors < limits.degraded { @is_degraded = false }
  if 2 * @errors < limits.severe { @is_severe = false }
  @frames = 0
  @errors = 0
}
