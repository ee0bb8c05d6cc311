// One loopback test: the probes to send, and the verdict on what comes back.

import ./hardware { Samples }

must only panic explicitly

// One is sent in each frame, so a test that passes takes 1 ms.
const probe_count = 8

// In frames. It leaves time for a driver that's called late to collect the last echo.
const time_limit = probe_count + hardware.queue_size

pub type Verdict = passed | failed

pub type Loopback { age: Size = 0, echoes: Int = 0, is_garbled: Bool = false }
  where 0 <= echoes <= probe_count

pub fn Loopback.new() -> Loopback { Loopback {} }

// No two channels or probes are alike, and each odd probe inverts the one before it. So a stuck
// bit, crossed channels and a repeated frame all show.
fn probe(index: Int) -> Samples {
  require 0 <= index < probe_count

  mask: u8 = if index % 2 == 0 { 0 } else { 0xff }
  var samples: Samples = [0; hardware.channel_count]
  for channel in 0..samples.size {
    samples[channel] = u8.wrap(channel * 37 + index / 2 * 11) ^ mask
  }

  samples
}

// Moves on by one frame, and returns the probe to send in it, if there are any left.
pub fn Loopback.next_probe(edit self) -> Samples? {
  index = @age
  @age += 1
  if index < probe_count { probe(index) } else { none }
}

pub fn Loopback.note_echo(edit self, samples: Samples) {
  if @echoes < probe_count and samples == probe(@echoes) {
    @echoes += 1
  } else {
    @is_garbled = true
  }
}

// Returns none while the test is still running.
pub fn Loopback.verdict(self) -> Verdict? {
  if @is_garbled { return :failed }
  if @echoes == probe_count { return :passed }
  if @age >= time_limit { :failed } else { none }
}
