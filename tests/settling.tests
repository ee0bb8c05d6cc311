// Once the hardware holds still, the driver has to make the most of it, whatever came before.

import random
import trunks { Settings }
import ../hardware { Link }
import ../simulator { Cable, Route }
import ./rig { Listener, Rig, quick }

// Stored frames can't keep the audio clear for this many.
const longer_than_memory = 300

// Draws how much later frames start to arrive. It's often near the most that fits, either way.
fn any_shift(edit rng: random.Rng, max_skew: Int) -> Int {
  [0, max_skew, max_skew - 256, rng.below(600) - 300][rng.below(4)] + rng.below(41) - 20
}

test "at any pace of calls, sound cables give clear audio, and so does a standby that hasn't failed" (
  seed: u32,
) {
  set_time_limit(120s)
  var rng = random.new(seed)
  max_skew = [0, 64, 127, rng.below(128)][rng.below(4)]
  burst = [16, 1 + rng.below(16)][rng.below(2)]
  var rig = Rig(320, 320, Settings { ..quick, max_skew })
  rig.run_in_bursts(16, burst)
  if rng.below(2) == 0 { rig.restart() }
  rig.run_in_bursts(16, burst)
  match rng.below(3) {
    0 => rig.simulator.next_number -%= u16.wrap(any_shift(edit rng, max_skew))
    1 => rig.simulator.route(:b).delay += any_shift(edit rng, max_skew)
    else => for link in Link.all {
      rig.simulator.route(link).delay += any_shift(edit rng, max_skew)
    }
  }

  rig.run_in_bursts(1000, burst)
  expect rig.has_clear_audio(longer_than_memory, burst)
  if rig.driver.health(rig.driver.standby()) is not :failed {
    // A cut may lose the frames that a test made the standby miss, until those have been played.
    if rig.logbook.entries.last() is some(entry) and entry.event is :test_passed(_) {
      rig.run_in_bursts(max(entry.at + 256 - rig.driver.now, 0), burst)
    }

    rig.simulator.route(rig.driver.active).cable = :cut
    expect rig.has_clear_audio(longer_than_memory, burst)
  }
}

const failed_cables: [Cable; 5] = [:cut, :mute, :noisy(1), :noisy(4), :noisy(7)]

fn any_route(edit rng: random.Rng, cable: Cable) -> Route {
  Route { delay: [10, 50, 320][rng.below(3)], cable }
}

// A mended link's severe errors outlast its fault by up to two windows, and 80 frames to clear. The
// second that it takes to be clean only starts then.
fn outlast_errors(edit rig: Rig, link: Link, burst: Int) {
  deadline = rig.driver.now + 2 * quick.error_limits.window + 80
  while rig.driver.has_alarm(link, :severe_errors) {
    expect rig.driver.now < deadline
    rig.run_in_bursts(1, burst)
  }
}

test "once the selector works, the calls find the one sound link within about a second" (
  seed: u32,
) {
  set_time_limit(120s)
  var rng = random.new(seed)
  var rig = Rig(10, 50, quick)
  for _ in 0..4 {
    rig.simulator.is_selector_stuck = rng.below(3) > 0
    rig.request_switch(rig.driver.standby()) catch _ {}
    cable = if rng.below(2) == 0 { Cable.sound } else { failed_cables[rng.below(5)] }
    rig.simulator.route(Link.all[rng.below(2)]) = any_route(edit rng, cable)
    rig.run(rng.below(400))
  }

  sound = Link.all[rng.below(2)]
  rig.simulator.is_selector_stuck = false
  rig.simulator.route(sound) = any_route(edit rng, :sound)
  rig.simulator.route(sound.other()) = any_route(edit rng, failed_cables[rng.below(5)])
  burst = 1 + rng.below(16)
  outlast_errors(edit rig, sound, burst)
  deadline = rig.driver.now + hardware.frames_per_second + 1000
  rig.run_in_bursts(300, burst)
  while not rig.has_clear_audio(longer_than_memory, burst) { expect rig.driver.now < deadline }
  expect rig.driver.active == sound
}

test "whatever state a locked-out link is in, the audio is clear if the other is sound" (
  seed: u32,
) {
  set_time_limit(120s)
  var rng = random.new(seed)
  var rig = Rig(10, 50, quick)
  rig.lock_out(:b)
  for _ in 0..4 {
    rig.simulator.is_selector_stuck = rng.below(3) == 0
    cable = if rng.below(2) == 0 { Cable.sound } else { failed_cables[rng.below(5)] }
    rig.simulator.route(Link.all[rng.below(2)]) = any_route(edit rng, cable)
    rig.simulator.route(:b).loses_probes = rng.below(2) == 0
    rig.request_test(:b) catch _ {}
    rig.run(rng.below(400))
  }

  rig.simulator.is_selector_stuck = false
  rig.simulator.route(:a) = any_route(edit rng, :sound)
  burst = 1 + rng.below(16)
  outlast_errors(edit rig, :a, burst)
  deadline = rig.driver.now + hardware.frames_per_second + 1000
  rig.run_in_bursts(300, burst)
  while not rig.has_clear_audio(longer_than_memory, burst) { expect rig.driver.now < deadline }
}

// Runs for this long, and expects that no second has more than two realignments.
fn expect_few_pauses(edit rig: Rig, frames: Int, burst: Int) {
  _ = rig.events()
  rig.run_in_bursts(frames, burst)
  pauses = rig.logbook.entries.filter(entry => entry.event is :realigned(_, _))
  for i in 2..pauses.size {
    expect pauses[i].at - pauses[i - 2].at >= hardware.frames_per_second
  }
}

test "the calls leave a faulty card for any link that can take them, once the selector works" (
  seed: u32,
) {
  set_time_limit(120s)
  var rng = random.new(seed)
  max_skew = [0, 64, 127, rng.below(128)][rng.below(4)]
  burst = [1, 16, 1 + rng.below(16)][rng.below(3)]
  var rig = Rig(320, 320, Settings { ..quick, max_skew, test_interval: none })
  sound = Link.all[rng.below(2)]
  rig.request_switch(sound)
  rig.simulator.route(sound.other()).stuck_bits = u8(1 << rng.below(8))
  rig.request_test(sound.other())
  rig.run(100)

  // The sound card's cable fails, or is only rerouted, and may come back with a few errors.
  rig.simulator.route(sound).cable = failed_cables[rng.below(5)]
  rig.run_in_bursts([0, 600, 600][rng.below(3)], burst)
  cable = if rng.below(2) == 0 { Cable.sound } else { :noisy(u16(25 + rng.below(100))) }
  rig.simulator.route(sound) = Route { delay: 320 + any_shift(edit rng, max_skew), cable }
  is_stuck = rng.below(4) == 0
  rig.simulator.is_selector_stuck = is_stuck
  if is_stuck { expect_few_pauses(edit rig, 10_000, burst) }

  rig.simulator.is_selector_stuck = false
  expect_few_pauses(edit rig, if is_stuck { 8500 } else { 1500 }, burst)
  rig.listener = Listener {}
  rig.run_in_bursts(500, burst)
  expect rig.driver.active == sound and rig.listener.garbled == 0 and rig.listener.heard >= 480
}
