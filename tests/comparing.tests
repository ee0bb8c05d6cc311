// When the driver has a mismatch, and when that ends.

import trunks { Settings }
import ../simulator { Simulator }
import ./rig { Rig }

// B's frames are played this long after they arrive.
const hold = 25

test "a mismatch begins as the frame that reaches the limit is played, and is no alarm" {
  limit = each(1, 8, 100)
  var rig = Rig.settled(Settings { mismatch_limit: limit })
  rig.alter(:b, limit)
  rig.run(hold - 1)
  expect not rig.driver.has_mismatch() and rig.events() == []
  rig.run(1)
  expect rig.driver.has_mismatch() and rig.events().first() == :audio_differs
  expect rig.driver.health(:a) is :healthy and rig.driver.health(:b) is :healthy
}

// Whether there's a mismatch after B's route alters one frame, in which only these channels change.
fn is_noticed(channels: [Int]) -> Bool {
  var rig = Rig.settled(Settings { mismatch_limit: 1 }), samples = [u8(4); 32]
  for channel in channels { samples[channel] = 0 }
  rig.simulator.send(samples)
  _ = rig.service()
  rig.run(47)
  rig.alter(:b, 1)
  rig.run(hold)
  rig.driver.has_mismatch()
}

expect not is_noticed([])

test "a frame differs if any one of its samples does" { expect is_noticed([each(0..32)]) }

test "differences that are over a second apart don't add up" {
  var rig = Rig.settled()
  rig.alter(:b, 7)
  rig.run(9000)
  rig.alter(:b, 7)
  rig.run(9000)
  expect rig.events() == [] and rig.listener.is_flawless()
}

// Whether 7 frames that differ and one more make a mismatch, with these between them.
fn adds_up(agreeing: Int, missing: Int) -> Bool {
  var rig = Rig.settled()
  rig.alter(:b, 7)
  rig.simulator.route(:b).frames_to_damage = missing
  rig.run(missing + agreeing)
  rig.alter(:b, 1)
  rig.run(hold)
  rig.driver.has_mismatch()
}

test adds_up {
  0, 0      => true
  0, 9000   => true
  7999, 0   => true
  8000, 0   => false
  7999, 100 => true
  8000, 100 => false
}

test "a mismatch is recorded once, and ends with the 8,000th frame in a row to agree" {
  var rig = Rig.settled()
  rig.alter(:b, 1000)
  rig.run(hold + 7999)
  expect rig.driver.has_mismatch() and rig.events().count(event => event is :audio_differs) == 1
  rig.run(1)
  expect not rig.driver.has_mismatch() and rig.events() == [:audio_agrees]

  // The count starts again from zero.
  rig.alter(:b, 7)
  rig.run(100)
  expect rig.events() == []
}

test "a failed test ends a mismatch with no entry of its own, or clears a count short of one" {
  var rig = Rig.settled()
  rig.alter(:b, each(7, 8))
  rig.run(1000)
  _ = rig.events()
  link = rig.driver.standby()
  rig.simulator.route(link).loses_probes = true
  rig.request_test(link)
  rig.run(100)
  expect rig.events()
    == [:test_started(link), :test_failed(link), :alarm_raised(link, :failed_test)]
  expect not rig.driver.has_mismatch()

  // Nothing is compared until the card has passed.
  rig.alter(link, 100)
  rig.simulator.route(link).loses_probes = false
  rig.run(200)
  rig.request_test(link)
  rig.run(100)
  rig.alter(link, 7)
  rig.run(100)
  expect rig.events()
    == [:test_started(link), :test_passed(link), :alarm_cleared(link, :failed_test)]
  rig.alter(link, 1)
  rig.run(100)
  expect rig.driver.has_mismatch()
}

test "nothing is compared with no mismatch_limit" {
  var simulator = Simulator(8, 48)
  simulator.route(:a).stuck_bits = 4
  var rig = Rig.start(simulator, Settings { mismatch_limit: none })
  rig.run(8000)
  expect rig.events() == [:test_started(:b), :test_passed(:b)]
  expect rig.driver.active is :a and not rig.driver.has_mismatch()
}

test "a new driver remembers no mismatch" {
  var rig = Rig.settled()
  rig.alter(:b, 1000)
  expect rig.driver.has_mismatch()
  rig.restart()
  expect not rig.driver.has_mismatch()
  standby = rig.driver.standby()
  rig.run(9000)
  expect rig.events() == [:test_started(standby), :test_passed(standby)]
}
