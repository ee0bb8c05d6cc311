// A card has failed its test, and the other link has a fault of its own.

import ../simulator { Route }
import ./rig { Listener, Rig }

// B has the calls although it failed its test, because A was cut.
fn calls_on_faulty_b() -> Rig {
  var rig = Rig.settled()
  rig.simulator.route(:b).stuck_bits = 4
  rig.request_test(:b)
  rig.run(200)
  rig.simulator.route(:a).cable = :cut
  rig.run(1000)
  expect rig.events().has(:test_failed(:b)) and rig.driver.active is :b
  rig
}

// Runs for this many frames, and returns how many of them were part of a pause.
fn paused_in(edit rig: Rig, frames: Int) -> Int {
  var paused = 0
  for _ in 0..frames {
    if rig.step() is :nothing { paused += 1 }
  }

  paused
}

test "the calls leave a faulty card for a link that comes back out of range" {
  var rig = calls_on_faulty_b()
  rig.simulator.route(:a) = Route { delay: 108 }
  expect paused_in(edit rig, 200) == 66
  expect rig.realignments() == [(:a, -34)]
  expect rig.switches() == [(:a, :alarm(:failed_test))]
  expect rig.has_clear_audio(80_000)
}

test "the calls leave a faulty card for a link that's too noisy to be aligned" {
  var rig = calls_on_faulty_b()
  rig.simulator.route(:a).cable = :noisy(49)
  rig.run(200)
  expect rig.driver.active is :a
  rig.listener = Listener { last: rig.listener.last }
  rig.run(80_000)
  expect rig.listener.silent == 1600 and rig.listener.garbled == 0 and rig.realignments() == []
}

test "the calls stay on a faulty card while the other link is cut, mute or very noisy" {
  var rig = calls_on_faulty_b()
  rig.simulator.route(:a) = Route { delay: 108, cable: each(:cut, :mute, :noisy(1)) }
  expect paused_in(edit rig, 10_000) == 0
  expect rig.realignments() == [] and rig.switches() == []
}

test "the calls leave a faulty card for a link that's locked out, in range or not" {
  var rig = calls_on_faulty_b()
  rig.lock_out(:a)
  (delay, pause) = each((8, 0), (108, 66))
  rig.simulator.route(:a) = Route { delay }
  expect paused_in(edit rig, 200) == pause
  expect rig.switches() == [(:a, :alarm(:failed_test))] and rig.driver.is_locked_out(:a)
  expect rig.has_clear_audio(1000)
}

// A bit stuck in B's card 1,000 frames ago, and B has failed a test for it.
fn with_faulty_standby() -> Rig {
  var rig = Rig.settled()
  rig.simulator.route(:b).stuck_bits = 4
  rig.run(1000)
  expect rig.events().has(:test_failed(:b))
  rig
}

test "a mended standby isn't tested again while the active link keeps lacking frames" {
  var rig = with_faulty_standby()
  rig.simulator.route(:b).stuck_bits = 0
  rig.simulator.route(:a).cable = :noisy(49)
  rig.run(24_000)
  expect rig.events() == [:alarm_raised(:a, :errors)]
  expect rig.driver.health(:b) is :failed and rig.listener.silent == 479
  expect rig.answer_to_test(:b) == "the other link isn't fit to carry the calls alone"
  expect rig.answer_to_switch(:b) == "the link has failed"
}

test "a faulty card takes the calls from a link with severe errors, and keeps them" {
  var rig = with_faulty_standby()
  rig.simulator.route(:a).cable = :noisy(8)
  var frames_on_b = 0
  for _ in 0..24_000 {
    rig.run(1)
    if rig.driver.active is :b { frames_on_b += 1 }
    expect rig.listener.garbled == frames_on_b
  }

  expect rig.switches() == [(:b, :alarm(:severe_errors))]
}
