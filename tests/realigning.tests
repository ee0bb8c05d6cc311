import ../hardware { Link }
import ./rig { Rig, quick }

test "the calls reach a standby that's out of range, and the slip is recorded" {
  (a, b) = each((10, 500), (500, 10))
  var rig = Rig(a, b)
  rig.simulator.route(:a).cable = each(:cut, :mute)
  rig.run(200)
  slip = rig.listener.skipped - rig.listener.repeated
  expect slip != 0 and rig.realignments() == [(:b, slip)]
  expect rig.driver.active is :b and rig.has_clear_audio(1000)
}

test "the audio comes back after the far end restarts its numbering" {
  var rig = Rig(10, 50, quick)
  rig.simulator.next_number +%= each(u16(300), 32_768, 65_000)
  rig.run(300)
  expect rig.realignments().size == 1 and rig.listener.repeated == 0
  expect rig.has_clear_audio(1000) and rig.driver.is_aligned()
}

test "links that both come back with the same delays need no realignment" {
  var rig = Rig(10, 50)
  for link in Link.all { rig.simulator.route(link).cable = :cut }
  rig.run(each(300, 65_536))
  for link in Link.all { rig.simulator.route(link).cable = :sound }
  rig.run(200)
  expect rig.realignments() == [] and rig.listener.repeated == 0
  expect rig.listener.skipped == rig.listener.silent and rig.has_clear_audio(1000)
}

test "a link that's rerouted out of range is left without a slip" {
  var rig = Rig(10, 50)
  rig.simulator.route(:a).delay = 300
  rig.run(500)
  expect rig.switches() == [(:b, :alarm(:out_of_range))] and rig.listener.is_flawless()
}

test "a working link isn't given up for a few missing frames" {
  var rig = Rig(10, 500)
  rig.simulator.route(:a).frames_to_damage = each(1, 7, 15)
  rig.run(200)
  expect rig.realignments() == [] and rig.driver.active is :a
}

test "a working standby isn't given up for one missing frame, even if the selector once stuck" {
  var rig = Rig(10, 10)
  if each(false, true) {
    rig.simulator.is_selector_stuck = true
    expect rig.request_switch(:b) fails :selector_stuck
    rig.simulator.is_selector_stuck = false
  }

  rig.simulator.route(:a).delay = 400
  rig.simulator.route(:b).frames_to_damage = 1
  rig.run(300)
  expect rig.realignments() == [] and rig.driver.active is :b
  expect rig.listener.silent == 1 and rig.listener.repeated == 0
}

test "a very noisy link is given up for a clean one that's out of range" {
  var rig = Rig(10, 500, quick)
  rig.simulator.route(:a).cable = :noisy(4)
  rig.run(1000)
  expect rig.realignments().size == 1 and rig.has_clear_audio(1000)
}

test "two very noisy links that can't be aligned don't take turns" {
  var rig = Rig(10, 500, quick)
  rig.simulator.route(:b).cable = :noisy(4)
  rig.run(1000)
  rig.simulator.route(:a).cable = :noisy(4)
  rig.run(3000)
  expect rig.realignments() == []
}

test "a very noisy link isn't given up for one whose card failed its test" {
  var rig = Rig(10, 500, quick)
  rig.simulator.route(:b).stuck_bits = 0x40
  rig.request_test(:b)
  rig.run(100)
  rig.simulator.route(:a).cable = :noisy(4)
  rig.run(1000)
  expect rig.driver.health(:a) is :failed and rig.realignments() == []
}

test "the driver goes back to the link that a stuck selector is on" {
  var rig = Rig(10, 500)
  rig.simulator.is_selector_stuck = true
  rig.blink(:a)
  rig.run(200)
  expect rig.realignments() is [(:b, _), (:a, _)]
  expect rig.has_clear_audio(1000)
}

test "the audio comes back after the driver has missed many ticks" {
  var rig = Rig(10, 50, quick)
  for _ in 0..each(17, 150, 1000) { rig.send() }
  rig.run(600)
  expect rig.has_clear_audio(1000)
}

test "a very noisy link is given up for a clean one, even if the selector stuck long ago" {
  var rig = Rig(10, 50, quick)
  rig.simulator.is_selector_stuck = true
  expect rig.request_switch(:b) fails :selector_stuck
  rig.simulator.is_selector_stuck = false
  rig.run(8000)

  rig.simulator.route(:b).delay = 500
  rig.simulator.route(:a).cable = :noisy(4)
  rig.run(1000)
  expect rig.realignments().size == 1 and rig.has_clear_audio(1000)
}

test "a stuck selector is tried once a second for a clean link that's out of range" {
  var rig = Rig(10, 500, quick)
  rig.simulator.is_selector_stuck = true
  rig.simulator.route(:a).cable = :noisy(4)
  for _ in 0..2 {
    rig.run(8000)
    expect rig.realignments() is [(:b, _), (:a, _)]
    _ = rig.events()
  }

  expect rig.listener.repeated == 0
  rig.simulator.is_selector_stuck = false
  rig.run(8000)
  expect rig.driver.active is :b and rig.has_clear_audio(1000)
}

test "two very noisy links don't change places because the selector once stuck" {
  var rig = Rig(10, 10, quick)
  for link in Link.all { rig.simulator.route(link).cable = :noisy(4) }
  rig.run(each(1000..1005))
  rig.simulator.is_selector_stuck = true
  rig.simulator.route(rig.driver.active).frames_to_damage = 2
  rig.run(100)
  expect rig.driver.is_selector_stuck
  rig.simulator.is_selector_stuck = false

  rig.simulator.route(rig.driver.active).delay = 400
  rig.run(300)
  expect rig.realignments() == []
}
