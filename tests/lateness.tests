// A driver that's called late, and then catches up.

import random
import ../hardware { Link }
import ../simulator { Cable, Simulator }
import ./rig { Rig }

test "a damaged frame after a late call raises no alarm" {
  var rig = Rig(10, 50)
  rig.fall_behind(16)
  rig.catch_up()
  rig.simulator.route(each(:a, :b)).frames_to_damage = 1
  rig.run(200)
  expect not rig.events().any(event => event is :alarm_raised(_, _))
  expect rig.listener.is_flawless()
}

test "a sound standby stays healthy if its test starts while the driver is behind" {
  var rig = Rig(10, 50)
  rig.fall_behind(16)
  for _ in 0..each(0..=16) { _ = rig.service() }
  rig.request_test(:b)
  rig.catch_up()
  rig.run(100)
  expect rig.events() == [:test_started(:b), :test_passed(:b)] and rig.listener.is_flawless()
}

test "a sound standby stays healthy if a call is late during its test" {
  var rig = Rig(10, 50)
  rig.request_test(:b)
  rig.run(each(0..10))
  rig.fall_behind(each(2, 15, 16))
  rig.catch_up()
  rig.run(100)
  expect rig.events() == [:test_started(:b), :test_passed(:b)] and rig.listener.is_flawless()
}

test "a late driver still fails a link after 2 ms without frames" {
  var rig = Rig(10, 50)
  rig.simulator.route(:b).cable = :mute
  rig.fall_behind(16)
  rig.catch_up()
  expect rig.events() == []
  rig.run(1)
  expect rig.events() == [:alarm_raised(:b, :no_frames)]
}

test "a link that's just too slow fails, even if every call is late" {
  var rig = Rig(10, 10)
  longer_by = each(66, 75, 80)
  rig.simulator.route(:b).delay = 10 + longer_by
  rig.run_in_bursts(400, 16)
  expect rig.events() == [:numbers_went_back(:b, longer_by), :alarm_raised(:b, :out_of_range)]
}

test "the audio comes back after a jump that's just too far back, even if every call is late" {
  var rig = Rig(10, 10)
  rig.simulator.next_number -%= each(u16(66), 75, 80)
  rig.run_in_bursts(400, 16)
  expect rig.has_clear_audio(400, burst: 16)
}

// Makes 16 calls late, with a link that went mute some ticks before the first of them.
fn go_mute_while_behind(edit rig: Rig, link: Link, ticks: Int) {
  rig.fall_behind(16 - ticks)
  rig.simulator.route(link).cable = :mute
  rig.fall_behind(ticks)
  rig.catch_up()
}

test "the standby isn't tested if the active link went quiet while the driver was behind" {
  var rig = Rig(10, 10)
  go_mute_while_behind(edit rig, :a, each(14, 1))
  expect rig.request_test(:b) fails :standby_needed
  rig.run_in_bursts(200, 16)
  expect rig.driver.active is :b and rig.listener.is_flawless()
}

test "a link that went quiet while the driver was behind is refused, and fails after 2 ms" {
  var rig = Rig(10, 10)
  go_mute_while_behind(edit rig, :b, 14)
  expect rig.request_switch(:b) fails :not_aligned
  rig.run(2)
  expect rig.events() == []
  rig.run(1)
  expect rig.events() == [:alarm_raised(:b, :no_frames)]
}

test "a driver that has caught up knows which links are delivering, as if it had been on time" (
  seed: u32,
) {
  var rng = random.new(seed)
  delay = rng.below(97)
  var punctual = Rig(48, delay), late = Rig(48, delay)
  link = Link.all[rng.below(2)]
  cable = [Cable.mute, :noisy(0), :cut][rng.below(3)]

  // The link stops twice, and the first time it comes back before it would fail for that.
  first_stop = rng.below(40)
  restart = first_stop + if cable is :cut { 0 } else { rng.below(16) }
  last_stop = restart + 2 + rng.below(150)
  for tick in 0..last_stop + 60 {
    is_down = first_stop <= tick < restart or tick >= last_stop
    punctual.simulator.route(link).cable = if is_down { cable } else { :sound }
    late.simulator.route(link).cable = punctual.simulator.route(link).cable
    punctual.run(1)
    late.fall_behind(1)
    if late.calls_owed < 16 and rng.below(8) > 0 { continue }

    late.catch_up()
    expect late.driver.is_aligned() == punctual.driver.is_aligned()
    for side in Link.all {
      expect late.driver.has_alarm(side, :no_frames) == punctual.driver.has_alarm(side, :no_frames)
    }
  }
}

test "a late first call loses no frame, and leaves the slower link all of its room" {
  var rig = Rig.start(Simulator(10, 74))
  rig.fall_behind(each(2, 16))
  rig.catch_up()
  for _ in 0..200 { expect rig.step() is not :lost(_) }
  expect rig.events() == [:test_started(:b), :test_passed(:b)] and rig.driver.is_aligned()
}

test "no frame is lost after the pause, if the driver realigns while it's late" {
  var rig = Rig(10, 10)
  rig.simulator.next_number +%= 1000
  rig.run_in_bursts(80, 16)
  expect rig.events().any(event => event is :realigned(_, _))
  for _ in 0..200 { expect rig.step() is not :lost(_) }
  expect rig.listener.silent == 64 + 2 + 15 and rig.latency() == 10 + 65
}
