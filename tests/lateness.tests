// A driver that's called late, and then catches up.

import ./rig { Rig }

test "a damaged frame after a late call raises no alarm" {
  var rig = Rig(10, 50)
  rig.fall_behind(16)
  rig.catch_up()
  rig.simulator.route(each(:a, :b)).frames_to_damage = 1
  rig.run(200)
  expect not rig.events().any(event => event is :alarm_raised(_, _))
  expect rig.listener.is_flawless()
}

test "a sound standby stays healthy if its test starts while the driver is behind" {
  var rig = Rig(10, 50)
  rig.fall_behind(16)
  for _ in 0..each(0..=16) { _ = rig.service() }
  rig.request_test(:b)
  rig.catch_up()
  rig.run(100)
  expect rig.events() == [:test_started(:b), :test_passed(:b)] and rig.listener.is_flawless()
}

test "a sound standby stays healthy if a call is late during its test" {
  var rig = Rig(10, 50)
  rig.request_test(:b)
  rig.run(each(0..10))
  rig.fall_behind(each(2, 15, 16))
  rig.catch_up()
  rig.run(100)
  expect rig.events() == [:test_started(:b), :test_passed(:b)] and rig.listener.is_flawless()
}

test "a late driver still fails a link after 2 ms without frames" {
  var rig = Rig(10, 50)
  rig.simulator.route(:b).cable = :mute
  rig.fall_behind(16)
  rig.catch_up()
  expect rig.events() == []
  rig.run(1)
  expect rig.events() == [:alarm_raised(:b, :no_frames)]
}
