// Both links fail while the standby is locked out.

import ./rig { Rig }

test "the driver realigns to a locked-out link that's out of range, if the other is cut" {
  var rig = Rig.settled()
  rig.lock_out(:b)
  rig.simulator.route(:b).delay = 200
  rig.run(1000)
  rig.simulator.route(:a).cable = :cut
  rig.run(80_000)
  expect rig.listener.silent == 66 and rig.realignments() == [:b]
  expect rig.driver.active is :b and rig.driver.is_locked_out(:b)
}

test "a locked-out link that was mended after a failed test takes the calls, if the other is cut" {
  var rig = Rig.settled()
  rig.simulator.route(:b).stuck_bits = 4
  rig.run(1000)
  expect rig.events().has(:test_failed(:b))
  rig.lock_out(:b)
  rig.simulator.route(:b).stuck_bits = 0
  rig.run(1000)
  rig.simulator.route(:a).cable = :cut
  rig.run(80_000)
  expect rig.listener.silent == 0 and rig.listener.is_flawless()
  expect rig.driver.active is :b and rig.driver.is_locked_out(:b)
}
