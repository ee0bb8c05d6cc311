// A new driver remembers no verdict, so it has to find out whether its standby is sound.

import trunks { Settings }
import ../simulator { Simulator }
import ./rig { Rig }

test "a new driver fails a faulty standby at once, and never lets an operator switch to it" {
  var simulator = Simulator(8, 48)
  simulator.route(:b).stuck_bits = 4
  var rig = Rig.start(simulator)
  for _ in 0..2 {
    for frames in 1..=8000 {
      rig.run(1)
      expect rig.request_switch(:b) fails :not_aligned | :under_test | :link_failed
      if frames == 100 { expect rig.events().has(:test_failed(:b)) }
    }

    rig.restart()
  }
}

test "a new driver passes a sound standby at once, and loses no frame" {
  var rig = Rig.start(Simulator(8, 48))
  for _ in 0..100 { expect rig.step() is not :lost(_) }
  expect rig.events() == [:test_started(:b), :test_passed(:b)]
  rig.run(8000)
  expect rig.events() == [] and rig.listener.is_flawless()
}

test "a new driver with no test_interval starts no test" {
  var rig = Rig.start(Simulator(8, 48), Settings { test_interval: none })
  rig.run(8000)
  expect rig.events() == []
}
