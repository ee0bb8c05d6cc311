// A new driver remembers no verdict, so it has to find out whether its standby is sound.

import random
import trunks { Settings }
import ../hardware { Link }
import ../simulator { Simulator }
import ./rig { Rig }

test "a new driver fails a faulty standby at once, and never lets an operator switch to it" {
  var simulator = Simulator(8, 48)
  simulator.route(:b).stuck_bits = 4
  var rig = Rig.start(simulator)
  for _ in 0..2 {
    for frames in 1..=8000 {
      rig.run(1)
      expect rig.request_switch(:b) fails :not_aligned | :under_test | :link_failed
      if frames == 100 { expect rig.events().has(:test_failed(:b)) }
    }

    rig.restart()
  }
}

test "a new driver passes a sound standby at once, and loses no frame" {
  var rig = Rig.start(Simulator(8, 48))
  for _ in 0..100 { expect rig.step() is not :lost(_) }
  expect rig.events() == [:test_started(:b), :test_passed(:b)]
  rig.run(8000)
  expect rig.events() == [] and rig.listener.is_flawless()
}

test "a new driver with no test_interval starts no test" {
  var rig = Rig.start(Simulator(8, 48), Settings { test_interval: none })
  rig.run(8000)
  expect rig.events() == []
}

test "whenever a driver starts, an operator can't move the calls to a faulty standby" (seed: u32) {
  set_time_limit(120s)
  var rng = random.new(seed)
  max_skew = 15 + rng.below(113)
  burst = [1, 16, 1 + rng.below(16)][rng.below(3)]
  test_interval = 1 + rng.below([500, 100_000_000][rng.below(2)])
  room = max_skew + 1 - burst
  var rig = Rig(127, 127 - room + rng.below(2 * room + 1), Settings { max_skew, test_interval })
  rig.request_switch(Link.all[rng.below(2)]) catch _ {}
  rig.run(rng.below(20))

  faulty = rig.driver.standby()
  edit route = rig.simulator.route(faulty)
  if rng.below(2) == 0 {
    route.stuck_bits = u8(1 << rng.below(8))
  } else {
    route.loses_probes = true
  }

  rig.restart()
  while rig.driver.now < 600 {
    if rig.calls_owed == 0 { rig.fall_behind(burst) }
    _ = rig.service()
    expect rig.request_switch(faulty) fails :not_aligned | :under_test | :link_failed
  }

  expect rig.driver.standby() == faulty and rig.driver.has_alarm(faulty, :failed_test)
}
