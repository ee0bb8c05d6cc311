// Both links fail while the standby is locked out.

import random
import ../hardware { Link }
import ../simulator { Cable, Route }
import ./rig { Rig, quick }

test "the driver realigns to a locked-out link that's out of range, if the other is cut" {
  var rig = Rig.settled()
  rig.lock_out(:b)
  rig.simulator.route(:b).delay = 200
  rig.run(1000)
  rig.simulator.route(:a).cable = :cut
  rig.run(80_000)
  expect rig.listener.silent == 66 and rig.realignments() is [(:b, _)]
  expect rig.driver.active is :b and rig.driver.is_locked_out(:b)
}

test "a locked-out link that was mended after a failed test takes the calls, if the other is cut" {
  var rig = Rig.settled()
  rig.simulator.route(:b).stuck_bits = 4
  rig.run(1000)
  expect rig.events().has(:test_failed(:b))
  rig.lock_out(:b)
  rig.simulator.route(:b).stuck_bits = 0
  rig.run(1000)
  rig.simulator.route(:a).cable = :cut
  rig.run(80_000)
  expect rig.listener.silent == 0 and rig.listener.is_flawless()
  expect rig.driver.active is :b and rig.driver.is_locked_out(:b)
}

const cables: [Cable; 6] = [:sound, :sound, :cut, :mute, :noisy(1), :noisy(4)]

fn any_route(edit rng: random.Rng) -> Route {
  Route {
    delay: [10, 50, 320, 600][rng.below(4)],
    cable: cables[rng.below(cables.size)],
    loses_probes: rng.below(3) == 0,
  }
}

fn have_both_failed(rig: Rig) -> Bool { Link.all.all(link => rig.driver.health(link) is :failed) }

test "while both links have failed, a driver with a lockout does just what one without does" (
  seed: u32,
) {
  var rng = random.new(seed)
  var free = Rig(10, 50, quick), locked = Rig(10, 50, quick)
  for _ in 0..12 {
    link = Link.all[rng.below(2)]
    route = any_route(edit rng)
    is_stuck = rng.below(5) == 0
    disturb(edit free, link, route, is_stuck)
    disturb(edit locked, link, route, is_stuck)
    for _ in 0..rng.below(400) {
      played = free.step()
      if have_both_failed(free) {
        locked.lock_out(locked.driver.standby())
      } else {
        for side in Link.all { locked.release(side) }
      }

      locked.logbook.entries.clear()
      expect locked.step() == played and locked.events() == free.events()
    }
  }
}

fn disturb(edit rig: Rig, link: Link, route: Route, is_stuck: Bool) {
  rig.request_test(rig.driver.standby()) catch _ {}
  rig.simulator.route(link) = route
  rig.simulator.is_selector_stuck = is_stuck
  rig.logbook.entries.clear()
}
