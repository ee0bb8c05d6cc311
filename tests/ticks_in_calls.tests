// A call is so late that the line's next tick falls during it.

import trunks { ErrorLimits, Settings }
import ../hardware { Link }
import ../simulator { Cable }
import ./rig { Dropouts, Rig }
import ./ticker { CardUse }

const first_read_of_b = CardUse { link: :b, earlier: 0 }

// Runs for 80,000 frames. In one call in 8 the next tick falls at this point, and its call is made
// straight afterwards. `cable_at` gives the state of B's cable in each tick.
fn run_overtaken(edit rig: Rig, point: CardUse, cable_at: fn(Int) -> Cable) {
  start = rig.sent
  while rig.sent < start + 80_000 {
    tick = rig.sent - start
    rig.simulator.route(:b).cable = cable_at(tick)
    rig.send()
    rig.simulator.route(:b).cable = cable_at(tick + 1)
    _ = rig.service(if tick % 8 == 0 { [point] } else { [] })
    rig.catch_up()
  }
}

// No call that's on time uses a card more often than this, outside a test.
const most_uses = 5

test "a tick just before any use of either card raises no alarm and loses no frame" {
  set_time_limit(120s)
  var rig = Rig.settled()
  point = CardUse { link: each(Link.all), earlier: each(0..most_uses) }
  run_overtaken(edit rig, point, _ => :sound)
  expect rig.events() == [] and rig.listener.is_flawless()
  expect rig.request_switch(:b) succeeds
}

test "the standby still covers damaged frames, if ticks fall during calls" {
  set_time_limit(120s)
  var rig = Rig.settled()
  rig.simulator.route(:a).cable = :noisy(1999)
  point = CardUse { link: each(Link.all), earlier: each(0..most_uses) }
  run_overtaken(edit rig, point, _ => :sound)
  expect rig.listener.silent == 0 and rig.listener.is_flawless()
}

test "real gaps are still counted, if ticks fall during calls" {
  var rig = Rig.settled()
  dropouts = Dropouts { gap: 1, period: 100, phase: each(0, 99, 98) }  // In tick 0, 1 or 2.
  run_overtaken(edit rig, first_read_of_b, tick => dropouts.at(tick))
  expect rig.events() == [:alarm_raised(:b, :errors)] and rig.listener.is_flawless()
}

test "ticks that fall while a driver starts count no error" {
  var rig = Rig(8, 48, Settings { error_limits: ErrorLimits { degraded: 1 } })
  rig.restart(List.filled(each(1, 15), CardUse { link: each(Link.all), earlier: each(0..18) }))
  if each(false, true) { rig.catch_up() }
  rig.run(300)
  expect rig.events() == [:test_started(:b), :test_passed(:b)] and rig.listener.is_flawless()
}

test "a tick after the first read of each card counts no error, even if their queues were full" {
  var rig = Rig(8, 48, Settings { error_limits: ErrorLimits { degraded: 1 } })
  rig.fall_behind(16)
  _ = rig.service([CardUse { link: :b, earlier: each(1..=16) }])
  rig.catch_up()
  rig.run(100)
  expect rig.events() == [] and rig.listener.is_flawless()
}
