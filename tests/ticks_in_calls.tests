// A call is so late that the line's next tick falls during it.

import random
import trunks { Settings }
import ../hardware { Link }
import ../simulator { Cable }
import ./error_model { ErrorModel, any_history, any_limits, run_length }
import ./rig { Dropouts, Rig, strict }
import ./ticker { CardUse }

const first_read_of_b = CardUse { link: :b, earlier: 0 }

// Runs for 80,000 frames. In one call in 8 the next tick falls at this point, and its call is made
// straight afterwards. `cable_at` gives the state of B's cable in each tick.
fn run_overtaken(edit rig: Rig, point: CardUse, cable_at: fn(Int) -> Cable) {
  start = rig.sent
  while rig.sent < start + 80_000 {
    tick = rig.sent - start
    rig.simulator.route(:b).cable = cable_at(tick)
    rig.send()
    rig.simulator.route(:b).cable = cable_at(tick + 1)
    _ = rig.service(if tick % 8 == 0 { [point] } else { [] })
    rig.catch_up()
  }
}

// No call that's on time uses a card more often than this, outside a test.
const most_uses = 5

test "a tick just before any use of either card raises no alarm and loses no frame" {
  set_time_limit(120s)
  var rig = Rig.settled()
  point = CardUse { link: each(Link.all), earlier: each(0..most_uses) }
  run_overtaken(edit rig, point, _ => :sound)
  expect rig.events() == [] and rig.listener.is_flawless()
  expect rig.request_switch(:b) succeeds
}

test "the standby still covers damaged frames, if ticks fall during calls" {
  set_time_limit(120s)
  var rig = Rig.settled()
  rig.simulator.route(:a).cable = :noisy(1999)
  point = CardUse { link: each(Link.all), earlier: each(0..most_uses) }
  run_overtaken(edit rig, point, _ => :sound)
  expect rig.listener.silent == 0 and rig.listener.is_flawless()
}

test "real gaps are still counted, if ticks fall during calls" {
  var rig = Rig.settled()
  dropouts = Dropouts { gap: 1, period: 100, phase: each(0, 99, 98) }  // In tick 0, 1 or 2.
  run_overtaken(edit rig, first_read_of_b, tick => dropouts.at(tick))
  expect rig.events() == [:alarm_raised(:b, :errors)] and rig.listener.is_flawless()
}

test "ticks that fall while a driver starts count no error" {
  var rig = Rig(8, 48, strict)
  rig.restart(List.filled(each(1, 15), CardUse { link: each(Link.all), earlier: each(0..18) }))
  if each(false, true) { rig.catch_up() }
  rig.run(300)
  expect rig.events() == [:test_started(:b), :test_passed(:b)] and rig.listener.is_flawless()
}

test "a tick after the first read of each card counts no error, even if their queues were full" {
  var rig = Rig(8, 48, strict)
  rig.fall_behind(16)
  _ = rig.service([CardUse { link: :b, earlier: each(1..=16) }])
  rig.catch_up()
  rig.run(100)
  expect rig.events() == [] and rig.listener.is_flawless()
}

test "ticks that fall in any call of a test aren't held against its link, however it ends" {
  set_time_limit(120s)
  var rig = Rig(8, 48, strict)
  point = CardUse { link: each(Link.all), earlier: each(0..7) }
  ticks = List.filled(each(1, 15), point)
  frames = each(0..=8)
  rig.request_test(:b, if frames == 0 { ticks } else { [] })
  if frames > 0 {
    rig.run(frames - 1)
    rig.simulator.route(:a).frames_to_damage = each(0, 1)  // One has the test abandoned.
    rig.send()
    _ = rig.service(ticks)
  }

  rig.catch_up()
  rig.run(100)
  expect rig.alarms_on(:b) == [] and rig.listener.is_flawless()
}

test "a tick during a call neither adds an error nor hides one" (seed: u32) {
  var rng = random.new(seed)
  limits = any_limits(edit rng)
  var rig = Rig(48, rng.below(97), Settings { error_limits: limits })
  link = Link.all[rng.below(2)]
  history = any_history(edit rng, [:mute, :noisy(0)], 15)
  var model = ErrorModel()
  for cable in history[..run_length] {
    rig.simulator.route(link).cable = cable
    model.note_tick(rig, link)
    sent = rig.sent
    if rig.calls_owed > 0 {
      _ = rig.service([CardUse { link: Link.all[rng.below(2)], earlier: rng.below(5) }])
    }

    if rig.sent == sent { rig.send() }
    if rng.below(4) > 0 { continue }

    rig.catch_up()
    expect rig.driver.health(link.other()) is :healthy
    if model.in_a_row >= 2 {
      expect rig.driver.has_alarm(link, :errors) == (model.errors >= limits.degraded)
      expect rig.driver.has_alarm(link, :severe_errors) == (model.errors >= limits.severe)
    }
  }
}
