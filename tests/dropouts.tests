// A link that drops out too briefly to be failed for that, and whose card counts no errors.

import random
import trunks { Settings }
import ../hardware { Link }
import ../journal { Alarm }
import ../simulator { Cable }
import ./error_model { ErrorModel, any_history, any_limits, run_length }
import ./rig { Dropouts, Rig, strict }

test "a link that's mute for 12 ticks in every 16 is degraded, and then fails" {
  var rig = Rig.settled()
  for round in 1..=1200 / 16 {
    rig.interrupt(:b, :mute, 12)
    rig.run(4)
    if round == 2 { expect rig.alarms_on(:b) == [:errors] }
  }

  expect rig.alarms_on(:b) == [:errors, :severe_errors]
  expect rig.request_switch(:b) fails :link_failed
  expect rig.listener.is_flawless()
}

fn alarms_after(cable: Cable, ticks: Int) -> List<Alarm> {
  var rig = Rig.settled()
  rig.interrupt(:b, cable, ticks)
  rig.run(9000)
  rig.alarms_on(:b)
}

test alarms_after {
  :mute, 7     => []
  :mute, 8     => [:errors]
  :mute, 15    => [:errors]
  :mute, 16    => [:no_frames]
  :noisy(0), 7 => []
  :noisy(0), 8 => [:errors]
  :cut, 12     => [:no_signal]
  :cut, 1000   => [:no_signal, :no_frames]
}

test "gaps count while the other link is down too" {
  var rig = Rig.settled()
  rig.simulator.route(:b).cable = :cut
  ticks = each(7, 8)
  rig.interrupt(:a, :mute, ticks)
  rig.run(2)
  expect rig.driver.has_alarm(:a, :errors) == (ticks == 8)
}

test "frames that overran a card's queue aren't counted twice" {
  var rig = Rig.settled()
  dropped = each(7, 8)
  rig.fall_behind(16 + dropped)
  rig.catch_up()
  rig.run(100)
  for link in Link.all { expect rig.driver.has_alarm(link, :errors) == (dropped == 8) }
}

test "a late call isn't held against a link under test, even if the other brings nothing either" {
  var rig = Rig.settled(strict)
  rig.request_test(:b)
  rig.run(each(0..8))
  rig.simulator.route(:a).cable = each(:cut, :mute)
  rig.run_in_bursts(16, 16)
  rig.simulator.route(:b).delay -= each(0, 10)
  rig.run_in_bursts(200, each(1, 16))
  expect rig.alarms_on(:b) == []
}

test "a long outage adds no error, wherever it starts and ends among late calls" {
  var rig = Rig.settled(strict)
  cable = each(Cable.cut, :mute)
  is_on_both = each(false, true)
  start = each(0..16)
  for tick in 0..160 {
    rig.simulator.route(:b).cable = if start <= tick < start + 100 { cable } else { :sound }
    if is_on_both {
      rig.simulator.route(:a).cable = rig.simulator.route(:b).cable
    }

    rig.send()
    if rig.calls_owed == 16 { rig.catch_up() }
  }

  for link in Link.all { expect not rig.alarms_on(link).has(:errors) }
}

test "a jump forward doesn't turn the ticks that a loopback hid into errors" {
  var rig = Rig.settled(strict)
  rig.request_test(:b)
  rig.simulator.route(:a).cable = :cut

  // The jump reaches B in the second late call, before the first one has been made up.
  rig.fall_behind(16)
  for _ in 0..8 { _ = rig.service() }
  rig.fall_behind(4)
  rig.simulator.route(:b).delay -= 12
  rig.fall_behind(4)
  rig.catch_up()
  rig.run(100)
  expect rig.alarms_on(:b) == []
}

test "the ticks that a loopback hid raise no alarm, whenever they're made up or a jump comes" {
  var rig = Rig.settled(strict)
  rig.request_test(:b)
  rig.simulator.route(:a).cable = :cut
  rig.fall_behind(16)
  _ = rig.service()
  caught_up_at = each(0..4)
  jump_at = each(0..4)
  for tick in 0..20 {
    if tick == caught_up_at { rig.catch_up() }
    if tick == jump_at { rig.simulator.route(:b).delay += each(-15, 5, 15) }
    rig.run(1)
  }

  expect rig.alarms_on(:b) == []
}

test "each missed frame is one error, unless it's in a loopback or a gap that raises an alarm" (
  seed: u32,
) {
  var rng = random.new(seed)
  limits = any_limits(edit rng)
  var rig = Rig(48, rng.below(97), Settings { error_limits: limits })
  histories = Link.all.map(_ => any_history(edit rng, [:mute, :mute, :mute, :noisy(0), :cut], 20))
  var models = [ErrorModel(); 2]
  for tick in 0..run_length {
    if rng.below(30) == 0 {
      rig.request_test(rig.driver.standby()) catch _ {}
    }

    for i, link in Link.all { rig.simulator.route(link).cable = histories[i][tick] }
    for i, link in Link.all { models[i].note_tick(rig, link) }
    rig.run(1)
    for i, link in Link.all {
      expect rig.driver.has_alarm(link, :errors) == (models[i].errors >= limits.degraded)
      expect rig.driver.has_alarm(link, :severe_errors) == (models[i].errors >= limits.severe)
    }
  }
}

test "late calls never add an error, and hide none while the other link is sound" (seed: u32) {
  var rng = random.new(seed)
  limits = any_limits(edit rng)
  var rig = Rig(48, rng.below(97), Settings { error_limits: limits })
  var histories = Link.all.map(_ => any_history(edit rng, [:mute, :noisy(0)], 15))
  is_one_sound = rng.below(2) == 0
  if is_one_sound {
    histories[rng.below(2)] = List.filled(run_length, Cable.sound)
  }

  var models = [ErrorModel(); 2]
  for tick in 0..run_length {
    for i, link in Link.all { rig.simulator.route(link).cable = histories[i][tick] }
    for i, link in Link.all { models[i].note_tick(rig, link) }
    rig.send()
    if rig.calls_owed < 16 and rng.below(8) > 0 { continue }

    for _ in 0..=rng.below(rig.calls_owed) { _ = rig.service() }
    if rng.below(2) == 0 { rig.catch_up() }
    for i, model in models {
      has_alarm = rig.driver.has_alarm(Link.all[i], :errors)
      if has_alarm { expect model.errors + model.gap >= limits.degraded }
      if is_one_sound and model.in_a_row >= 2 {
        expect has_alarm == (model.errors >= limits.degraded)
      }
    }
  }
}

test "a link that keeps dropping out raises an alarm, at any pace of calls" (seed: u32) {
  var rng = random.new(seed)
  var rig = Rig(48, rng.below(97))
  link = Link.all[rng.below(2)]
  gap = 1 + rng.below(32)
  period = gap + 1 + rng.below(40)
  dropouts = Dropouts { gap, period, phase: rng.below(period) }
  burst = [1, 16, 1 + rng.below(16)][rng.below(3)]
  other = rng.below(3)
  for tick in 0..20 * period + 32 {
    cable = dropouts.at(tick)
    rig.simulator.route(link).cable = cable
    rig.simulator.route(link.other()).cable = [cable, :sound, :cut][other]
    rig.send()
    if rig.calls_owed == burst { rig.catch_up() }
  }

  expect rig.driver.health(link) is :degraded | :failed
}
