// When the driver takes its timing afresh from a link that's out of range, and when it doesn't.

import random
import trunks { Settings }
import ../hardware { Link }
import ../simulator { Cable }
import ./audit { Audit }
import ./rig { Dropouts, Listener, Rig, quick }

test "the calls reach a standby that's out of range, and the slip is recorded" {
  (a, b) = each((10, 500), (500, 10))
  var rig = Rig(a, b)
  rig.simulator.route(:a).cable = each(:cut, :mute)
  rig.run(200)
  slip = rig.listener.skipped - rig.listener.repeated
  expect slip != 0 and rig.realignments() == [(:b, slip)]
  expect rig.driver.active is :b and rig.has_clear_audio(1000)
}

test "the audio comes back after the far end restarts its numbering" {
  var rig = Rig(10, 50, quick)
  rig.simulator.next_number +%= each(u16(300), 32_768, 65_000)
  rig.run(300)
  expect rig.realignments().size == 1 and rig.listener.repeated == 0
  expect rig.has_clear_audio(1000) and rig.driver.is_aligned()
}

test "links that both come back with the same delays need no realignment" {
  var rig = Rig(10, 50)
  for link in Link.all { rig.simulator.route(link).cable = :cut }
  rig.run(each(300, 65_536))
  for link in Link.all { rig.simulator.route(link).cable = :sound }
  rig.run(200)
  expect rig.realignments() == [] and rig.listener.repeated == 0
  expect rig.listener.skipped == rig.listener.silent and rig.has_clear_audio(1000)
}

test "a link that's rerouted out of range is left without a slip" {
  var rig = Rig(10, 50)
  rig.simulator.route(:a).delay = 300
  rig.run(500)
  expect rig.switches() == [(:b, :alarm(:out_of_range))] and rig.listener.is_flawless()
}

test "a working link isn't given up for a few missing frames" {
  var rig = Rig(10, 500)
  rig.simulator.route(:a).frames_to_damage = each(1, 7, 15)
  rig.run(200)
  expect rig.realignments() == [] and rig.driver.active is :a
}

test "a working standby isn't given up for one missing frame, even if the selector once stuck" {
  var rig = Rig(10, 10)
  if each(false, true) {
    rig.simulator.is_selector_stuck = true
    expect rig.request_switch(:b) fails :selector_stuck
    rig.simulator.is_selector_stuck = false
  }

  rig.simulator.route(:a).delay = 400
  rig.simulator.route(:b).frames_to_damage = 1
  rig.run(300)
  expect rig.realignments() == [] and rig.driver.active is :b
  expect rig.listener.silent == 1 and rig.listener.repeated == 0
}

test "a very noisy link is given up for a clean one that's out of range" {
  var rig = Rig(10, 500, quick)
  rig.simulator.route(:a).cable = :noisy(4)
  rig.run(1000)
  expect rig.realignments().size == 1 and rig.has_clear_audio(1000)
}

test "two very noisy links that can't be aligned don't take turns" {
  var rig = Rig(10, 500, quick)
  rig.simulator.route(:b).cable = :noisy(4)
  rig.run(1000)
  rig.simulator.route(:a).cable = :noisy(4)
  rig.run(3000)
  expect rig.realignments() == []
}

test "a very noisy link isn't given up for one whose card failed its test" {
  var rig = Rig(10, 500, quick)
  rig.simulator.route(:b).stuck_bits = 0x40
  rig.request_test(:b)
  rig.run(100)
  rig.simulator.route(:a).cable = :noisy(4)
  rig.run(1000)
  expect rig.driver.health(:a) is :failed and rig.realignments() == []
}

test "the driver goes back to the link that a stuck selector is on" {
  var rig = Rig(10, 500)
  rig.simulator.is_selector_stuck = true
  rig.blink(:a)
  rig.run(200)
  expect rig.realignments() is [(:b, _), (:a, _)]
  expect rig.has_clear_audio(1000)
}

test "the audio comes back after the driver has missed many ticks" {
  var rig = Rig(10, 50, quick)
  for _ in 0..each(17, 150, 1000) { rig.send() }
  rig.run(600)
  expect rig.has_clear_audio(1000)
}

test "a very noisy link is given up for a clean one, even if the selector stuck long ago" {
  var rig = Rig(10, 50, quick)
  rig.simulator.is_selector_stuck = true
  expect rig.request_switch(:b) fails :selector_stuck
  rig.simulator.is_selector_stuck = false
  rig.run(8000)

  rig.simulator.route(:b).delay = 500
  rig.simulator.route(:a).cable = :noisy(4)
  rig.run(1000)
  expect rig.realignments().size == 1 and rig.has_clear_audio(1000)
}

test "a stuck selector is tried once a second for a clean link that's out of range" {
  var rig = Rig(10, 500, quick)
  rig.simulator.is_selector_stuck = true
  rig.simulator.route(:a).cable = :noisy(4)
  for _ in 0..2 {
    rig.run(8000)
    expect rig.realignments() is [(:b, _), (:a, _)]
    _ = rig.events()
  }

  expect rig.listener.repeated == 0
  rig.simulator.is_selector_stuck = false
  rig.run(8000)
  expect rig.driver.active is :b and rig.has_clear_audio(1000)
}

test "two very noisy links don't change places because the selector once stuck" {
  var rig = Rig(10, 10, quick)
  for link in Link.all { rig.simulator.route(link).cable = :noisy(4) }
  rig.run(each(1000..1005))
  rig.simulator.is_selector_stuck = true
  rig.simulator.route(rig.driver.active).frames_to_damage = 2
  rig.run(100)
  expect rig.driver.is_selector_stuck
  rig.simulator.is_selector_stuck = false

  rig.simulator.route(rig.driver.active).delay = 400
  rig.run(300)
  expect rig.realignments() == []
}

fn with_b_out_of_range(delay: Int) -> Rig {
  var rig = Rig.settled()
  rig.simulator.route(:b).delay = delay
  rig.run(1000)
  rig
}

test "a link that keeps going mute is given up for a clean one that's out of range" {
  var rig = with_b_out_of_range(100)
  (gap, period) = each((64, 128), (40, 200))
  rig.run_with_dropouts(:a, Dropouts { gap, period }, 80_000)
  expect rig.listener.silent <= 100 and rig.realignments() is [(:b, _)] and rig.driver.active is :b
}

test "a very noisy link isn't given up for one that keeps going mute, until it's cut" {
  var rig = with_b_out_of_range(300)
  (gap, period) = each((64, 128), (40, 200))
  rig.simulator.route(:a).cable = :noisy(8)
  rig.run_with_dropouts(:b, Dropouts { gap, period }, 80_000)
  expect rig.listener.silent < 9000 and rig.realignments() == [] and rig.switches() == []

  rig.simulator.route(:a).cable = :cut
  rig.run_with_dropouts(:b, Dropouts { gap, period }, 1000)
  expect rig.realignments() is [(:b, _)] and rig.driver.active is :b
}

test "two links that keep going mute don't take turns" {
  var rig = with_b_out_of_range(300)
  for tick in 0..80_000 {
    rig.simulator.route(:a).cable = Dropouts { gap: 40, period: 400 }.at(tick)
    rig.simulator.route(:b).cable = Dropouts { gap: 40, period: 400, phase: 200 }.at(tick)
    rig.run(1)
  }

  expect rig.realignments().size <= 1 and rig.listener.silent < 8200
}

// Draws dropouts that are enough to fail a link.
fn any_dropouts(edit rng: random.Rng) -> Dropouts {
  gap = 1 + rng.below([20, 70, 150][rng.below(3)])
  period = gap + 2 + rng.below(4 * gap)
  fault = [Cable.mute, :mute, :noisy(0), :cut][rng.below(4)]
  Dropouts { fault, gap, period, phase: rng.below(period) }
}

fn with_links_far_apart(edit rng: random.Rng) -> Rig {
  if rng.below(2) == 0 { Rig(10, 320, quick) } else { Rig(320, 10, quick) }
}

test "whatever kind of gaps one link keeps having, the calls settle on a sound one" (seed: u32) {
  set_time_limit(120s)
  var rng = random.new(seed)
  var rig = with_links_far_apart(edit rng)
  bad = Link.all[rng.below(2)]
  dropouts = any_dropouts(edit rng)
  for tick in 0..2500 {
    if tick == 1500 { rig.listener = Listener {} }
    rig.simulator.route(bad).cable = dropouts.at(tick)
    rig.run(1)
  }

  expect rig.listener.is_flawless() and rig.realignments().size <= 1
}

test "whatever gaps both links keep having, the audit allows each realignment" (seed: u32) {
  set_time_limit(120s)
  var rng = random.new(seed)
  var rig = with_links_far_apart(edit rng)
  var audit = Audit(rig)
  dropouts = Link.all.map(_ => any_dropouts(edit rng))
  for tick in 0..2500 {
    for i, link in Link.all { rig.simulator.route(link).cable = dropouts[i].at(tick) }
    rig.send()
    _ = audit.service(edit rig)
  }
}

test "a link is clean a second after its last alarm, whatever the wait" {
  var rig = Rig(10, 320, Settings { ..quick, restore_wait: each(0, 100_000) })
  rig.interrupt(:b, each(:mute, :cut), 20)
  while rig.driver.has_alarm(:b, :no_frames) { rig.run(1) }

  // The last frame of A's gap is due just as that second ends, or one frame sooner.
  is_in_time = each(false, true)
  rig.run(8000 - 2 - 65 - 39 - if is_in_time { 0 } else { 1 })
  rig.run_with_dropouts(:a, Dropouts { gap: 40, period: 1000 }, 1000)
  expect rig.realignments().size == if is_in_time { 1 } else { 0 }
}

test "a link that has stopped is given up for one that isn't clean" {
  var rig = with_b_out_of_range(300)
  rig.blink(:b)
  rig.simulator.route(:a).cable = :mute
  rig.run(200)
  expect rig.realignments() is [(:b, _)] and rig.driver.active is :b
}

test "with the largest max_skew, a link keeps the calls if its alarm clears before each gap is due" {
  var rig = Rig.settled(Settings { max_skew: 127 })
  rig.simulator.route(:b).delay = 300
  rig.run(1000)
  gap = each(48, 49)
  rig.run_with_dropouts(:a, Dropouts { gap, period: 200 }, 8000)
  if gap == 48 {
    expect rig.listener.silent == 1920 and rig.realignments() == [] and rig.switches() == []
  } else {
    expect rig.listener.silent == 129
      and rig.realignments() is [(:b, _)]
      and rig.driver.active is :b
  }
}
