// The active link gets a fault while the standby is locked out, and the standby may have one too.

import random
import trunks { Settings }
import ../hardware { Link }
import ../simulator { Cable, Route }
import ./rig { Rig, quick }

fn with_b_locked_out() -> Rig {
  var rig = Rig.settled(quick)
  rig.lock_out(:b)
  _ = rig.events()
  rig
}

// B is delivering in range, but has failed its test.
fn with_faulty_b_locked_out() -> Rig {
  var rig = with_b_locked_out()
  rig.simulator.route(:b).loses_probes = true
  rig.request_test(:b)
  rig.run(200)
  expect rig.events().has(:test_failed(:b))
  rig
}

test "a locked-out link doesn't get the calls just for being the healthier one" {
  var rig = with_b_locked_out()

  // The signal goes between two ticks, so A gets an alarm but lacks no frame.
  rig.send()
  rig.simulator.route(:a).cable = :cut
  _ = rig.service()
  rig.simulator.route(:a).cable = :sound
  rig.run(500)
  expect rig.switches() == [] and rig.driver.health(:a) is :waiting
  rig.release(:b)
  rig.run(1)
  expect rig.switches() == [(:b, :not_yet_trusted)] and rig.listener.is_flawless()
}

test "a working link that's locked out takes the calls at the first frame that the other lacks" {
  var rig = with_b_locked_out()
  if each(false, true) { rig.blink(:b) }
  rig.simulator.route(:a).cable = each(:cut, :mute)
  rig.run(65)
  expect rig.switches() == []
  rig.run(1)
  expect rig.driver.active is :b and rig.driver.is_locked_out(:b)
  rig.run(1000)
  expect rig.switches().size == 1 and rig.listener.is_flawless()
}

test "a locked-out link that has failed gets no calls until the other has failed too" {
  var rig = with_faulty_b_locked_out()
  rig.simulator.route(:a).frames_to_damage = 1
  rig.run(1000)
  expect rig.switches() == [] and rig.listener.silent == 1
  rig.simulator.route(:a).cable = :cut
  rig.run(1000)
  expect rig.switches() == [(:b, :alarm(:no_signal))] and rig.listener.silent == 1
}

test "a faulty card that's locked out only has the calls until the driver realigns to the other link" {
  var rig = with_faulty_b_locked_out()
  rig.simulator.route(:a) = Route { delay: 200 }
  rig.run(500)
  expect rig.realignments() is [(:a, _)]
  expect rig.switches() == [(:b, :alarm(:out_of_range)), (:a, :alarm(:failed_test))]
  expect rig.has_clear_audio(1000) and rig.switches() == []
}

test "the calls stay off a locked-out link when the far end restarts its numbering" {
  var rig = with_b_locked_out()
  rig.simulator.next_number +%= 5000
  rig.run(500)
  expect rig.has_clear_audio(1500) and rig.switches() == []
}

test "a locked-out link stands in for one damaged frame, and gives the calls straight back" {
  var rig = with_b_locked_out()
  rig.simulator.route(:a).frames_to_damage = 1
  rig.run(66)
  expect rig.switches() == [(:b, :missing_frame)]
  rig.run(1)
  expect rig.story() == ["switched from B to A: locked out"]
  rig.run(1000)
  expect rig.events() == [] and rig.listener.is_flawless()
}

// A technician's test tone is on B.
fn with_tone_on_locked_out_b() -> Rig {
  var rig = Rig.settled()
  rig.lock_out(:b)
  rig.simulator.route(:b).altered_bits = 4
  rig.run(8000)
  _ = rig.events()
  rig
}

test "after a brief cut, the calls leave a locked-out link at once, and the other's wait goes on" {
  set_time_limit(120s)
  var rig = with_tone_on_locked_out_b()
  rig.interrupt(:a, :cut, 40)
  rig.run(90)
  cleared = rig.logbook.entries.last_where(entry => entry.event is :alarm_cleared(:a, _))?.at
  expect rig.switches() == [(:b, :alarm(:no_signal)), (:a, :locked_out)]
  expect rig.driver.health(:a) is :waiting

  rig.run(2_400_000)
  expect rig.logbook.entries[0].at + 1 - 2_400_000 == cleared and rig.events() == [:trusted(:a)]
  expect rig.listener.is_unbroken() and rig.listener.garbled <= 60
}

test "a locked-out link only plays the frames that a degraded one lacks" {
  var rig = with_tone_on_locked_out_b()
  rig.simulator.route(:a).cable = :noisy(399)
  rig.run(80_000)
  expect rig.listener.garbled == 200 and rig.listener.is_unbroken()
  expect rig.driver.health(:a) is :degraded
}

// B is locked out but has the calls. A is delivering, but has failed for a burst of errors.
fn calls_on_locked_out_b() -> Rig {
  var rig = with_b_locked_out()
  rig.simulator.route(:a).frames_to_damage = 60
  rig.run(300)
  expect rig.switches() == [(:b, :alarm(:no_frames))] and rig.driver.health(:a) is :failed
  rig
}

const a_is_mended: List<Text> = ["alarm on A cleared: severe errors", "alarm on A cleared: errors"]

test "the calls go back from a locked-out link once the other's failure is over, and no sooner" {
  var rig = calls_on_locked_out_b()
  rig.run(778)
  expect rig.events() == []
  rig.run(1)
  expect rig.story() == a_is_mended + ["switched from B to A: locked out"]
  expect rig.listener.is_flawless()
}

test "the calls go back early if work on the locked-out link breaks it" {
  var rig = calls_on_locked_out_b()
  rig.simulator.route(:b).cable = :cut
  rig.run(100)
  expect rig.switches() == [(:a, :alarm(:no_signal))] and rig.listener.is_flawless()
}

test "the calls stay on a link that's released while it has them" {
  var rig = calls_on_locked_out_b()
  rig.release(:b)
  rig.run(2000)
  expect rig.story() == ["B is released"] + a_is_mended + ["A is trusted again"]
}

test "requests about a locked-out link that has the calls are refused" {
  var rig = calls_on_locked_out_b()
  expect rig.request_switch(:b) fails :locked_out
  expect rig.lock_out(:b) fails :carries_calls
  expect rig.request_test(:b) fails :carries_calls
  expect rig.events() == [] and rig.driver.is_locked_out(:b)
}

test "with both links locked out, the calls only move for a missing frame or after a release" {
  var rig = calls_on_locked_out_b()
  rig.lock_out(:a)
  rig.run(2000)
  expect rig.switches() == []
  rig.simulator.route(:b).frames_to_damage = 1
  rig.run(200)
  expect rig.switches() == [(:a, :missing_frame)]
  rig.release(:b)
  rig.run(1)
  expect rig.switches() == [(:b, :locked_out)] and rig.listener.is_flawless()
}

test "a search waits while a locked-out link has the calls" {
  var rig = calls_on_locked_out_b()
  rig.alter(:a, 8)
  rig.run(2000)
  expect rig.story()
    == ["the links' audio differs"]
      + a_is_mended
      + ["switched from B to A: locked out", "A is trusted again"]
}

test "a jump in the numbers leaves the calls on a locked-out link until it fails" {
  var rig = Rig.settled()
  rig.lock_out(:b)
  rig.simulator.next_number +%= 200
  rig.run(8000)
  expect rig.listener.silent == 200 and rig.realignments() == []
  expect rig.switches() == [(:b, :alarm(:out_of_range))]
  expect rig.answer_to_switch(:a) == "the link has failed"

  rig.simulator.route(:b).cable = :cut
  rig.run(1000)
  expect rig.realignments() == [(:a, 266)]
    and rig.driver.active is :a
    and rig.listener.silent == 200 + 66
}

test "a locked-out link keeps the calls for 74 frames if the other's routine test is due" {
  var rig = Rig.settled(Settings { test_interval: 2000 })
  rig.lock_out(:b)
  rig.run(2000)
  _ = rig.events()
  rig.simulator.route(:a).frames_to_damage = 1
  rig.run(1000)
  times = rig.logbook.entries.map(entry => entry.at)
  expect rig.story() == [
    "switched from A to B: a frame was missing",
    "loopback test of A started",
    "loopback test of A passed",
    "switched from B to A: locked out",
  ]

  expect times[1] == times[0] and times[3] == times[0] + 74 and rig.listener.is_flawless()
}

test "the driver realigns to a locked-out link that's out of range, if the other is cut" {
  var rig = Rig.settled()
  rig.lock_out(:b)
  rig.simulator.route(:b).delay = 200
  rig.run(1000)
  rig.simulator.route(:a).cable = :cut
  rig.run(80_000)
  expect rig.listener.silent == 66 and rig.realignments() is [(:b, _)]
  expect rig.driver.active is :b and rig.driver.is_locked_out(:b)
}

test "a locked-out link that was mended after a failed test takes the calls, if the other is cut" {
  var rig = Rig.settled()
  rig.simulator.route(:b).stuck_bits = 4
  rig.run(1000)
  expect rig.events().has(:test_failed(:b))
  rig.lock_out(:b)
  rig.simulator.route(:b).stuck_bits = 0
  rig.run(1000)
  rig.simulator.route(:a).cable = :cut
  rig.run(80_000)
  expect rig.listener.silent == 0 and rig.listener.is_flawless()
  expect rig.driver.active is :b and rig.driver.is_locked_out(:b)
}

const cables: [Cable; 6] = [:sound, :sound, :cut, :mute, :noisy(1), :noisy(4)]

fn any_route(edit rng: random.Rng) -> Route {
  Route {
    delay: [10, 50, 320, 600][rng.below(4)],
    cable: cables[rng.below(cables.size)],
    loses_probes: rng.below(3) == 0,
  }
}

fn have_both_failed(rig: Rig) -> Bool { Link.all.all(link => rig.driver.health(link) is :failed) }

test "while both links have failed, a driver with a lockout does just what one without does" (
  seed: u32,
) {
  var rng = random.new(seed)
  var free = Rig(10, 50, quick), locked = Rig(10, 50, quick)
  for _ in 0..12 {
    link = Link.all[rng.below(2)]
    route = any_route(edit rng)
    is_stuck = rng.below(5) == 0
    disturb(edit free, link, route, is_stuck)
    disturb(edit locked, link, route, is_stuck)
    for _ in 0..rng.below(400) {
      played = free.step()
      if have_both_failed(free) {
        locked.lock_out(locked.driver.standby())
      } else {
        for side in Link.all { locked.release(side) }
      }

      locked.logbook.entries.clear()
      expect locked.step() == played and locked.events() == free.events()
    }
  }
}

fn disturb(edit rig: Rig, link: Link, route: Route, is_stuck: Bool) {
  rig.request_test(rig.driver.standby()) catch _ {}
  rig.simulator.route(link) = route
  rig.simulator.is_selector_stuck = is_stuck
  rig.logbook.entries.clear()
}
