// The search that follows a mismatch.

import trunks { Settings }
import ../hardware { Cards, Link, Selector }
import ../journal { Journal }
import ../simulator { Simulator }
import ./rig { Listener, Rig, voice }

const b_passes: List<Text> = [
  "the links' audio differs",
  "loopback test of B started",
  "loopback test of B passed",
]

const a_is_caught: List<Text> = [
  "switched from A to B: the links' audio differs",
  "loopback test of A started",
  "loopback test of A failed",
  "alarm on A: failed its loopback test",
]

const a_passes_too: List<Text> = [
  "switched from A to B: the links' audio differs",
  "loopback test of A started",
  "loopback test of A passed",
  "both cards passed, but the links' audio differs",
]

const whole_search: List<Text> =
  b_passes + a_passes_too + ["switched from B to A: both cards passed"]

fn run_until_mismatch(edit rig: Rig) {
  deadline = rig.driver.now + 100
  while not rig.driver.has_mismatch() {
    expect rig.driver.now < deadline
    rig.run(1)
  }
}

test "a bit that sticks in the active card is found, and the calls leave it" {
  var rig = Rig.settled()
  rig.simulator.route(:a).stuck_bits = 4
  rig.run(150)
  expect rig.story() == b_passes + a_is_caught and not rig.driver.has_mismatch()
  expect rig.listener.is_unbroken() and rig.listener.garbled < 50
  expect rig.has_clear_audio(80_000, is_seamless: true)
}

test "a bit that sticks in the standby's card is found without a switch" {
  var rig = Rig.settled()
  rig.simulator.route(:b).stuck_bits = 4
  rig.run(50)
  expect rig.events()
    == [:audio_differs, :test_started(:b), :test_failed(:b), :alarm_raised(:b, :failed_test)]

  rig.run(11_950)
  expect rig.events() == [:test_started(:b), :test_failed(:b)]
  rig.simulator.route(:b).stuck_bits = 0
  rig.run(12_000)
  expect rig.events() == [:test_started(:b), :test_passed(:b), :alarm_cleared(:b, :failed_test)]
  expect rig.listener.is_flawless()
}

test "the search waits for a repaired standby to be trusted" {
  var rig = Rig.settled(Settings { restore_wait: 8000 })
  rig.interrupt(:b, :cut, 100)
  rig.run(1000)
  _ = rig.events()
  rig.simulator.route(:a).stuck_bits = 4
  run_until_mismatch(edit rig)
  rig.run(7000)
  expect rig.story() == b_passes and rig.driver.health(:b) is :waiting
  while rig.driver.health(:b) is :waiting {
    expect rig.driver.active is :a
    rig.run(1)
  }

  expect rig.driver.active is :b
  rig.run(10)
  expect rig.story() == ["B is trusted again"] + a_is_caught and rig.listener.is_unbroken()
}

test "the search waits for a stuck selector, and never tests the card with the calls" {
  var rig = Rig.settled()
  rig.simulator.is_selector_stuck = true
  rig.simulator.route(:a).stuck_bits = 4
  rig.run(8000)
  expect rig.story() == b_passes + ["the selector is stuck"] and rig.driver.has_mismatch()
  rig.simulator.is_selector_stuck = false
  rig.run(1)
  expect rig.driver.active is :b
  rig.run(10)
  expect rig.story() == a_is_caught and rig.listener.is_unbroken()
}

test "a driver that starts with the calls on a faulty card moves them" {
  (settings, frames) = each((Settings {}, 500), (Settings { test_interval: none }, 149))
  var simulator = Simulator(8, 48), numbers = List<Int>()
  simulator.route(:a).stuck_bits = 4
  var rig = Rig.start(simulator, settings)
  for _ in 0..frames {
    if rig.step() is :frame(number) { numbers.push(number) }
  }

  expect rig.driver.active is :b and rig.driver.has_alarm(:a, :failed_test)
  expect numbers.size == frames - 67 and numbers.last() == numbers[0] + numbers.size - 1
}

test "a test that was running when the mismatch began clears no card" {
  var rig = Rig.settled()
  rig.simulator.route(:a).stuck_bits = 4
  rig.run(72)
  rig.request_test(:b)
  rig.run(8)
  expect rig.events() == [:test_started(:b), :audio_differs, :test_passed(:b)]
  rig.run(299)
  expect rig.events() == []
  rig.run(50)
  expect rig.story() == b_passes[1..] + a_is_caught
}

test "an operator's test clears a card too" {
  var rig = Rig.settled()
  rig.request_test(:b)
  rig.simulator.route(:a).stuck_bits = 4
  rig.run(307)
  expect rig.events() == [:test_started(:b), :test_passed(:b), :audio_differs]
  rig.request_test(:b)
  rig.run(50)
  expect rig.story() == b_passes[1..] + a_is_caught
}

test "a test that's abandoned clears no card, and is run again" {
  var rig = Rig.settled()
  rig.simulator.route(:a).stuck_bits = 4
  run_until_mismatch(edit rig)
  rig.simulator.route(:a).delay += 1
  rig.run(300)
  expect rig.events().has(:test_abandoned(:b)) and rig.driver.active is :a
  rig.run(50)
  expect rig.story() == b_passes[1..] + a_is_caught
}

test "an alarm on the active link is the cause of a switch, and the search carries on from there" {
  var rig = Rig.settled()
  rig.simulator.route(:a).stuck_bits = 4
  run_until_mismatch(edit rig)
  rig.run(10)
  rig.interrupt(:a, :cut, 1)
  rig.run(100)
  expect rig.driver.has_alarm(:a, :failed_test) and rig.switches() == [(:b, :alarm(:no_signal))]
}

test "a mismatch that ends takes its search with it" {
  var rig = Rig.settled()
  rig.simulator.is_selector_stuck = true
  rig.alter(:a, 8)
  rig.run(9000)
  rig.simulator.is_selector_stuck = false
  rig.run(1000)
  expect rig.story() == b_passes + ["the selector is stuck", "the links' audio agrees again"]
}

test "if the standby's route is at fault, the calls go back, and the mismatch stands until it's mended" {
  var rig = Rig.settled()
  rig.simulator.route(:b).altered_bits = 4
  rig.run(200)
  expect rig.story() == whole_search and rig.listener.is_unbroken() and rig.listener.garbled < 100
  expect rig.has_clear_audio(80_000, is_seamless: true)
    and rig.events() == []
    and rig.driver.has_mismatch()
  expect Link.all.all(link => rig.driver.health(link) is :healthy)

  rig.simulator.route(:b).altered_bits = 0
  expect rig.has_clear_audio(8000, is_seamless: true) and rig.events() == []
  expect rig.has_clear_audio(100, is_seamless: true)
    and rig.story() == ["the links' audio agrees again"]
}

test "differences that are half a second apart add up, and are searched" {
  var rig = Rig.settled()
  rig.alter(:b, 7)
  rig.run(4000)
  rig.alter(:b, 1)
  rig.run(200)
  expect rig.story() == whole_search and rig.listener.is_flawless()
}

test "if the active route is at fault, the calls go back to it, and an operator can move them" {
  var rig = Rig.settled()
  rig.simulator.route(:a).altered_bits = 4
  rig.run(250)
  expect rig.story() == whole_search
  rig.run(1000)
  rig.request_switch(:b)
  rig.run(1)
  expect rig.listener.is_unbroken() and rig.has_clear_audio(80_000, is_seamless: true)
  expect rig.story() == ["switched from A to B: an operator asked"] and rig.driver.has_mismatch()
}

test "locking out a link whose route is bad keeps the calls off it, but for a damaged frame" {
  var rig = Rig.settled()
  rig.simulator.route(:a).altered_bits = 4
  rig.run(1000)
  rig.request_switch(:b)
  rig.lock_out(:a)
  rig.listener = Listener {}
  rig.simulator.route(:b).frames_to_damage = 1
  rig.run(1000)
  expect rig.driver.active is :b and rig.listener.garbled == 1 and rig.listener.is_unbroken()
}

// B's route is at fault, and both cards have just passed. The calls are still on B.
fn about_to_return() -> Rig {
  var rig = Rig.settled(Settings { restore_wait: 1000 })
  rig.simulator.route(:b).altered_bits = 4
  rig.run(80)
  expect rig.story() == b_passes + a_passes_too
  rig
}

test "the return waits until the first link is trusted, and for a stuck selector" {
  var rig = about_to_return()
  rig.blink(:a)
  rig.run(700)
  expect rig.switches() == [] and rig.driver.health(:a) is :waiting
  rig.simulator.is_selector_stuck = true
  rig.run(200)
  expect rig.events() == [:trusted(:a), :selector_stuck]
  rig.simulator.is_selector_stuck = false
  rig.run(1)
  expect rig.switches() == [(:a, :both_cards_passed)] and rig.listener.is_unbroken()
}

test "the calls only go back once, even if that was for another reason" {
  var rig = about_to_return()
  if each(false, true) { rig.blink(:b) }
  rig.run(1500)
  expect rig.driver.active is :a
  _ = rig.events()
  rig.blink(:a)
  rig.run(1500)
  expect rig.switches() == [(:b, :alarm(:no_signal))] and rig.driver.health(:a) is :healthy
}

test "a mismatch that ends takes its return with it" {
  var rig = about_to_return()
  rig.simulator.route(:b).altered_bits = 0
  rig.simulator.is_selector_stuck = true
  rig.run(8200)
  rig.simulator.is_selector_stuck = false
  rig.run(100)
  expect rig.events() == [:selector_stuck, :audio_agrees]
}

test "a request that moves nothing doesn't stop the return" {
  var rig = about_to_return()
  rig.request_switch(:b)
  expect rig.request_switch(:a) fails :not_aligned
  rig.simulator.is_selector_stuck = true
  rig.run(100)
  expect rig.request_switch(:a) fails :selector_stuck
  rig.simulator.is_selector_stuck = false
  rig.run(1)
  expect rig.switches() == [(:a, :both_cards_passed)]
}

// A's route is at fault, and the search is waiting for B to rest after a test.
fn about_to_search() -> Rig {
  var rig = Rig.settled(Settings { restore_wait: 0 })
  rig.request_test(:b)
  rig.simulator.route(:a).altered_bits = 4
  rig.run(100)
  expect rig.events() == [:test_started(:b), :test_passed(:b), :audio_differs]
  rig
}

test "an operator's switches before the search's own stop neither the search nor the return" {
  var rig = about_to_search()
  rig.request_switch(:b)
  rig.request_switch(:a)
  rig.run(1000)
  expect rig.story()[2..] == whole_search[1..] and rig.driver.active is :a
}

test "the return is to where the search took the calls from, and not where the mismatch began" {
  var rig = about_to_search()
  rig.blink(:a)
  rig.run(700)
  expect rig.switches()
    == [(:b, :alarm(:no_signal)), (:a, :audio_differs), (:b, :both_cards_passed)]
}

test "if the search never moved the calls, there's no return, then or later" {
  var rig = about_to_search()
  rig.simulator.is_selector_stuck = true
  rig.run(400)
  rig.simulator.is_selector_stuck = false
  rig.blink(:a)
  rig.run(700)
  expect rig.logbook.entries.any(entry => entry.event is :both_cards_passed)
  expect rig.switches() == [(:b, :alarm(:no_signal))]
}

test "an operator's switch after the search's own stops the return" {
  var rig = about_to_search()
  rig.run(243)
  expect rig.driver.is_under_test(:a)

  // A damaged frame on B ends A's test and sends the calls back, and the selector holds them there.
  rig.simulator.route(:b).frames_to_damage = 1
  rig.run(26)
  rig.simulator.is_selector_stuck = true
  rig.run(100)
  rig.simulator.is_selector_stuck = false
  rig.request_switch(:b)
  rig.run(1000)
  expect rig.logbook.entries.last()?.event == :both_cards_passed
  expect rig.switches() == [(:b, :audio_differs), (:a, :missing_frame), (:b, :operator)]
}

test "a mismatch is recorded in a lockout, and searched after the release" {
  var rig = Rig.settled()
  rig.lock_out(:b)
  rig.simulator.route(:b).altered_bits = 4
  rig.run(4000)
  expect rig.story() == ["B is locked out", "the links' audio differs"]
  expect rig.driver.has_mismatch() and rig.listener.is_flawless()

  rig.release(:b)
  rig.run(150)
  expect rig.story() == ["B is released"] + whole_search[1..] and rig.listener.is_unbroken()
}

test "an operator's test clears a locked-out card, but the calls only move after the release" {
  var rig = Rig.settled()
  rig.lock_out(:b)
  rig.simulator.route(:a).stuck_bits = 4
  run_until_mismatch(edit rig)
  rig.request_test(:b)
  rig.run(2000)
  expect rig.story() == ["B is locked out"] + b_passes
  rig.release(:b)
  rig.run(20)
  expect rig.story() == ["B is released"] + a_is_caught and rig.listener.is_unbroken()
}

test "the return waits for a release" {
  var rig = about_to_return()
  rig.lock_out(:a)
  rig.run(2000)
  expect rig.switches() == []
  rig.release(:a)
  rig.run(1)
  expect rig.switches() == [(:a, :both_cards_passed)] and rig.listener.is_unbroken()
}

// Runs for 80,000 frames after a release, and expects a search to take the calls away and back.
fn expect_round_trip(edit rig: Rig) {
  home = rig.driver.active.label
  away = rig.driver.standby().label
  _ = rig.events()
  rig.listener = Listener { last: rig.listener.last }
  rig.run(150)
  expect rig.story() == [
    "loopback test of {away} started",
    "loopback test of {away} passed",
    "switched from {home} to {away}: the links' audio differs",
    "loopback test of {home} started",
    "loopback test of {home} passed",
    "both cards passed, but the links' audio differs",
    "switched from {away} to {home}: both cards passed",
  ]

  rig.run(80_000 - 150)
  expect rig.events() == [] and rig.listener.garbled < 100 and rig.listener.silent == 0
}

test "after a release, a search returns the calls to the link that an operator has just chosen" {
  var rig = Rig.settled()
  rig.lock_out(:b)
  rig.simulator.route(:a).altered_bits = 4
  rig.run(8000)
  rig.release(:b)
  rig.request_switch(:b)
  expect_round_trip(edit rig)
}

test "after a release, a search returns the calls to the link that the lockout kept them on" {
  set_time_limit(120s)
  var rig = Rig.settled()
  rig.lock_out(:b)
  rig.simulator.route(:a).cable = :cut
  rig.run(1000)
  rig.simulator.route(:b).altered_bits = 4
  rig.run(1000)
  rig.simulator.route(:a).cable = :sound
  release_at = rig.driver.now + 2_401_000
  run_until_mismatch(edit rig)
  expect rig.driver.active is :b
  rig.run(release_at - rig.driver.now)
  expect rig.driver.active is :a
  rig.release(:b)
  expect_round_trip(edit rig)
}

test "a failed test that doesn't explain a mismatch ends it, and leaves the calls on the bad route" {
  var rig = Rig.settled()
  rig.simulator.route(:b).altered_bits = 4
  rig.simulator.route(:a).loses_probes = true
  rig.run(4000)
  expect rig.story() == b_passes + a_is_caught and rig.listener.garbled == 3934
  expect rig.driver.active is :b and rig.driver.health(:b) is :healthy
  expect not rig.driver.has_mismatch() and rig.answer_to_switch(:a) == "the link has failed"
}

// Runs without the rig's listener, who would take the far end's silence for lost frames. Returns
// how many of the frames were played from B.
fn run_unheard(edit rig: Rig, frames: Int, is_silent: Bool) -> Int {
  var frames_on_b = 0
  for n in 0..frames {
    rig.simulator.send(if is_silent { hardware.silence } else { voice(n) })
    played = with Cards, Selector = edit rig.simulator, Journal = edit rig.logbook {
      rig.driver.service()
    }

    expect played is :frame(_)
    if rig.driver.active is :b { frames_on_b += 1 }
  }

  frames_on_b
}

test "a quiet second ends a mismatch, and the next sound starts a new search" {
  var rig = Rig.settled()
  rig.simulator.route(:b).altered_bits = 4
  expect run_unheard(edit rig, 4000, is_silent: false) == 74 and rig.story() == whole_search
  expect run_unheard(edit rig, 12_000, is_silent: true) == 0
  expect rig.story() == ["the links' audio agrees again"]
  expect run_unheard(edit rig, 4000, is_silent: false) == 74 and rig.story() == whole_search
}
