import trunks { Settings }
import ../journal { Event }
import ./rig { Rig, quick }

test "a sound standby passes its test in 1 ms, with no alarm and no break in the audio" {
  var rig = Rig(50, each(10, 50, 114))
  rig.request_test(:b)
  rig.run(8)
  expect rig.events() == [:test_started(:b), :test_passed(:b)] and not rig.driver.is_aligned()
  rig.run(200)
  expect rig.events() == [] and rig.driver.is_aligned() and rig.listener.is_flawless()
}

test "the link that carries the calls can't be tested" {
  var rig = Rig(10, 50)
  rig.request_switch(each(:a, :b))
  expect rig.request_test(rig.driver.active) fails :carries_calls
}

test "a link that's being tested can't take the calls, or a second test" {
  var rig = Rig(10, 50)
  rig.request_test(:b)
  expect rig.request_switch(:b) fails :under_test
  expect rig.request_test(:b) fails :under_test
  rig.run(8)
  expect rig.request_switch(:b) fails :not_aligned
}

test "the standby isn't tested while the active link is in trouble" {
  var rig = Rig(10, 50)
  rig.simulator.route(:a).cable = :cut
  rig.run(each(0, 1, 30))
  expect rig.request_test(:b) fails :standby_needed
}

test "the standby isn't tested once the active link has gone quiet, even before its alarm" {
  var rig = Rig(10, 20)
  rig.simulator.route(:a).cable = :mute
  rig.run(each(1, 10))
  expect rig.request_test(:b) fails :standby_needed
}

test "a test is abandoned in the frame that the active link goes quiet" {
  var rig = Rig(10, 12)
  rig.request_test(:b)
  rig.simulator.route(:a).cable = :mute
  rig.run(1)
  expect rig.events() == [:test_started(:b), :test_abandoned(:b)]
  rig.run(200)
  expect rig.driver.active is :b and rig.listener.is_flawless()
}

test "a faulty card fails its link, until a later test passes and the wait is over" {
  var rig = Rig(10, 50, quick)
  edit route = rig.simulator.route(:b)
  if each(true, false) { route.stuck_bits = 0x40 } else { route.loses_probes = true }
  rig.request_test(:b)
  rig.run(100)
  expect rig.events() == [:test_started(:b), :test_failed(:b), :alarm_raised(:b, :failed_test)]
  expect rig.request_switch(:b) fails :link_failed

  rig.simulator.route(:b).stuck_bits = 0
  rig.simulator.route(:b).loses_probes = false
  rig.run(8100)
  expect rig.events() == [:test_started(:b), :test_passed(:b), :alarm_cleared(:b, :failed_test)]
  expect rig.request_switch(:b) fails :not_yet_trusted
  rig.run(1000)
  expect rig.request_switch(:b) succeeds
  expect rig.listener.is_flawless()
}

test "a test whose probes don't return fails after 3 ms, and is run again a second later" {
  var rig = Rig(10, 50, Settings { test_interval: none })
  rig.simulator.route(:b).loses_probes = true
  rig.request_test(:b)
  rig.run(23)
  expect rig.events() == [:test_started(:b)]
  rig.run(1)
  expect rig.events() == [:test_failed(:b), :alarm_raised(:b, :failed_test)]
  rig.run(7999)
  expect rig.events() == []
  rig.run(1)
  expect rig.events() == [:test_started(:b)]
}

test "a faulty card is tested again while the active link's frames arrive just as they're due" {
  var rig = Rig(10, 50, quick)
  rig.simulator.route(:b).loses_probes = true
  rig.request_test(:b)
  rig.run(100)
  expect rig.driver.has_alarm(:b, :failed_test)

  rig.simulator.route(:a).delay = 10 + 65
  rig.simulator.route(:b).loses_probes = false
  rig.run(9200)
  expect rig.driver.health(:b) is :healthy and rig.listener.is_flawless()
}

test "routine tests follow the standby" {
  var rig = Rig(10, 50, Settings { test_interval: 1000 })
  rig.run(900)
  expect rig.events() == [:test_started(:b), :test_passed(:b)]
  rig.request_switch(:b)
  rig.run(100)
  expect rig.events()[1..] == [:test_started(:a), :test_passed(:a)]
  expect rig.listener.is_flawless()
}

test "a cut during a test loses nothing if the standby is the slower link" {
  var rig = Rig(10, 50)
  rig.request_test(:b)
  rig.run(each(0..7))
  rig.simulator.route(:a).cable = :cut
  rig.run(200)
  expect rig.events().has(:test_abandoned(:b))
  expect rig.driver.active is :b and rig.listener.is_flawless()
}

test "a cut near a test of the faster link loses only the frames that the test covered" {
  var rig = Rig(50, 10)
  rig.request_test(:b)
  frames_before_cut = each(0, 3, 8, 40, 45, 48)
  rig.run(frames_before_cut)
  rig.simulator.route(:a).cable = :cut
  rig.run(200)

  // B missed the frames that A would have delivered from 40 frames after the test began.
  missed = min(frames_before_cut + 1, 8)
  lost = min(missed, 40 + missed - frames_before_cut)
  expect rig.listener.silent == lost and rig.listener.repeated == 0 and rig.driver.active is :b
}

test "a new driver ends a loopback that the last one left" {
  var rig = Rig(10, 50)
  rig.request_test(:b)
  var next = Rig.start(rig.simulator)
  next.run(400)
  expect not next.simulator.is_looped(:b) and next.driver.is_aligned()
}

test "routine tests at the shortest interval raise no alarm, and let the links align in between" {
  var rig = Rig.settled(Settings { test_interval: 1 })
  var has_aligned = false, tests = 0
  for _ in 0..8000 {
    rig.run(1)
    if rig.driver.is_aligned() { has_aligned = true }
    for entry in replace(edit rig.logbook.entries, []) {
      expect entry.event is :test_started(:b) | :test_passed(:b)
      if entry.event is :test_started(_) {
        expect replace(edit has_aligned, false)
        tests += 1
      }
    }
  }

  expect tests >= 8000 / 308 and rig.listener.is_flawless()
}

test "a request for a test every 9 frames raises no alarm" {
  var rig = Rig(8, 48)
  for _ in 0..900 {
    rig.request_test(:b) catch _ {}
    rig.run(9)
  }

  expect rig.events().all(event => event is :test_started(:b) | :test_passed(:b))
}

test "a link isn't tested for 300 frames after its last test, however that ended" {
  var rig = Rig.settled()
  ending = each(Event.test_passed(:b), :test_failed(:b), :test_abandoned(:b))
  if ending is :test_failed(_) { rig.simulator.route(:b).stuck_bits = 4 }
  if ending is :test_abandoned(_) { rig.simulator.route(:a).delay += 1 }
  rig.request_test(:b)
  while rig.driver.is_under_test(:b) { rig.run(1) }
  expect rig.events().has(ending)

  frames_since = each(1, 100, 299, 300, 400)
  rig.run(frames_since - 1)
  expect rig.answer_to_test(:b) == match frames_since {
    1 if ending is :test_abandoned(_) => "the other link isn't fit to carry the calls alone"
    1..=299 => "the link was tested too recently"
    else => "granted"
  }
}
