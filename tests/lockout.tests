// Locking a link out for maintenance, while the other one carries the calls.

import trunks { Settings }
import ../hardware { Link }
import ./rig { Rig }

fn locked_out_links(rig: Rig) -> List<Link> {
  Link.all.filter(link => rig.driver.is_locked_out(link))
}

test "only the standby can be locked out, and it's refused the calls until it's released" {
  var rig = Rig.settled()
  expect rig.lock_out(:a) fails :carries_calls
  rig.lock_out(:b)
  rig.lock_out(:b)
  rig.release(:a)
  expect rig.story() == ["B is locked out"] and locked_out_links(rig) == [:b]
  rig.run(100)
  expect rig.answer_to_switch(:b) == "the link is locked out"

  rig.release(:b)
  expect rig.story() == ["B is released"] and locked_out_links(rig) == []
  rig.run(100)
  expect rig.driver.active is :a and rig.answer_to_switch(:b) == "granted"
  rig.run(100)
  expect rig.listener.is_flawless()
}

test "a test that's running goes on through a lockout" {
  var rig = Rig.settled()
  rig.request_test(:b)
  rig.run(2)
  rig.lock_out(:b)
  expect rig.request_switch(:b) fails :locked_out
  rig.run(10)
  expect rig.events() == [:test_started(:b), :locked_out(:b), :test_passed(:b)]
  expect rig.listener.is_flawless()
}

test "a locked-out link's alarms and wait go on, and a release doesn't shorten the wait" {
  var rig = Rig.settled(Settings { restore_wait: 8000 })
  rig.lock_out(:b)
  rig.simulator.route(:b).cable = :cut
  rig.run(1000)
  expect rig.story() == ["B is locked out", "alarm on B: no signal", "alarm on B: no frames"]
  expect rig.request_switch(:b) fails :locked_out

  rig.simulator.route(:b).cable = :sound
  rig.run(4000)
  rig.release(:b)
  expect rig.answer_to_switch(:b) == "the link is still waiting after a repair"
  rig.run(4000)
  expect not rig.events().has(:trusted(:b))
  rig.run(100)
  expect rig.story() == ["B is trusted again"] and rig.answer_to_switch(:b) == "granted"
  rig.run(100)
  expect rig.listener.is_flawless()
}

test "a new driver remembers no lockout" {
  var rig = Rig.settled()
  rig.lock_out(:b)
  rig.restart()
  expect locked_out_links(rig) == []
  rig.run(100)
  expect rig.events() == [:test_started(:b), :test_passed(:b)]
}

test "a locked-out link gets no routine test until its release, but an operator may test it" {
  var rig = Rig.settled(Settings { test_interval: 2000 })
  rig.lock_out(:b)
  rig.run(10_000)
  expect rig.events() == [:locked_out(:b)]
  rig.request_test(:b)
  rig.run(10)
  expect rig.events() == [:test_started(:b), :test_passed(:b)]
  rig.run(10_000)
  expect rig.events() == []

  rig.release(:b)
  rig.run(1)
  expect rig.events() == [:released(:b), :test_started(:b)] and rig.listener.is_flawless()
}

test "a locked-out link isn't tested again after a failed test until its release" {
  var rig = Rig.settled()
  rig.simulator.route(:b).stuck_bits = 4
  rig.run(100)
  expect rig.events().has(:test_failed(:b))
  rig.lock_out(:b)
  rig.simulator.route(:b).stuck_bits = 0
  rig.run(24_000)
  expect rig.events() == [:locked_out(:b)] and rig.driver.health(:b) is :failed

  rig.release(:b)
  rig.run(100)
  expect rig.events().has(:test_passed(:b)) and rig.driver.health(:b) is :waiting
  expect rig.listener.is_flawless()
}

test "a new driver's first test waits for a release" {
  var rig = Rig.settled()
  rig.restart()
  rig.lock_out(:b)
  rig.run(1000)
  rig.release(:b)
  rig.run(10)
  expect rig.events() == [:locked_out(:b), :released(:b), :test_started(:b), :test_passed(:b)]
}

test "a release doesn't shorten a link's rest between tests" {
  var rig = Rig.settled(Settings { test_interval: 1 })
  rig.lock_out(:b)
  rig.run(400)
  rig.request_test(:b)
  rig.run(8)
  expect rig.events().last() == :test_passed(:b) and rig.request_test(:b) fails :tested_recently
  rig.release(:b)
  rig.run(299)
  expect rig.events() == [:released(:b)]
  rig.run(1)
  expect rig.events() == [:test_started(:b)]
}
