import trunks { Settings }
import ../simulator { Simulator }
import ./rig { Rig, quick }

test "an operator can switch at every frame, and nobody hears it" {
  var rig = Rig(127, each(0, 126, 127, 254), Settings { max_skew: 127 })
  for _ in 0..600 {
    to = rig.driver.standby()
    rig.request_switch(to)
    rig.run(1)
    expect rig.simulator.selected == to and rig.switches() == [(to, :operator)]
  }

  expect rig.listener.is_flawless()
}

test "switching changes nothing that's heard while the far end uses some numbers again" {
  (a, b) = each((10, 50), (50, 10))
  reused = each(u16(1), 10, 30, 64)
  var still = Rig(a, b), switched = Rig(a, b)
  still.simulator.next_number -%= reused
  switched.simulator.next_number -%= reused
  for _ in 0..200 {
    if switched.driver.is_aligned() { switched.request_switch(switched.driver.standby()) }
    expect switched.step() == still.step() and switched.simulator.heard == still.simulator.heard
  }

  expect switched.listener.repeated == 0 and switched.listener.skipped == reused
}

test "asking for the link that has the calls does nothing" {
  var rig = Rig(10, 50)
  rig.request_switch(:a)
  expect rig.events() == [] and rig.driver.active is :a
}

test "an operator can't move the calls to a failed link" {
  var rig = Rig(10, 50, quick)
  rig.simulator.route(:b).cable = each(:cut, :mute, :noisy(2))
  rig.run(400)
  expect rig.request_switch(:b) fails :link_failed
  expect rig.simulator.selected is :a and rig.switches() == []
}

test "a link that was cut since the last frame is refused too" {
  var rig = Rig(10, 50)
  rig.simulator.route(:b).cable = :cut
  expect rig.request_switch(:b) fails :link_failed
}

test "a link that has gone quiet is refused before its alarm is raised" {
  var rig = Rig(10, 20)
  rig.simulator.route(:b).cable = :mute
  rig.run(each(1, 16))
  expect not rig.driver.is_aligned()
  expect rig.request_switch(:b) fails :not_aligned
}

test "a degraded link is refused" {
  var rig = Rig(10, 50, quick)
  rig.simulator.route(:b).frames_to_damage = 4
  rig.run(100)
  expect rig.request_switch(:b) fails :link_degraded
}

test "a repaired link is refused until its wait is over" {
  var rig = Rig(10, 50, quick)
  rig.blink(:b)
  rig.run(778)
  expect rig.request_switch(:b) fails :not_yet_trusted
  rig.run(1)
  expect rig.request_switch(:b) succeeds
}

test "a link is refused until a frame that it lacks has been played" {
  var rig = Rig(10, 50)
  rig.simulator.route(:b).frames_to_damage = 1
  rig.run(25)
  expect rig.request_switch(:b) fails :not_aligned
  rig.run(1)
  expect rig.request_switch(:b) succeeds
}

test "nothing is aligned before the audio has started" {
  var rig = Rig.start(Simulator(10, 50))
  rig.run(each(0, 30))
  expect rig.request_switch(:b) fails :not_aligned
}

test "an operator is told if the selector is stuck" {
  var rig = Rig(10, 50)
  rig.simulator.is_selector_stuck = true
  expect rig.request_switch(:b) fails :selector_stuck
  expect rig.events() == [:selector_stuck] and rig.driver.active is :a
}
