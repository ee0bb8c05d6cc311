import ../simulator { Simulator }
import ./rig { Rig, quick }

test "sound links raise no alarm" {
  var rig = Rig(10, each(0, 10, 74))
  expect rig.events() == [] and rig.driver.health(:a) is :healthy
}

test "a cut raises an alarm in the same frame" {
  var rig = Rig(10, 50)
  rig.simulator.route(:b).cable = :cut
  rig.run(1)
  expect rig.logbook.entries[0].at == 400
  expect rig.events() == [:alarm_raised(:b, :no_signal)] and rig.driver.health(:b) is :failed
}

test "a link with a signal but no frames fails after 2 ms" {
  var rig = Rig(10, 50)
  rig.simulator.route(:b).cable = :mute
  rig.run(16)
  expect rig.events() == []
  rig.run(1)
  expect rig.events() == [:alarm_raised(:b, :no_frames)] and rig.driver.health(:b) is :failed
}

test "a link that's out of range has failed" {
  var rig = Rig(10, 500)
  expect rig.events() == [:alarm_raised(:b, :out_of_range)] and rig.driver.health(:b) is :failed
}

test "a few errors degrade a link, and many fail it" {
  var rig = Rig(10, 50, quick)
  rig.simulator.route(:b).cable = :noisy(49)
  rig.run(1000)
  expect rig.events() == [:alarm_raised(:b, :errors)] and rig.driver.health(:b) is :degraded
  rig.simulator.route(:b).cable = :noisy(4)
  rig.run(1000)
  expect rig.events() == [:alarm_raised(:b, :severe_errors)] and rig.driver.health(:b) is :failed
  rig.simulator.route(:b).cable = :sound
  rig.run(1000)
  expect rig.events() == [:alarm_cleared(:b, :severe_errors), :alarm_cleared(:b, :errors)]
}

test "a flickering signal raises one alarm" {
  var rig = Rig(10, 50)
  for _ in 0..20 {
    rig.interrupt(:b, :cut, 1)
    rig.run(79)
  }

  expect rig.events() == [:alarm_raised(:b, :no_signal)]
  rig.run(1)
  expect rig.events() == [:alarm_cleared(:b, :no_signal)]
}

test "a repaired link is trusted after the whole wait, which a new fault starts again" {
  var rig = Rig(10, 50, quick)
  for _ in 0..2 {
    rig.interrupt(:b, :cut, 1)
    rig.run(79 + 999)
    expect rig.events() == [:alarm_raised(:b, :no_signal), :alarm_cleared(:b, :no_signal)]
    expect rig.driver.health(:b) is :waiting
  }

  rig.run(1)
  expect rig.events() == [:trusted(:b)] and rig.driver.health(:b) is :healthy
}

test "with no frames from the start, both links fail and nothing is played" {
  var simulator = Simulator(10, 50)
  simulator.route(:a).cable = :mute
  simulator.route(:b).cable = :mute
  var rig = Rig.start(simulator)
  rig.run(100)
  expect rig.step() is :nothing
  expect rig.events() == [:alarm_raised(:a, :no_frames), :alarm_raised(:b, :no_frames)]
}
