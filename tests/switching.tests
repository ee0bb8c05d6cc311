import trunks { Settings }
import ../hardware { Link }
import ../journal { Switch }
import ../simulator { Cable, Simulator }
import ./rig { Rig, quick }

test "nobody hears the active link fail, at any skew or frame number" {
  cable = each(Cable.cut, :mute, :noisy(1))
  first_number = each(u16(0), 64_800)
  for skew in -127..=127 {
    var simulator = Simulator(127, 127 + skew)
    simulator.next_number = first_number
    var rig = Rig.start(simulator, Settings { max_skew: 127 })
    rig.run(400)
    rig.simulator.route(:a).cable = cable
    rig.run(300)
    expect rig.listener.is_flawless() and rig.switches().size == 1
  }
}

test "a switch is recorded with its time, its first frame and its cause" {
  var rig = Rig(10, 50)
  first_frame = rig.simulator.next_number - 10
  rig.simulator.route(:a).cable = :cut
  rig.run(200)
  entry = rig.logbook.entries[2]
  expect entry.event == :switched(Switch { to: :b, first_frame, cause: :alarm(:no_signal) })
  expect entry.at == 400 + 65
}

test "each link covers the other's damaged frames" {
  var rig = Rig(10, 50)
  for link in Link.all {
    rig.simulator.route(link).frames_to_damage = 1
    rig.run(200)
  }

  expect rig.switches() == [(:b, :missing_frame), (:a, :missing_frame)]
  expect rig.listener.is_flawless()
}

test "a cut link's stored frames are used up before it's left" {
  var rig = Rig(10, 50)
  rig.simulator.route(:a).cable = :cut
  rig.simulator.route(:b).frames_to_damage = 1
  rig.run(200)
  expect rig.listener.is_flawless() and rig.driver.active is :b
}

test "a link with an alarm is left before its bad frames are due" {
  var rig = Rig(10, 50, quick)
  rig.simulator.route(:a).frames_to_damage = 4
  rig.run(4)
  expect rig.switches() == [(:b, :alarm(:errors))]
}

test "a link with an alarm keeps the calls until the other is aligned" {
  var rig = Rig(10, 50, quick)
  rig.simulator.route(:a).frames_to_damage = 4
  rig.simulator.route(:b).frames_to_damage = 1
  rig.run(26)
  expect rig.driver.health(:a) is :degraded and rig.switches() == []
  rig.run(1)
  expect rig.switches() == [(:b, :alarm(:errors))]
}

test "the calls don't go to a failed link, even for a frame that only it has" {
  var rig = Rig(10, 10)
  rig.simulator.route(:a).frames_to_damage = 1
  rig.run(10)
  rig.simulator.route(:b).cable = :cut
  rig.run(200)
  expect rig.switches() == [] and rig.listener.silent == 1
}

test "if both links have failed, each frame comes from whichever has it" {
  var rig = Rig(10, 11, quick)
  rig.simulator.route(:a).cable = :noisy(3)
  rig.run(300)
  rig.simulator.route(:b).cable = :noisy(3)
  rig.run(1000)
  expect rig.driver.health(:a) is :failed and rig.driver.health(:b) is :failed
  rig.listener.silent = 0
  rig.run(1000)
  expect rig.listener.silent == 0
}

test "the calls stay where they are after a repair" {
  var rig = Rig(10, 50, quick)
  rig.blink(:a)
  rig.run(2000)
  expect rig.driver.health(:a) is :healthy and rig.switches() == [(:b, :alarm(:no_signal))]
}

test "a link that isn't trusted yet stands in for one missing frame, and no longer" {
  var rig = Rig(10, 50, quick)
  rig.blink(:b)
  rig.simulator.route(:a).frames_to_damage = 1
  rig.run(66)
  expect rig.switches() == [(:b, :missing_frame)]
  rig.run(1)
  expect rig.switches() == [(:a, :not_yet_trusted)] and rig.listener.is_flawless()
}

test "a link that isn't trusted yet takes the calls if the other is cut" {
  var rig = Rig(10, 50, quick)
  rig.blink(:b)
  rig.simulator.route(:a).cable = :cut
  rig.run(200)
  expect rig.switches() == [(:b, :alarm(:no_signal))] and rig.listener.is_flawless()
}

test "if the selected link is down from the start, the other is used" {
  var simulator = Simulator(10, 500)
  simulator.route(:a).cable = :cut
  var rig = Rig.start(simulator)
  rig.run(200)
  expect rig.switches() == [(:b, :alarm(:no_signal))] and rig.listener.is_flawless()
}

test "a stuck selector is reported once, and tried until it moves" {
  var rig = Rig(10, 50)
  rig.simulator.is_selector_stuck = true
  rig.simulator.route(:a).cable = :cut
  rig.run(100)
  expect rig.events().count(event => event is :selector_stuck) == 1
  expect rig.driver.is_selector_stuck and rig.driver.active is :a
  rig.simulator.is_selector_stuck = false
  expect rig.step() is :frame(_)
  expect rig.switches() == [(:b, :alarm(:no_signal))] and not rig.driver.is_selector_stuck
}
