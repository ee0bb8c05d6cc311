// The active link gets a fault while the standby is locked out.

import ../simulator { Route }
import ./rig { Listener, Rig, quick }

fn with_b_locked_out() -> Rig {
  var rig = Rig.settled(quick)
  rig.lock_out(:b)
  _ = rig.events()
  rig
}

// B is delivering in range, but has failed its test.
fn with_faulty_b_locked_out() -> Rig {
  var rig = with_b_locked_out()
  rig.simulator.route(:b).loses_probes = true
  rig.request_test(:b)
  rig.run(200)
  expect rig.events().has(:test_failed(:b))
  rig
}

test "a locked-out link doesn't get the calls just for being the healthier one" {
  var rig = with_b_locked_out()

  // The signal goes between two ticks, so A gets an alarm but lacks no frame.
  rig.send()
  rig.simulator.route(:a).cable = :cut
  _ = rig.service()
  rig.simulator.route(:a).cable = :sound
  rig.run(500)
  expect rig.switches() == [] and rig.driver.health(:a) is :waiting
  rig.release(:b)
  rig.run(1)
  expect rig.switches() == [(:b, :not_yet_trusted)] and rig.listener.is_flawless()
}

test "a working link that's locked out takes the calls at the first frame that the other lacks" {
  var rig = with_b_locked_out()
  if each(false, true) { rig.blink(:b) }
  rig.simulator.route(:a).cable = each(:cut, :mute)
  rig.run(65)
  expect rig.switches() == []
  rig.run(1)
  expect rig.driver.active is :b and rig.driver.is_locked_out(:b)
  rig.run(1000)
  expect rig.switches().size == 1 and rig.listener.is_flawless()
}

test "a locked-out link that has failed gets no calls until its release" {
  var rig = with_faulty_b_locked_out()
  rig.simulator.route(:a).cable = :cut
  rig.run(1000)
  expect rig.switches() == [] and rig.listener.silent == 1000 - 65
  rig.release(:b)
  rig.run(1)
  expect rig.switches() == [(:b, :alarm(:no_signal))]
}

test "the driver doesn't realign to a locked-out link until its release" {
  var rig = with_b_locked_out()
  rig.simulator.route(:b).delay = 200
  rig.run(400)
  _ = rig.events()
  rig.simulator.route(:a).cable = :cut
  rig.run(1000)
  expect rig.story() == ["alarm on A: no signal", "alarm on A: no frames"]
  rig.release(:b)
  rig.run(100)
  expect rig.events().has(:realigned(:b, -126)) and rig.driver.active is :b
}

test "the driver realigns to the active link, although a failed one that's locked out has frames" {
  var rig = with_faulty_b_locked_out()
  rig.simulator.route(:a) = Route { delay: 200 }
  rig.run(500)
  expect rig.logbook.entries.count(entry => entry.event is :realigned(:a, _)) == 1
  rig.listener = Listener {}
  rig.run(1000)
  expect rig.switches() == [] and rig.listener.is_flawless() and rig.listener.heard == 1000
}

test "the calls stay off a locked-out link when the far end restarts its numbering" {
  var rig = with_b_locked_out()
  rig.simulator.next_number +%= 5000
  rig.run(500)
  rig.listener = Listener {}
  rig.run(1500)
  expect rig.switches() == [] and rig.listener.is_flawless() and rig.listener.heard == 1500
}
