import trunks { Settings }
import ../hardware { Link, Selector }
import ../simulator { Simulator }
import ./rig { Rig }

test "the difference in delay is measured, even if it's too large to absorb" {
  (a, b) = each((0, 0), (10, 50), (50, 10), (0, 4000), (4000, 0))
  expect Rig(a, b).driver.skew() == b - a
}

test "there's no skew while a link is down" {
  var rig = Rig(10, 50)
  rig.simulator.route(each(:a, :b)).cable = :mute
  rig.run(20)
  expect rig.driver.skew() is none and not rig.driver.is_aligned()
}

test "links align if either is up to max_skew slower" {
  max_skew = each(0, 1, 64, 127)
  rig = Rig(200, 200 + each(-max_skew, 0, max_skew), Settings { max_skew })
  expect rig.driver.is_aligned() and rig.listener.is_flawless()
  expect rig.latency() == 200 + max_skew + 1
}

test "a link that's too slow or too fast for the memory isn't aligned" {
  rig = Rig(200, 200 + each(-128, 128), Settings { max_skew: 127 })
  expect not rig.driver.is_aligned() and rig.listener.is_flawless()
}

test "the links aren't aligned while either lacks a frame that's still to be played" {
  var rig = Rig(10, 10)
  rig.simulator.route(each(:a, :b)).frames_to_damage = 1
  for _ in 0..65 {
    rig.run(1)
    expect not rig.driver.is_aligned()
  }

  rig.run(1)
  expect rig.driver.is_aligned()
}

test "the audio carries on as the frame numbers wrap around" {
  var simulator = Simulator(10, 50)
  simulator.next_number = 65_000
  var rig = Rig.start(simulator)
  rig.run(1000)
  expect rig.listener.is_flawless() and rig.driver.is_aligned() and rig.driver.skew() == 40
}

test "a driver that's called late catches up from the cards' queues" {
  var rig = Rig(10, 50)
  for _ in 0..50 {
    for _ in 0..16 { rig.send() }
    for _ in 0..16 { _ = rig.service() }
    expect rig.driver.is_aligned() and rig.driver.skew() == 40
  }

  expect rig.listener.is_flawless()
}

test "a frame that neither link delivers is reported, and played as silence" {
  var rig = Rig(10, 10)
  number = rig.simulator.next_number - 10
  rig.simulator.route(:a).frames_to_damage = 1
  rig.simulator.route(:b).frames_to_damage = 1
  rig.run(64)
  expect rig.step() == :frame(number - 1)
  expect rig.step() == :lost(number)
  expect rig.step() == :frame(number + 1)
}

test "the driver starts on the link that the selector has" {
  var simulator = Simulator(10, 50)
  _ = with Selector = edit simulator { Selector.select(:b) }
  var rig = Rig.start(simulator)
  expect rig.step() is :nothing
  rig.run(200)
  expect rig.driver.active is :b and rig.listener.is_flawless()
}

test "the timing comes from the selected link if both deliver" {
  (selected, delay) = each((Link.a, 10), (Link.b, 50))
  var simulator = Simulator(10, 50)
  _ = with Selector = edit simulator { Selector.select(selected) }
  var rig = Rig.start(simulator)
  rig.run(200)
  expect rig.latency() == delay + 65
}
