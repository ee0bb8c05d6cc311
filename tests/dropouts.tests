// A link that drops out too briefly to be failed for that, and whose card counts no errors.

import trunks { ErrorLimits, Settings }
import ../hardware { Link }
import ../journal { Alarm }
import ../simulator { Cable }
import ./rig { Rig }

// Any error at all raises an alarm.
const strict = Settings { error_limits: ErrorLimits { degraded: 1 } }

fn settled_rig(settings: Settings = Settings {}) -> Rig {
  var rig = Rig(8, 48, settings)
  rig.run(600)
  rig
}

fn interrupt(edit rig: Rig, link: Link, cable: Cable, ticks: Int) {
  rig.simulator.route(link).cable = cable
  rig.run(ticks)
  rig.simulator.route(link).cable = :sound
}

fn alarms_on(rig: Rig, link: Link) -> List<Alarm> {
  rig.logbook.entries.filter_map(entry => {
    if entry.event is :alarm_raised(on, alarm) and on == link { alarm } else { none }
  })
}

test "a link that's mute for 12 ticks in every 16 is degraded, and then fails" {
  var rig = settled_rig()
  for round in 1..=1200 / 16 {
    interrupt(edit rig, :b, :mute, 12)
    rig.run(4)
    if round == 2 { expect alarms_on(rig, :b) == [:errors] }
  }

  expect alarms_on(rig, :b) == [:errors, :severe_errors]
  expect rig.request_switch(:b) fails :link_failed
  expect rig.listener.is_flawless()
}

fn alarms_after(cable: Cable, ticks: Int) -> List<Alarm> {
  var rig = settled_rig()
  interrupt(edit rig, :b, cable, ticks)
  rig.run(9000)
  alarms_on(rig, :b)
}

test alarms_after {
  :mute, 7     => []
  :mute, 8     => [:errors]
  :mute, 15    => [:errors]
  :mute, 16    => [:no_frames]
  :noisy(0), 7 => []
  :noisy(0), 8 => [:errors]
  :cut, 12     => [:no_signal]
  :cut, 1000   => [:no_signal, :no_frames]
}

test "gaps count while the other link is down too" {
  var rig = settled_rig()
  rig.simulator.route(:b).cable = :cut
  ticks = each(7, 8)
  interrupt(edit rig, :a, :mute, ticks)
  rig.run(2)
  expect rig.driver.has_alarm(:a, :errors) == (ticks == 8)
}

test "frames that overran a card's queue aren't counted twice" {
  var rig = settled_rig()
  dropped = each(7, 8)
  rig.fall_behind(16 + dropped)
  rig.catch_up()
  rig.run(100)
  for link in Link.all { expect rig.driver.has_alarm(link, :errors) == (dropped == 8) }
}

test "a late call isn't held against a link under test, even if the other brings nothing either" {
  var rig = settled_rig(strict)
  rig.request_test(:b)
  rig.run(each(0..8))
  rig.simulator.route(:a).cable = each(:cut, :mute)
  rig.run_in_bursts(16, 16)
  rig.simulator.route(:b).delay -= each(0, 10)
  rig.run_in_bursts(200, each(1, 16))
  expect alarms_on(rig, :b) == []
}
