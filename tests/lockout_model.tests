// The rules for lockouts, worked out afresh from the journal and from the copies that the selector
// was fed. The audit checks each call against them.

import ../hardware { Link }
import ../journal { Alarm, Event }
import ./rig { Rig }

pub type LockoutModel { pub readonly links: List<Link> = [] }

pub fn LockoutModel.new() -> LockoutModel { LockoutModel {} }

// Call it before each `service`, when the rig's journal only has what operators have done.
pub fn LockoutModel.check_requests(edit self, rig: Rig) {
  for entry in rig.logbook.entries {
    match entry.event {
      :locked_out(link) => {
        expect not @links.has(link)
        @links.push(link)
      }
      :released(link) => {
        expect @links.has(link)
        @links.retain(other => other != link)
      }
      :switched(switch) => expect not @links.has(switch.to)
      else => {}
    }
  }
}

// Call it after each `service`, with what that recorded.
pub fn LockoutModel.check_service(self, rig: Rig, events: [Event], was_aligned: Bool) {
  for link in Link.all { expect rig.driver.is_locked_out(link) == @links.has(link) }
  for event in events { @check_event(rig, event) }

  active = rig.driver.active
  standby = active.other()
  if not was_fed(rig, active) and was_fed(rig, standby) and may_stand_in(rig, standby) {
    expect rig.simulator.is_selector_stuck
  }

  if @links == [active] and was_aligned and rig.driver.is_aligned() {
    expect rig.driver.health(standby) is :failed or rig.simulator.is_selector_stuck
  }
}

fn LockoutModel.check_event(self, rig: Rig, event: Event) {
  match event {
    :test_started(link) => expect not @links.has(link)
    :switched(switch) => {
      from = switch.to.other()
      if switch.cause is :audio_differs | :both_cards_passed { expect @links == [] }
      if switch.cause is :locked_out {
        expect @links == [from] and rig.driver.health(switch.to) is not :failed
      }

      if @links.has(switch.to) and not must_leave_card(rig, from) {
        expect not was_fed(rig, from) and may_stand_in(rig, switch.to)
      }
    }
    :realigned(link, _) if @links.has(link) and link != rig.driver.active => {
      expect rig.driver.health(rig.driver.active) is :failed
    }
    else => {}
  }
}

// Whether the selector got this link's copy of the last frame.
fn was_fed(rig: Rig, link: Link) -> Bool {
  (if link is :a { rig.tap.a } else { rig.tap.b }) != hardware.silence
}

// A link that has failed is only a last resort.
fn may_stand_in(rig: Rig, link: Link) -> Bool {
  rig.driver.health(link) is not :failed or rig.driver.health(link.other()) is :failed
}

fn must_leave_card(rig: Rig, link: Link) -> Bool {
  alarms = Alarm.all.filter(alarm => rig.driver.has_alarm(link.other(), alarm))
  rig.driver.has_alarm(link, :failed_test) and alarms.all(alarm => alarm is :errors | :out_of_range)
}
