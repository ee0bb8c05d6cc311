// Checks the rules in NOTES.md at each call of the driver, whatever has been done to the hardware.
// It only looks at what an importer could: the simulator, the journal and the driver's answers.

import trunks { Played }
import ../hardware { FrameNumber, Link }
import ../journal { Alarm }
import ./lockout_model { LockoutModel }
import ./mismatch_model { MismatchModel }
import ./rig { Rig }
import ./ticker { CardUse }

pub type Audit {
  recorded_link: Link,
  pub readonly model: MismatchModel,
  lockouts: LockoutModel = LockoutModel(),
  next_number: FrameNumber? = none,
  pause_left: Int = 0,
  extra_pause: Int = 0,              // How much longer this pause may be, because of a late call.
  most_late: Int = 0,                // In ticks, of any call so far.
  trusted_from: [Int; 2] = [0, 0],   // The earliest time that each link may be healthy.
  testable_from: [Int; 2] = [0, 0],  // The earliest time that each link's next test may start.
  clean_from: [Int; 2] = [0, 0],     // The earliest time that each link counts as clean.
  pub alarms: [Int; 2] = [0, 0],     // How many have been raised on each link.
  pub misses: Int = 0,               // Frames that the active link turned out to lack.
}

// Make a new one for each driver.
pub fn Audit.new(rig: Rig) -> Audit {
  Audit { recorded_link: rig.simulator.selected, model: MismatchModel(rig.simulator.selected) }
}

pub fn Audit.service(edit self, edit rig: Rig, ticks_at: [CardUse] = []) -> Played {
  before = rig.simulator.selected
  was_aligned = rig.driver.is_aligned()
  @lockouts.check_requests(rig)
  requested = rig.logbook.entries.size
  played = rig.service(ticks_at)
  @most_late = max(@most_late, rig.calls_owed)
  after = rig.simulator.selected
  if was_aligned or after != before { expect played is :frame(_) }
  if after != before and rig.driver.health(before) is not :failed {
    expect rig.driver.health(after) is not :failed and rig.simulator.route(after).cable is not :cut
  }

  if played is :lost(_) { @misses += 1 }
  @check_tests(rig)
  events = rig.logbook.entries[requested..].map(entry => entry.event)
  @lockouts.check_service(rig, events, was_aligned)
  @check_search(rig, was_aligned, has_switched: after != before)
  for link in Link.all { @note_alarms(rig, link) }
  @read_journal(edit rig)
  @check_order(played)
  for link in Link.all { @check_wait(rig, link) }
  played
}

// The journal alone tells which link has the calls, and how far the numbers jump.
fn Audit.read_journal(edit self, edit rig: Rig) {
  for event in rig.events() {
    match event {
      :switched(switch) => {
        expect switch.to != @recorded_link
        expect @next_number is none or @next_number == switch.first_frame
        @recorded_link = switch.to
        if switch.cause is :missing_frame { @misses += 1 }
      }
      :realigned(link, slip) => {
        if is_usable(rig, link.other()) { expect rig.driver.now >= @clean_from[Int(link)] }
        expect rig.driver.health(rig.driver.active) is :failed
        expect rig.driver.health(rig.driver.standby()) is :failed or rig.simulator.is_selector_stuck
        @next_number = @next_number.map(number => number +% u16.wrap(slip))
        @pause_left = rig.settings.max_skew + 2
        @extra_pause = @most_late
      }
      :alarm_raised(link, _) => @alarms[Int(link)] += 1
      else => {}
    }
  }

  expect @recorded_link == rig.simulator.selected
}

fn Audit.note_alarms(edit self, rig: Rig, link: Link) {
  alarms: [Alarm; 4] = [:no_signal, :no_frames, :failed_test, :severe_errors]
  if alarms.any(alarm => rig.driver.has_alarm(link, alarm)) {
    @clean_from[Int(link)] = rig.driver.now + 8000
  }
}

// Whether a link is delivering in range through a sound card, and the selector hasn't refused it.
fn is_usable(rig: Rig, link: Link) -> Bool {
  alarms: [Alarm; 3] = [:no_signal, :out_of_range, :failed_test]
  rig.driver.skew() is not none
    and not alarms.any(alarm => rig.driver.has_alarm(link, alarm))
    and (link == rig.driver.active or not rig.driver.is_selector_stuck)
}

fn Audit.check_tests(edit self, rig: Rig) {
  for entry in rig.logbook.entries {
    match entry.event {
      :test_started(link) => expect entry.at >= @testable_from[Int(link)]
      :test_passed(link) | :test_failed(link) | :test_abandoned(link) => {
        @testable_from[Int(link)] = entry.at + 300
      }
      else => {}
    }
  }
}

// The search may only wait for what the rules make it wait for.
fn Audit.check_search(edit self, rig: Rig, was_aligned: Bool, has_switched: Bool) {
  @model.check(rig)
  if not rig.driver.has_mismatch() or not rig.driver.is_aligned() or @lockouts.links != [] {
    return
  }

  standby = rig.driver.standby()
  if @model.is_suspect(standby) and rig.driver.health(rig.driver.active) is :healthy {
    expect rig.driver.now <= @testable_from[Int(standby)]
  }

  if @model.wanted_switch() is not none and was_aligned and not has_switched {
    expect rig.driver.health(standby) is not :healthy or rig.simulator.is_selector_stuck
  }
}

fn Audit.check_order(edit self, played: Played) {
  match played {
    :frame(number) | :lost(number) => {
      expect @pause_left == 0 and (@next_number is none or @next_number == number)
      @next_number = number +% 1
      @extra_pause = 0
    }
    :nothing if @pause_left > 0 => @pause_left -= 1
    :nothing if @extra_pause > 0 => @extra_pause -= 1
    :nothing => expect @next_number is none
  }
}

fn Audit.check_wait(edit self, rig: Rig, link: Link) {
  has_alarm = Alarm.all.any(alarm => rig.driver.has_alarm(link, alarm))
  if has_alarm or rig.simulator.route(link).cable is :cut {
    @trusted_from[Int(link)] = rig.driver.now + max(rig.settings.restore_wait, 1)
  }

  expect (rig.driver.health(link) is :healthy) == (rig.driver.now >= @trusted_from[Int(link)])
}
