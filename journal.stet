// The record that the driver keeps for the operators.

pub module

import ./hardware { FrameNumber, Link }
import ./monitor

must only panic explicitly

pub type Alarm = monitor.Alarm

// Why the calls left a link.
pub type Cause =
  | alarm(Alarm)
  | missing_frame    // It had no alarm, but lacked a frame that the other link had.
  | not_yet_trusted  // It was still waiting after a repair, and the other link was healthy.
  | operator
  | audio_differs      // In a mismatch, its card was the only one still to be tested.
  | both_cards_passed  // It only had the calls so that the other card could be tested.
  | locked_out         // It only had the calls because the other link couldn't carry them.

pub data Switch { to: Link, first_frame: FrameNumber, cause: Cause }

pub type Event =
  | switched(Switch)
  | selector_stuck  // It refused a switch. This isn't recorded again until it has made one.
  // The driver took its timing afresh from this link, and jumped forward by this many frame
  // numbers, or back if it's negative.
  | realigned(Link, Int)
  // This link's numbers went back by 1 to 255, and carried on in sequence from there.
  | numbers_went_back(Link, Int)
  | alarm_raised(Link, Alarm)
  | alarm_cleared(Link, Alarm)
  | trusted(Link)  // A repaired link's wait is over.
  | test_started(Link)
  | test_passed(Link)
  | test_failed(Link)
  | test_abandoned(Link)  // The calls might need the link.
  | audio_differs         // The driver has a mismatch.
  | both_cards_passed     // So the mismatch is on a route, and the driver can't tell which.
  | audio_agrees          // The mismatch has ended without a failed test.
  | locked_out(Link)
  | released(Link)

pub data Entry {
  at: Size,  // In frames since the driver started.
  event: Event,
}

// The driver calls this between frames, so a provider that writes to a disk should queue its work.
pub port Journal {
  record(entry: Entry)
}

// A journal in memory. It grows until you take its entries out.
pub data Logbook { entries: List<Entry> = [] }

pub Logbook is Journal {
  fn record(edit self, entry: Entry) { @entries.push(entry) }
}

pub Entry is Shown {
  fn text(self) -> Text {
    seconds = @at / hardware.frames_per_second
    micros = @at % hardware.frames_per_second * 125
    "{seconds}.{micros.zero_pad(6)} s: {describe(@event)}"
  }
}

fn describe(event: Event) -> Text {
  match event {
    :switched(switch) => {
      links = "from {switch.to.other().label} to {switch.to.label}"
      "switched {links} at frame {switch.first_frame}: {describe_cause(switch.cause)}"
    }
    :selector_stuck => "the selector is stuck"
    :realigned(link, slip) => "realigned to {link.label}, with a slip of {slip} frames"
    :numbers_went_back(link, size) => "numbers on {link.label} went back by {size}"
    :alarm_raised(link, alarm) => "alarm on {link.label}: {alarm.label}"
    :alarm_cleared(link, alarm) => "alarm on {link.label} cleared: {alarm.label}"
    :trusted(link) => "{link.label} is trusted again"
    :test_started(link) => "loopback test of {link.label} started"
    :test_passed(link) => "loopback test of {link.label} passed"
    :test_failed(link) => "loopback test of {link.label} failed"
    :test_abandoned(link) => "loopback test of {link.label} abandoned"
    :audio_differs => "the links' audio differs"
    :both_cards_passed => "both cards passed, but the links' audio differs"
    :audio_agrees => "the links' audio agrees again"
    :locked_out(link) => "{link.label} is locked out"
    :released(link) => "{link.label} is released"
  }
}

fn describe_cause(cause: Cause) -> Str {
  match cause {
    :alarm(alarm) => alarm.label
    :missing_frame => "a frame was missing"
    :not_yet_trusted => "not yet trusted"
    :operator => "an operator asked"
    :audio_differs => "the links' audio differs"
    :both_cards_passed => "both cards passed"
    :locked_out => "locked out"
  }
}
