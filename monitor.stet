// Keeps one link's alarms, and says how far the link can be trusted.

must not panic

// The most telling alarm comes first.
pub table Alarm | is_failure: Bool | label: Str {
  no_signal     | true             | "no signal"
  no_frames     | true             | "no frames"
  out_of_range  | true             | "delay out of range"
  failed_test   | true             | "failed its loopback test"
  severe_errors | true             | "severe errors"
  errors        | false            | "errors"
}

const alarm_count = Alarm.all.size

// Whether each alarm's fault is there now, in the order of `Alarm.all`.
pub type Faults = [Bool; alarm_count]

pub type Health =
  | healthy
  | waiting   // It has no alarm now, but had one too recently to be trusted.
  | degraded  // It has errors, but still delivers nearly every frame.
  | failed

// An alarm is cleared once its fault has been gone for this many frames, which is 10 ms. So a fault
// that flickers raises one alarm, and not thousands.
const clear_time = 80

pub type Monitor {
  holds: [u8; alarm_count] = [0; alarm_count],  // The frames until each alarm clears.
  pub readonly wait_left: Size = 0,
}

pub fn Monitor.new() -> Monitor { Monitor {} }

pub fn Monitor.has(self, alarm: Alarm) -> Bool { @holds[Int(alarm)] > 0 }

pub fn Monitor.first_alarm(self) -> Alarm? {
  for alarm in Alarm.all {
    if @has(alarm) { return alarm }
  }

  none
}

pub fn Monitor.health(self) -> Health {
  claim (result is :failed) == any alarm: Alarm { alarm != :errors and @has(alarm) }
  claim (result is :healthy) == (@wait_left == 0 and every alarm: Alarm { not @has(alarm) })

  match @first_alarm() {
    some(alarm) => if alarm.is_failure { :failed } else { :degraded }
    none => if @wait_left > 0 { :waiting } else { :healthy }
  }
}

// Takes one frame's findings. Any alarm starts the wait again.
pub fn Monitor.update(edit self, faults: Faults, restore_wait: Size) {
  claim every alarm: Alarm {
    if faults[Int(alarm)] { @has(alarm) }
  }

  claim @wait_left == if @first_alarm() is none { max(old @wait_left - 1, 0) } else { restore_wait }

  for i, is_present in faults {
    if is_present { @holds[i] = clear_time } else if @holds[i] > 0 { @holds[i] -= 1 }
  }

  if @first_alarm() is not none {
    @wait_left = restore_wait
  } else if @wait_left > 0 {
    @wait_left -= 1
  }
}
