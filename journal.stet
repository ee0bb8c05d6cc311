// The record that the driver keeps for the operators.

pub module

import ./hardware { Link }
import ./monitor

must only panic explicitly

pub type Alarm = monitor.Alarm

pub type Event =
  | alarm_raised(Link, Alarm)
  | alarm_cleared(Link, Alarm)
  | trusted(Link)  // A repaired link's wait is over.

pub data Entry {
  at: Size,  // In frames since the driver started.
  event: Event,
}

// The driver calls this between frames, so a provider that writes to a disk should queue its work.
pub port Journal {
  record(entry: Entry)
}

// A journal in memory. It grows until you take its entries out.
pub data Logbook { entries: List<Entry> = [] }

pub Logbook is Journal {
  fn record(edit self, entry: Entry) { @entries.push(entry) }
}

pub Entry is Shown {
  fn text(self) -> Text {
    seconds = @at / hardware.frames_per_second
    micros = @at % hardware.frames_per_second * 125
    "{seconds}.{micros.zero_pad(6)} s: {describe(@event)}"
  }
}

fn describe(event: Event) -> Text {
  match event {
    :alarm_raised(link, alarm) => "alarm on {link.label}: {alarm.label}"
    :alarm_cleared(link, alarm) => "alarm on {link.label} cleared: {alarm.label}"
    :trusted(link) => "{link.label} is trusted again"
  }
}
