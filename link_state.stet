// The words that the driver's decisions use for a link's state. Those about its frames come first,
// each building on the one before, and then those about its alarms.

part of trunks

// A link that keeps dropping out looks sound between its gaps, so it has to stay so for this long.
const clean_time = hardware.frames_per_second

// The number of the link's frame for this call's tick, or none unless the link is delivering.
fn Driver.position(self, link: Link) -> FrameNumber? { @streams[Int(link)].position() }

// How many frames past its position a late call has already read.
fn Driver.ahead(self, link: Link) -> stream.Ahead { @streams[Int(link)].ahead }

// Whether a link is delivering frames too early or too late for the delay memory. A late call finds
// several at once, and the first and the last both have to fit.
fn Driver.is_out_of_range(self, link: Link) -> Bool {
  first = @position(link) else return false
  not @memory.has_room_for(first) or not @memory.has_room_for(first +% u16(@ahead(link)))
}

// Whether a link has a signal, and is delivering frames that fit in the delay memory.
fn Driver.is_delivering_in_range(self, link: Link) -> Bool {
  not @has_alarm(link, :no_signal) and @position(link) is not none and not @is_out_of_range(link)
}

// Whether it has also missed no frame that's still to be played. It may have none stored, if each
// arrives just as it's due.
fn Driver.has_missed_no_frame(self, link: Link) -> Bool {
  @phase is :playing
    and not @is_under_test(link)
    and @is_delivering_in_range(link)
    and not @streams[Int(link)].is_quiet()
    and @streams[Int(link)].newest is some(newest)
    and (newest +% 1 == @memory.due or @memory.has_all_until(link, newest))
}

// Whether it also has the frame that's due, so that a switch to it couldn't be heard. The links are
// aligned when this is true of both.
fn Driver.is_ready_for_calls(self, link: Link) -> Bool {
  @memory.has_due_frame(link) and @has_missed_no_frame(link)
}

// Whether a link has any alarm but the two minor ones, which are for a few errors and for a delay
// that a realignment would mend.
fn Driver.has_major_alarm(self, link: Link) -> Bool {
  Alarm.all.any(alarm => alarm is not :errors | :out_of_range and @has_alarm(link, alarm))
}

// Whether it has had one in the last second. README.md calls a link clean if it hasn't.
fn Driver.had_major_alarm_lately(self, link: Link) -> Bool {
  @last_major_alarm[Int(link)] is some(at) and @now - at < clean_time
}

// Whether a link has an alarm that fails it, and lacks the frame that's due.
fn Driver.has_failed_and_run_out(self, link: Link) -> Bool {
  not @memory.has_due_frame(link) and @health(link) is :failed
}
