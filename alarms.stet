// Turns what was read from a card into its link's alarms, and records each change.

part of trunks

// Raises or clears a link's alarms. It runs twice in every frame, and is quicker inline.
inline fn Driver.supervise(edit self, link: Link, status: CardStatus) {
  claim status.has_signal or @health(link) is :failed
  claim reflects_faults(self, link)
  claim if @is_out_of_range(link) { @has_alarm(link, :out_of_range) }
  claim identical(@monitors[Int(link.other())], old @monitors[Int(link.other())])
  claim identical(@meters[Int(link.other())], old @meters[Int(link.other())])
  claim keeps_wait(old self, self, link)
  claim records_no_move()

  @count_errors(link, status)
  var faults: monitor.Faults = [false; Alarm.all.size]
  for alarm in Alarm.all { faults[Int(alarm)] = @has_fault(link, alarm, status) }

  // In nearly every frame, there's nothing to raise or to count down.
  if @health(link) is :healthy and not faults.has(true) { return }

  before = @monitors[Int(link)]
  @monitors[Int(link)].update(faults, @settings.restore_wait)
  if @has_major_alarm(link) { @last_major_alarm[Int(link)] = @now }
  @record_changes(link, before)
}

fn Driver.count_errors(edit self, link: Link, status: CardStatus) {
  edit meter = @meters[Int(link)]
  counted = meter.newly_counted(status)
  missed = @gaps[Int(link)].update(@streams[Int(link)], counted, status.has_signal)
  meter.update(status, @settings.error_limits, missed)
}

fn Driver.has_fault(self, link: Link, alarm: Alarm, status: CardStatus) -> Bool {
  match alarm {
    :no_signal => not status.has_signal
    :no_frames => @streams[Int(link)].has_stopped()
    :out_of_range => @is_out_of_range(link)
    :failed_test => @has_failed_test(link)
    :severe_errors => @meters[Int(link)].is_severe
    :errors => @meters[Int(link)].is_degraded
  }
}

fn Driver.record_changes(self, link: Link, before: Monitor) {
  claim records_no_move()

  for alarm in Alarm.all {
    is_raised = @has_alarm(link, alarm)
    if is_raised == before.has(alarm) { continue }
    @record(if is_raised { :alarm_raised(link, alarm) } else { :alarm_cleared(link, alarm) })
  }

  if @health(link) is :healthy and before.health() is not :healthy { @record(:trusted(link)) }
}
