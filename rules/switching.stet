// The terms for claims about switches.

part of trunks

spec fn has_recorded_switch() -> Bool {
  any Journal.record(entry) returned _ { entry.event is :switched(_) }
}

// `active` changes exactly when the selector does, and each change is in the journal.
spec fn follows_selector(before: Driver, after: Driver) -> Bool {
  Selector.select.calls.size <= 1
    and (after.active != before.active) == (Selector.select returned :latched)
    and (after.active != before.active) == has_recorded_switch()
    and every Journal.record(entry) returned _ {
      if entry.event is :switched(switch) {
        switch.to == after.active and switch.first_frame == before.memory.due
      }
    }
}

// Whether the selector refused its last switch, less than a second ago.
spec fn is_refusal_recent(before: Driver, after: Driver) -> Bool {
  after.is_selector_stuck and before.now - after.refused_at < hardware.frames_per_second
}

// Whether the calls are on a card that failed its last test, while the other link is delivering and
// has only minor alarms.
spec fn must_leave_card(driver: Driver) -> Bool {
  other = driver.active.other()
  driver.past_tests[Int(driver.active)].verdict is :failed
    and driver.position(other) is not none
    and has_only_minor_alarms(driver, other)
}

// A standby that's in range lacks the frame, or the selector refused it in this call. One that's
// out of range hasn't yet run out of frames, or the selector refused it less than a second ago.
spec fn cannot_leave_yet(before: Driver, after: Driver) -> Bool {
  standby = before.active.other()
  if after.is_out_of_range(standby) {
    has_frame_in_time(before.memory, standby) or is_refusal_recent(before, after)
  } else {
    not has_frame_in_time(before.memory, standby) or Selector.select(standby) returned :stuck
  }
}

// The calls don't stay on a card that failed its test, if the other link can take them.
spec fn leaves_faulty_card(before: Driver, after: Driver) -> Bool {
  if before.phase is :playing and after.active == before.active and must_leave_card(after) {
    has_realigned() or cannot_leave_yet(before, after)
  }
}

// The calls only go to a failed link from another failed link. Until its wait is over, a link only
// takes them from one that has failed, lacks the frame or is locked out. And a locked-out link only
// gets them if they can't do without it.
spec fn switches_safely(before: Driver, after: Driver) -> Bool {
  from = before.active
  to = after.active
  if to != from {
    (after.health(to) is not :failed or after.health(from) is :failed)
      and (after.health(to) is :healthy
        or after.health(from) is :failed
        or not has_frame_in_time(before.memory, from)
        or has_handed_back(before, after))
      and (not after.is_locked_out(to) or needs_standby(before, after))
  }
}

// Whether a cause is true of the link that the calls left, when the driver moved them by itself.
spec fn is_true_cause(cause: Cause, before: Driver, after: Driver) -> Bool {
  match cause {
    :alarm(alarm) => after.has_alarm(before.active, alarm)
    :missing_frame => not before.memory.has_due_frame(before.active)
      and after.health(before.active) is :healthy | :waiting
    :not_yet_trusted => after.health(before.active) is :waiting
    :operator => false
    :locked_out => has_handed_back(before, after)
    :audio_differs | :both_cards_passed => are_both_healthy(after) and search_wants(before, cause)
  }
}

// A switch is recorded with its time and a true cause.
spec fn records_true_cause(before: Driver, after: Driver) -> Bool {
  every Journal.record(entry) returned _ {
    if entry.event is :switched(switch) {
      entry.at == before.now and is_true_cause(switch.cause, before, after)
    }
  }
}
