// The terms for claims about lockouts.

part of trunks

spec fn are_both_in_service(driver: Driver) -> Bool {
  every link: Link { not driver.is_locked_out(link) }
}

// Nothing else about the driver changes, and a change is recorded once.
spec fn only_changes_lockout(before: Driver, after: Driver, link: Link) -> Bool {
  is_locked_out = after.is_locked_out(link)
  identical(after, Driver { ..before, lockouts: after.lockouts })
    and after.is_locked_out(link.other()) == before.is_locked_out(link.other())
    and Journal.record.calls.size
      == (if is_locked_out == before.is_locked_out(link) { 0 } else { 1 })
    and every Journal.record(entry) returned _ {
      entry.event == if is_locked_out { :locked_out(link) } else { :released(link) }
    }
}

// Whether the active link lacked the frame that was due, and the standby hadn't failed or both had.
// Or else the calls were on a card that failed its last test, and the standby had only minor
// alarms.
spec fn needs_standby(before: Driver, after: Driver) -> Bool {
  standby = before.active.other()
  may_stand_in = after.health(standby) is not :failed or have_both_failed(after)
  (not has_frame_in_time(before.memory, before.active) and may_stand_in)
    or (after.past_tests[Int(before.active)].verdict is :failed
      and has_only_minor_alarms(after, standby))
}

// Whether the calls are on a locked-out link, and the other is in service, working and aligned.
spec fn can_hand_back(driver: Driver) -> Bool {
  standby = driver.active.other()
  driver.is_locked_out(driver.active)
    and not driver.is_locked_out(standby)
    and driver.health(standby) is not :failed
    and driver.is_aligned()
}

// Whether the calls have left a locked-out link for one that's in service and hasn't failed.
spec fn has_handed_back(before: Driver, after: Driver) -> Bool {
  before.is_locked_out(before.active)
    and not before.is_locked_out(after.active)
    and after.health(after.active) is not :failed
}
