// The terms for claims about alarms, and the wait after a repair.

part of trunks

spec fn reflects_faults(driver: Driver, link: Link) -> Bool {
  meter = driver.meters[Int(link)]
  has_failed_test = driver.past_tests[Int(link)].verdict is :failed
  if driver.streams[Int(link)].has_stopped() or has_failed_test or meter.is_severe {
    driver.health(link) is :failed
  } else {
    not meter.is_degraded or driver.health(link) is not :healthy
  }
}

// An alarm sets the whole wait, each frame without one takes one frame off it, and a link isn't
// healthy until none is left.
spec fn keeps_wait(before: Driver, after: Driver, link: Link) -> Bool {
  left = after.monitors[Int(link)].wait_left
  if any alarm: Alarm { after.has_alarm(link, alarm) } {
    left == before.settings.restore_wait and after.health(link) is not :healthy
  } else {
    left == max(before.monitors[Int(link)].wait_left - 1, 0)
      and (after.health(link) is :healthy) == (left == 0)
  }
}

// A fault that the driver has found counts against its link in that same frame, and starts its
// wait.
spec fn judges_both_links(before: Driver, after: Driver) -> Bool {
  (every Cards.status(link) returned status { status.has_signal or after.health(link) is :failed })
    and reflects_faults(after, :a)
    and reflects_faults(after, :b)
    and every link: Link { keeps_wait(before, after, link) }
}

// Whether the alarms are up to date, and any test that's still running may go on.
spec fn is_assessed(driver: Driver) -> Bool {
  (driver.loopback is none or test_may_go_on(driver))
    and reflects_faults(driver, :a)
    and reflects_faults(driver, :b)
    and every link: Link {
      if driver.is_out_of_range(link) { driver.has_alarm(link, :out_of_range) }
    }
}
