// The terms for claims about a link's state.

part of trunks

// Whether a link is delivering in range, and has every frame from the one that's due to its newest.
spec fn lacks_no_frame(driver: Driver, link: Link) -> Bool {
  stream = driver.streams[Int(link)]
  driver.phase is :playing
    and not driver.is_under_test(link)
    and not driver.has_alarm(link, :no_signal)
    and not stream.is_quiet()
    and (stream.position() is some(position)
      and driver.memory.has_room_for(position)
      and driver.memory.has_room_for(position +% u16(stream.ahead)))
    and (stream.newest is some(newest)
      and (newest == driver.memory.due -% 1 or driver.memory.has_all_until(link, newest)))
}

// Whether it also has the frame that's due, so that a switch to it couldn't be heard.
spec fn can_take_over(driver: Driver, link: Link) -> Bool {
  driver.memory.has_due_frame(link) and lacks_no_frame(driver, link)
}

// Whether a link has no alarm but for a few errors or its delay.
spec fn has_only_minor_alarms(driver: Driver, link: Link) -> Bool {
  every alarm: Alarm {
    alarm is :errors | :out_of_range or not driver.has_alarm(link, alarm)
  }
}

spec fn are_both_healthy(driver: Driver) -> Bool {
  driver.health(:a) is :healthy and driver.health(:b) is :healthy
}

spec fn have_both_failed(driver: Driver) -> Bool {
  driver.health(:a) is :failed and driver.health(:b) is :failed
}

// Whether a link is delivering, and in range, just as it was.
spec fn keeps_link_state(before: Driver, after: Driver, link: Link) -> Bool {
  after.streams[Int(link)].has_stopped() == before.streams[Int(link)].has_stopped()
    and (after.position(link) is none) == (before.position(link) is none)
    and after.is_out_of_range(link) == before.is_out_of_range(link)
    and after.ahead(link) == before.ahead(link)
}
