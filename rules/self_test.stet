// The terms for claims about loopback tests.

part of trunks

// Whether a card is in loopback, after what this call has done so far.
spec fn is_looped(before: Driver, link: Link) -> Bool {
  Cards.start_loopback(link) called
    or (before.is_under_test(link) and Cards.end_loopback(link) never called)
}

// `is_under_test` says which cards have been left in loopback.
spec fn follows_loopbacks(before: Driver, after: Driver) -> Bool {
  every link: Link { after.is_under_test(link) == is_looped(before, link) }
}

spec fn may_test_standby(driver: Driver) -> Bool {
  health = driver.health(driver.active)
  lacks_no_frame(driver, driver.active)
    and health is not :failed
    and (health is :healthy or driver.health(driver.active.other()) is :failed)
}

// Whether the standby may be tested now, and once the frame that's due has been played.
spec fn test_may_go_on(driver: Driver) -> Bool {
  may_test_standby(driver)
    and driver.memory.has_due_frame(driver.active)
    and driver.streams[Int(driver.active)].newest is some(newest)
    and driver.memory.has_all_until(driver.active, newest)
}

spec fn is_too_soon(driver: Driver, link: Link, now: Int) -> Bool {
  driver.past_tests[Int(link)].ended_at is some(end) and now < end + 300
}

// The end of each loopback is noted, and the link's next one doesn't start too soon after it.
spec fn spaces_tests(before: Driver, after: Driver) -> Bool {
  every link: Link {
    after.past_tests[Int(link)].ended_at
        == (if Cards.end_loopback(link) called {
          some(before.now)
        } else {
          before.past_tests[Int(link)].ended_at
        })
      and (Cards.start_loopback(link) never called or not is_too_soon(after, link, before.now))
  }
}

spec fn could_start_test(driver: Driver, now: Int) -> Bool {
  standby = driver.active.other()
  may_test_standby(driver)
    and not is_too_soon(driver, standby, now)
    and not driver.is_under_test(standby)
}

spec fn leaves_standby_untested(driver: Driver, now: Int) -> Bool {
  standby = driver.active.other()
  driver.settings.test_interval is not none
    and not driver.is_locked_out(standby)
    and driver.past_tests[Int(standby)].verdict is none
    and driver.past_tests[Int(driver.active)].verdict is none
    and could_start_test(driver, now)
}

// A test only starts or goes on while the calls can do without the standby. As soon as that allows,
// the standby is tested if the driver has no verdict yet, or if it's suspect and there's no
// lockout.
spec fn tests_when_it_should(driver: Driver, now: Int) -> Bool {
  standby = driver.active.other()
  (if driver.is_under_test(standby) { may_test_standby(driver) })
    and not leaves_standby_untested(driver, now)
    and (if driver.is_suspect(standby) and are_both_in_service(driver) {
      not could_start_test(driver, now)
    })
}
