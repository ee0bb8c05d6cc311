// The terms that the driver's claims are written in. Most compare the driver before one of its
// calls with the driver after it, and with what that call did to the hardware and the journal.

part of trunks

spec fn can_take_over(driver: Driver, link: Link) -> Bool {
  driver.memory.has_due_frame(link) and lacks_no_frame(driver, link)
}

// Whether a link is delivering in range, and has every frame from the one that's due to its newest.
spec fn lacks_no_frame(driver: Driver, link: Link) -> Bool {
  stream = driver.streams[Int(link)]
  driver.phase is :playing
    and not driver.is_under_test(link)
    and not driver.has_alarm(link, :no_signal)
    and not stream.is_quiet()
    and (stream.position() is some(position)
      and driver.memory.has_room_for(position)
      and driver.memory.has_room_for(position +% u16(stream.ahead)))
    and (stream.newest is some(newest)
      and (newest == driver.memory.due -% 1 or driver.memory.has_all_until(link, newest)))
}

spec fn may_test_standby(driver: Driver) -> Bool {
  health = driver.health(driver.active)
  lacks_no_frame(driver, driver.active)
    and health is not :failed
    and (health is :healthy or driver.health(driver.active.other()) is :failed)
}

// Whether the standby may be tested now, and once the frame that's due has been played.
spec fn test_may_go_on(driver: Driver) -> Bool {
  may_test_standby(driver)
    and driver.memory.has_due_frame(driver.active)
    and driver.streams[Int(driver.active)].newest is some(newest)
    and driver.memory.has_all_until(driver.active, newest)
}

// Whether the calls are on a card that failed its last test, while the other link is delivering and
// has no alarm but for a few errors or its delay.
spec fn must_leave_card(driver: Driver) -> Bool {
  other = driver.active.other()
  driver.last_tests[Int(driver.active)].verdict is :failed
    and driver.position(other) is not none
    and every alarm: Alarm {
      alarm is :errors | :out_of_range or not driver.has_alarm(other, alarm)
    }
}

// A standby that's in range lacks the frame, or the selector refused it in this call. One that's
// out of range hasn't yet run out of frames, or the selector refused it less than a second ago.
spec fn cannot_leave_yet(before: Driver, after: Driver) -> Bool {
  standby = before.active.other()
  if after.is_out_of_range(standby) {
    has_frame_in_time(before.memory, standby) or is_refusal_recent(before, after)
  } else {
    not has_frame_in_time(before.memory, standby) or Selector.select(standby) returned :stuck
  }
}

// `active` changes exactly when the selector does, and each change is in the journal.
spec fn follows_selector(before: Driver, after: Driver) -> Bool {
  Selector.select.calls.size <= 1
    and (after.active != before.active) == (Selector.select returned :latched)
    and (after.active != before.active) == has_recorded_switch()
    and every Journal.record(entry) returned _ {
      if entry.event is :switched(switch) {
        switch.to == after.active and switch.first_frame == before.memory.due
      }
    }
}

spec fn has_recorded_switch() -> Bool {
  any Journal.record(entry) returned _ { entry.event is :switched(_) }
}

// Whether a cause is true of the link that the calls left, when the driver moved them by itself.
spec fn is_true_cause(cause: Cause, before: Driver, after: Driver) -> Bool {
  match cause {
    :alarm(alarm) => after.has_alarm(before.active, alarm)
    :missing_frame => not before.memory.has_due_frame(before.active)
      and after.health(before.active) is :healthy | :waiting
    :not_yet_trusted => after.health(before.active) is :waiting
    :operator => false
    :locked_out => has_handed_back(before, after)
    :audio_differs | :both_cards_passed => are_both_healthy(after) and search_wants(before, cause)
  }
}

// Whether a search is waiting to move the calls for this cause.
spec fn search_wants(driver: Driver, cause: Cause) -> Bool {
  standby = driver.active.other()
  driver.mismatch is some(mismatch)
    and are_both_in_service(driver)
    and not mismatch.is_suspect(standby)
    and if mismatch.is_suspect(driver.active) {
      cause is :audio_differs
    } else {
      cause is :both_cards_passed and mismatch.return_to == standby
    }
}

// Where a search will take the calls back to, if both cards pass.
spec fn return_of(driver: Driver) -> Link? { (try driver.mismatch).return_to }

spec fn has_moved_for_search() -> Bool {
  any Journal.record(entry) returned _ {
    entry.event is :switched(switch) and switch.cause is :audio_differs
  }
}

spec fn are_both_healthy(driver: Driver) -> Bool {
  driver.health(:a) is :healthy and driver.health(:b) is :healthy
}

spec fn have_both_failed(driver: Driver) -> Bool {
  driver.health(:a) is :failed and driver.health(:b) is :failed
}

// `is_under_test` says which cards have been left in loopback.
spec fn follows_loopbacks(before: Driver, after: Driver) -> Bool {
  every link: Link { after.is_under_test(link) == is_looped(before, link) }
}

// Whether a card is in loopback, after what this call has done so far.
spec fn is_looped(before: Driver, link: Link) -> Bool {
  Cards.start_loopback(link) called
    or (before.is_under_test(link) and Cards.end_loopback(link) never called)
}

// The end of each loopback is noted, and the link's next one doesn't start too soon after it.
spec fn spaces_tests(before: Driver, after: Driver) -> Bool {
  every link: Link {
    after.test_ends[Int(link)]
        == (if Cards.end_loopback(link) called {
          some(before.now)
        } else {
          before.test_ends[Int(link)]
        })
      and (Cards.start_loopback(link) never called or not is_too_soon(after, link, before.now))
  }
}

spec fn leaves_standby_untested(driver: Driver, now: Int) -> Bool {
  standby = driver.active.other()
  driver.settings.test_interval is not none
    and not driver.is_locked_out(standby)
    and driver.last_tests[Int(standby)].verdict is none
    and driver.last_tests[Int(driver.active)].verdict is none
    and could_start_test(driver, now)
}

spec fn could_start_test(driver: Driver, now: Int) -> Bool {
  standby = driver.active.other()
  may_test_standby(driver)
    and not is_too_soon(driver, standby, now)
    and not driver.is_under_test(standby)
}

spec fn is_too_soon(driver: Driver, link: Link, now: Int) -> Bool {
  driver.test_ends[Int(link)] is some(end) and now < end + 300
}

spec fn has_realigned() -> Bool {
  any Journal.record(entry) returned _ { entry.event is :realigned(_, _) }
}

// Whether each link has failed and lacks the frame that was due. The standby is let off only if the
// selector has refused it in this very call.
spec fn has_no_link_left(before: Driver, after: Driver) -> Bool {
  every link: Link {
    (after.health(link) is :failed and not has_frame_in_time(before.memory, link))
      or (link != before.active and Selector.select(link) returned :stuck)
  }
}

// Whether the calls have to leave a faulty card, and any realignment is to the standby, which lacks
// the frame that was due.
spec fn realigns_to_leave_card(before: Driver, after: Driver) -> Bool {
  must_leave_card(after)
    and not has_frame_in_time(before.memory, before.active.other())
    and not is_refusal_recent(before, after)
    and every Journal.record(entry) returned _ {
      if entry.event is :realigned(link, _) { link != before.active }
    }
}

// Whether the selector refused its last switch, less than a second ago.
spec fn is_refusal_recent(before: Driver, after: Driver) -> Bool {
  after.is_selector_stuck and before.now - after.refused_at < hardware.frames_per_second
}

// A realignment is to a link that's delivering out of range, and its entry in the journal says how
// far the numbers jump. A link whose frames fit the memory would give a slip of more than it's
// ahead by, and no more than the memory's depth.
spec fn records_true_slip(before: Driver, after: Driver) -> Bool {
  every Journal.record(entry) returned _ {
    if entry.event is :realigned(link, slip) {
      after.has_alarm(link, :out_of_range)
        and not after.has_alarm(link, :no_signal)
        and after.position(link) is not none
        and (-32_768 <= slip <= after.ahead(link) or delay_memory.depth < slip < 32_768)
        and next_to_play(after) == some(before.memory.due +% u16.wrap(slip))
    }
  }
}

// The number of the frame that the operators will hear next, after any pause.
spec fn next_to_play(driver: Driver) -> FrameNumber? {
  match driver.phase {
    :searching => none
    :filling(left) => driver.memory.due +% u16.wrap(left) +% 1
    :playing => driver.memory.due
  }
}

spec fn has_lost_signal(link: Link) -> Bool {
  any Cards.status(card) returned status { card == link and not status.has_signal }
}

spec fn keeps_lost_signals(statuses: [CardStatus; 2]) -> Bool {
  every Cards.status(link) returned status {
    status.has_signal or not statuses[Int(link)].has_signal
  }
}

// Whether a card was read until it had nothing left, or had given all that its queue can hold.
spec fn has_emptied_queue(link: Link) -> Bool {
  Cards.receive(link) returned none or Cards.receive(link).calls.size >= hardware.queue_size
}

// Like `keeps_frames`, for a call that plays the frame that was due.
spec fn keeps_later_frames(before: DelayMemory, after: DelayMemory) -> Bool {
  keeps_stored = every link: Link {
    every number: FrameNumber {
      number == before.due
        or before.get(link, number) is none
        or after.get(link, number) == before.get(link, number)
    }
  }

  keeps_stored
    and every Cards.receive(link) returned arrival {
      if arrival is some(:voice(frame)) and before.has_room_for(frame.number) {
        frame.number == before.due or after.get(link, frame.number) is not none
      }
    }
}

// No stored frame is dropped or changed, and each one that arrives and fits is stored.
spec fn keeps_frames(before: DelayMemory, after: DelayMemory) -> Bool {
  keeps_stored = every link: Link {
    every number: FrameNumber {
      before.get(link, number) is none or after.get(link, number) == before.get(link, number)
    }
  }

  after.due == before.due
    and keeps_stored
    and every Cards.receive(link) returned arrival {
      if arrival is some(:voice(frame)) and before.has_room_for(frame.number) {
        after.get(link, frame.number) is not none
      }
    }
}

spec fn is_empty(memory: DelayMemory) -> Bool {
  every link: Link {
    every number: FrameNumber { memory.get(link, number) is none }
  }
}

// Each stored frame was there before, or has just come from its link's card with those samples.
spec fn stores_only_arrivals(before: DelayMemory, after: DelayMemory) -> Bool {
  every link: Link {
    every number: FrameNumber {
      if after.get(link, number) is some(samples) {
        before.get(link, number) == some(samples) or has_arrived(link, number, samples)
      }
    }
  }
}

// Whether what was heard is a link's copy of the frame that was reported, or silence if none was.
spec fn is_faithful(heard: Samples, played: Played, link: Link, before: DelayMemory) -> Bool {
  if played is :frame(number) {
    before.get(link, number) == some(heard) or has_arrived(link, number, heard)
  } else {
    heard == hardware.silence
  }
}

spec fn has_arrived(link: Link, number: FrameNumber, samples: Samples) -> Bool {
  any Cards.receive(card) returned arrival {
    card == link
      and arrival is some(:voice(frame))
      and frame.number == number
      and frame.samples == samples
  }
}

// Whether a link's copy of the frame that was due had been stored, or has arrived in this call.
spec fn has_frame_in_time(before: DelayMemory, link: Link) -> Bool {
  before.get(link, before.due) is not none
    or any Cards.receive(card) returned arrival {
      card == link and arrival is some(:voice(frame)) and frame.number == before.due
    }
}

spec fn reflects_faults(driver: Driver, link: Link) -> Bool {
  meter = driver.meters[Int(link)]
  has_failed_test = driver.last_tests[Int(link)].verdict is :failed
  if driver.streams[Int(link)].has_stopped() or has_failed_test or meter.is_severe {
    driver.health(link) is :failed
  } else {
    not meter.is_degraded or driver.health(link) is not :healthy
  }
}

// An alarm sets the whole wait, each frame without one takes one frame off it, and a link isn't
// healthy until none is left.
spec fn keeps_wait(before: Driver, after: Driver, link: Link) -> Bool {
  left = after.monitors[Int(link)].wait_left
  if any alarm: Alarm { after.has_alarm(link, alarm) } {
    left == before.settings.restore_wait and after.health(link) is not :healthy
  } else {
    left == max(before.monitors[Int(link)].wait_left - 1, 0)
      and (after.health(link) is :healthy) == (left == 0)
  }
}

spec fn has_played_from_both(before: DelayMemory, played: Played) -> Bool {
  played is :frame(_) and has_frame_in_time(before, :a) and has_frame_in_time(before, :b)
}

spec fn has_failed_card(driver: Driver) -> Bool {
  driver.last_tests[0].verdict is :failed or driver.last_tests[1].verdict is :failed
}

// Each frame that differs is counted, and the count returns to zero when 8,000 in a row agree. A
// frame that isn't compared counts neither way. `mismatch_follows_count` covers a failed card.
spec fn counts_frame(before: Driver, after: Driver, has_both: Bool, is_same: Bool) -> Bool {
  was = before.tally
  now = after.tally
  if has_failed_card(after) { return true }
  if not has_both or before.settings.mismatch_limit is none {
    now.differed == was.differed and now.agreed == was.agreed
  } else if is_same {
    now.agreed == was.agreed + 1
      and now.differed == if now.agreed >= 8000 { 0 } else { was.differed }
  } else {
    now.agreed == 0 and now.differed == was.differed + 1
  }
}

// There's a mismatch just while the count is at its limit or past it, and a failed test keeps the
// count at zero.
spec fn mismatch_follows_count(driver: Driver) -> Bool {
  count = driver.tally.differed
  driver.has_mismatch() == (driver.settings.mismatch_limit is some(limit) and count >= limit)
    and (count == 0 or not has_failed_card(driver))
}

// A request neither starts nor ends a mismatch, and clears no card.
spec fn keeps_search(before: Driver, after: Driver) -> Bool {
  identical(after.tally, before.tally)
    and after.last_tests == before.last_tests
    and after.has_mismatch() == before.has_mismatch()
    and every link: Link { after.is_suspect(link) == before.is_suspect(link) }
}

spec fn are_both_in_service(driver: Driver) -> Bool {
  every link: Link { not driver.is_locked_out(link) }
}

// Nothing else about the driver changes, and a change is recorded once.
spec fn only_changes_lockout(before: Driver, after: Driver, link: Link) -> Bool {
  is_locked_out = after.is_locked_out(link)
  identical(after, Driver { ..before, lockouts: after.lockouts })
    and after.is_locked_out(link.other()) == before.is_locked_out(link.other())
    and Journal.record.calls.size
      == (if is_locked_out == before.is_locked_out(link) { 0 } else { 1 })
    and every Journal.record(entry) returned _ {
      entry.event == if is_locked_out { :locked_out(link) } else { :released(link) }
    }
}

// Whether the active link lacked the frame that was due, and the standby hadn't failed or both had.
// Or else the calls were on a card that failed its last test, and the standby was fit to take them.
spec fn needs_standby(before: Driver, after: Driver) -> Bool {
  standby = before.active.other()
  may_stand_in = after.health(standby) is not :failed or have_both_failed(after)
  (not has_frame_in_time(before.memory, before.active) and may_stand_in)
    or (after.last_tests[Int(before.active)].verdict is :failed and every alarm: Alarm {
      alarm is :errors | :out_of_range or not after.has_alarm(standby, alarm)
    })
}

// Whether the calls have left a locked-out link for one that's in service and hasn't failed.
spec fn has_handed_back(before: Driver, after: Driver) -> Bool {
  before.is_locked_out(before.active)
    and not before.is_locked_out(after.active)
    and after.health(after.active) is not :failed
}

// Whether the calls are on a locked-out link, and the other is in service, working and aligned.
spec fn can_hand_back(driver: Driver) -> Bool {
  standby = driver.active.other()
  driver.is_locked_out(driver.active)
    and not driver.is_locked_out(standby)
    and driver.health(standby) is not :failed
    and driver.is_aligned()
}
