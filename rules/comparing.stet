// The terms for claims about mismatches and their searches.

part of trunks

spec fn has_failed_card(driver: Driver) -> Bool {
  driver.past_tests[0].verdict is :failed or driver.past_tests[1].verdict is :failed
}

spec fn has_played_from_both(before: DelayMemory, played: Played) -> Bool {
  played is :frame(_) and has_frame_in_time(before, :a) and has_frame_in_time(before, :b)
}

// Each frame that differs is counted, and the count returns to zero when 8,000 in a row agree. A
// frame that isn't compared counts neither way. `mismatch_follows_count` covers a failed card.
spec fn counts_frame(before: Driver, after: Driver, has_both: Bool, is_same: Bool) -> Bool {
  was = before.tally
  now = after.tally
  if has_failed_card(after) { return true }
  if not has_both or before.settings.mismatch_limit is none {
    now.differed == was.differed and now.agreed == was.agreed
  } else if is_same {
    now.agreed == was.agreed + 1
      and now.differed == if now.agreed >= 8000 { 0 } else { was.differed }
  } else {
    now.agreed == 0 and now.differed == was.differed + 1
  }
}

// There's a mismatch just while the count is at its limit or past it, and a failed test keeps the
// count at zero.
spec fn mismatch_follows_count(driver: Driver) -> Bool {
  count = driver.tally.differed
  driver.has_mismatch() == (driver.settings.mismatch_limit is some(limit) and count >= limit)
    and (count == 0 or not has_failed_card(driver))
}

// The two copies of a played frame are compared, and there's a mismatch just while enough differ.
spec fn compares_played_frame(before: Driver, after: Driver, played: Played) -> Bool {
  (last Selector.play(a, b) returned _
      and counts_frame(before, after, has_played_from_both(before.memory, played), a == b))
    and (if mismatch_follows_count(before) { mismatch_follows_count(after) })
}

// Whether a search is waiting to move the calls for this cause.
spec fn search_wants(driver: Driver, cause: Cause) -> Bool {
  standby = driver.active.other()
  driver.mismatch is some(mismatch)
    and are_both_in_service(driver)
    and not mismatch.is_suspect(standby)
    and if mismatch.is_suspect(driver.active) {
      cause is :audio_differs
    } else {
      cause is :both_cards_passed and mismatch.return_to == standby
    }
}

spec fn has_moved_for_search() -> Bool {
  any Journal.record(entry) returned _ {
    entry.event is :switched(switch) and switch.cause is :audio_differs
  }
}

// Whether a search has moved the calls, or taken them back.
spec fn has_switched_for_mismatch() -> Bool {
  any Journal.record(entry) returned _ {
    entry.event is :switched(switch) and switch.cause is :audio_differs | :both_cards_passed
  }
}

// Where a search will take the calls back to, if both cards pass.
spec fn return_of(driver: Driver) -> Link? { (try driver.mismatch).return_to }

// A search's move sets where the calls go back to, and nothing else does.
spec fn notes_own_move(before: Driver, after: Driver) -> Bool {
  (if after.has_mismatch() {
    return_of(after) == before.active or not has_moved_for_search()
  })
    and (return_of(after) is none
      or return_of(after)
        == if has_moved_for_search() { some(before.active) } else { return_of(before) })
}

// A request neither starts nor ends a mismatch, and clears no card.
spec fn keeps_search(before: Driver, after: Driver) -> Bool {
  identical(after.tally, before.tally)
    and after.past_tests == before.past_tests
    and after.has_mismatch() == before.has_mismatch()
    and every link: Link { after.is_suspect(link) == before.is_suspect(link) }
}
