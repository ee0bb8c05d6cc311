// Runs loopback tests on the standby link. The calls have no backup during one, so it only runs
// while the active link is in good order.

part of trunks

// A link that failed its test is tried again this often, so that its repair is noticed.
const retest_interval = hardware.frames_per_second

// A link gets this many frames between one test and the next, which is enough to fill the delay
// memory and be aligned again.
const rest_time = 300

// What the driver remembers of one link's tests. An abandoned test starts the link's rest like any
// other, but has no verdict, so it doesn't put off the next one that's due.
data PastTests {
  ended_at: Size? = none,   // When the link last left loopback.
  judged_at: Size? = none,  // When it last did so with a verdict.
  verdict: Verdict? = none,
}

// Starts a loopback test of a link at an operator's request. The verdict goes in the journal. Call
// it between calls of `service`.
pub fn Driver.request_test(edit self, link: Link) fails Refusal
    uses hardware.Cards, journal.Journal {
  claim before Cards.start_loopback(looped) { looped == link and looped != old @active }
  claim before Cards.send_probe(probed, _) { is_looped(old self, probed) }
  claim if succeeds { @is_under_test(link) and may_test_standby(old self) }
  claim if fails and link != @active and may_test_standby(old self) {
    (old self).is_under_test(link) or has_lost_signal(@active) or is_too_soon(old self, link, @now)
  }

  claim keeps_frames(old @memory, @memory) and stores_only_arrivals(old @memory, @memory)
  claim @phase == old @phase and identical(@monitors, old @monitors) and @settings == old @settings
  claim @active == old @active and not has_recorded_switch() and follows_loopbacks(old self, self)
  claim spaces_tests(old self, self) and @now == old @now
  claim keeps_search(old self, self) and @lockouts == old @lockouts
  claim return_of(self) == return_of(old self)

  if link == @active { fail :carries_calls }
  if @is_under_test(link) { fail :under_test }
  if not @can_spare_standby() or not Cards.status(@active).has_signal { fail :standby_needed }
  if @is_resting(link) { fail :tested_recently }

  // If the driver is behind, the card's queue may have no room for the first probe's echo.
  _ = @collect_frames(link)
  @start_test()
}

pub fn Driver.is_under_test(self, link: Link) -> Bool { @loopback is not none and link != @active }

fn Driver.has_failed_test(self, link: Link) -> Bool { @past_tests[Int(link)].verdict is :failed }

// A failed standby is no backup anyway, so testing it asks less of the active link.
fn Driver.can_spare_standby(self) -> Bool {
  is_well_enough = match @health(@active) {
    :healthy => true
    :waiting | :degraded => @health(@standby()) is :failed
    :failed => false
  }

  is_well_enough and @has_missed_no_frame(@active)
}

// The active link still mustn't have missed a frame once the one that's due has been played.
fn Driver.can_go_on_testing(self) -> Bool {
  claim result == test_may_go_on(self)

  @can_spare_standby()
    and @streams[Int(@active)].newest is some(newest)
    and @memory.has_all_until(@active, newest)
}

fn Driver.is_resting(self, link: Link) -> Bool {
  @past_tests[Int(link)].ended_at is some(end) and @now - end < rest_time
}

fn Driver.is_test_due(self) -> Bool {
  if @is_locked_out(@standby()) { return false }
  if @is_suspect(@standby()) and not @has_lockout() { return true }
  past = @past_tests[Int(@standby())]
  waited = @now - (past.judged_at else 0)  // With no verdict, it's from the driver's start.
  if past.verdict is :failed { return waited >= retest_interval }
  interval = @settings.test_interval else return false

  // A new driver doesn't know what an earlier one found.
  is_first = past.verdict is none and @past_tests[Int(@active)].verdict is none
  is_first or waited >= interval
}

fn Driver.start_test(edit self) {
  Cards.start_loopback(@standby())
  @loopback = Loopback()
  if edit @mismatch is some(mismatch) { mismatch.note_test_started() }
  @record(:test_started(@standby()))
  @send_probe()
}

// Sends the next probe of a running test, or starts one that's due.
fn Driver.continue_testing(edit self) {
  proved require @loopback is none or may_test_standby(self)

  claim tests_when_it_should(self, @now)
  claim follows_loopbacks(old self, self) and spaces_tests(old self, self)
  claim return_of(self) == return_of(old self) and @has_mismatch() == (old self).has_mismatch()
  claim records_no_move()

  if @loopback is not none {
    @send_probe()
  } else if @is_test_due() and not @is_resting(@standby()) and @can_spare_standby() {
    @start_test()
  }
}

fn Driver.send_probe(edit self) {
  claim (@loopback is none) == (old @loopback is none)

  link = @standby()
  if edit @loopback is some(test) and test.next_probe() is some(probe) {
    Cards.send_probe(link, probe)
  }
}

fn Driver.judge_test(edit self) {
  claim identical(@mismatch, old @mismatch) or @streams[Int(@standby())].newest is none
  claim identical(@tally, old @tally) or has_failed_card(self)
  claim return_of(self) is none or return_of(self) == return_of(old self)
  claim if mismatch_follows_count(old self) { mismatch_follows_count(self) }

  verdict = @loopback?.verdict() else return
  link = @standby()
  @end_loopback()
  @past_tests[Int(link)].judged_at = @now
  @past_tests[Int(link)].verdict = verdict
  @record(if verdict is :passed { :test_passed(link) } else { :test_failed(link) })
  if verdict is :failed { @forget_differences() } else { @clear_suspect(link) }
}

fn Driver.abandon_test(edit self) {
  @end_loopback()
  @record(:test_abandoned(@standby()))
}

fn Driver.end_loopback(edit self) {
  link = @standby()
  Cards.end_loopback(link)
  @loopback = none
  @past_tests[Int(link)].ended_at = @now
  @streams[Int(link)].note_gap()
}
