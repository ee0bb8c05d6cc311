// Finds the frames again when the only ones on offer don't fit the delay memory, as after the far
// end restarts its numbering, or when the surviving link is much slower than the one that failed.
// The audio slips, so this is a last resort, or else the way off a card that failed its test.

part of trunks

// The selector is only tried for a link that has the frame that's due, so it takes a realignment to
// find out whether it's still stuck. That pauses the audio, and isn't done more often than this.
const selector_retry_interval = hardware.frames_per_second

fn Driver.realign_if_needed(edit self) {
  proved require every link: Link {
    if @is_out_of_range(link) { @has_alarm(link, :out_of_range) }
  }

  claim records_true_slip(old self, self) and not has_recorded_switch()
  claim if has_realigned() {
    ((old self).has_run_dry() or realigns_to_leave_card(old self, self))
      and old @phase is :playing
      and is_empty(@memory)
      and any link: Link { @phase == :filling(@settings.max_skew + 1 + @ahead(link)) }
  } else {
    identical(self, old self)
      and (not (must_leave_card(self) and @is_standby_beyond_reach()) or @was_refused_lately())
  }

  if @link_to_realign_to() is some(link) and @position(link) is some(position) {
    @record(:realigned(link, @memory.lead_of(position +% u16(@ahead(link) + 1))))
    @take_timing(position, @ahead(link))
  }
}

fn Driver.link_to_realign_to(self) -> Link? {
  if @should_leave_card() and @is_standby_beyond_reach() and not @was_refused_lately() {
    return @standby()
  }

  if not @has_run_dry() { return none }
  for link in [@active, @standby()] {
    if @should_realign_to(link) { return link }
  }

  none
}

// It has to have run out of frames too, or the audio could slip while the links are aligned.
fn Driver.is_standby_beyond_reach(self) -> Bool {
  @phase is :playing and @is_out_of_range(@standby()) and @has_failed_and_run_out(@standby())
}

// Whether each link that can have the calls has failed, and lacks the frame that's due.
fn Driver.has_run_dry(self) -> Bool {
  @phase is :playing
    and @has_failed_and_run_out(@active)
    and (@was_just_refused() or @has_failed_and_run_out(@standby()))
}

// Whether the selector has refused to leave a failed link in this frame. That's only tried when the
// standby has the frame, and otherwise its last refusal may be long past.
fn Driver.was_just_refused(self) -> Bool {
  @is_selector_stuck and @memory.has_due_frame(@standby())
}

fn Driver.was_refused_lately(self) -> Bool {
  @is_selector_stuck and @now - @refused_at < selector_retry_interval
}

// Whether to take the timing from this link, once the driver has run dry.
fn Driver.should_realign_to(self, link: Link) -> Bool {
  // A realignment only helps a link that's delivering out of range.
  if not @is_out_of_range(link) or @has_alarm(link, :no_signal) { return false }

  // If the other link isn't delivering in range either, there's nothing to lose.
  if not @is_delivering_in_range(link.other()) { return true }

  // While the selector refuses to move, only the link that it's on can be heard.
  if @was_just_refused() { return link == @active }

  // It costs a pause to find out whether the selector is still stuck.
  if link != @active and @was_refused_lately() { return false }

  @is_worth_a_slip(link)
}

// Whether a link that's out of range is better than its rival, which has failed but still delivers.
// It has to be clearly so, or two bad links would take turns, and the audio would slip each time.
fn Driver.is_worth_a_slip(self, link: Link) -> Bool {
  rival = link.other()

  // A faulty card may garble every frame, so even a link that has been dropping out is better.
  if @has_alarm(rival, :failed_test) {
    return not @has_alarm(link, :severe_errors) and not @has_alarm(link, :failed_test)
  }

  // A rival with severe errors, or that keeps going mute, is only given up for a clean link.
  (@has_alarm(rival, :severe_errors) or @has_alarm(rival, :no_frames))
    and not @had_major_alarm_lately(link)
}
