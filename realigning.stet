// Finds the frames again when the only ones on offer don't fit the delay memory, as after the far
// end restarts its numbering, or when the surviving link is much slower than the one that failed.
// The audio slips, so this is a last resort, or else the way off a card that failed its test.

part of trunks

// The selector is only tried for a link that has the frame that's due, so it takes a realignment to
// find out whether it's still stuck. That pauses the audio, and isn't done more often than this.
const selector_retry_interval = hardware.frames_per_second

// A link that keeps dropping out looks sound between its gaps, so it has to stay so for this long.
const clean_time = hardware.frames_per_second

fn Driver.realign_if_needed(edit self) {
  proved require every link: Link {
    if @is_out_of_range(link) { @has_alarm(link, :out_of_range) }
  }

  claim records_true_slip(old self, self) and not has_recorded_switch()
  claim if has_realigned() {
    ((old self).has_run_dry() or realigns_to_leave_card(old self, self))
      and old @phase is :playing
      and is_empty(@memory)
      and any link: Link { @phase == :filling(@settings.max_skew + 1 + @ahead(link)) }
  } else {
    identical(self, old self)
      and (not (must_leave_card(self) and @is_standby_beyond_reach()) or @was_refused_lately())
  }

  if @link_to_realign_to() is some(link) and @position(link) is some(position) {
    @record(:realigned(link, @memory.lead_of(position +% u16(@ahead(link) + 1))))
    @lock_to(position, @ahead(link))
  }
}

fn Driver.link_to_realign_to(self) -> Link? {
  if @should_leave_card() and @is_standby_beyond_reach() and not @was_refused_lately() {
    return @standby()
  }

  if not @has_run_dry() { return none }
  for link in [@active, @standby()] {
    if @should_realign_to(link) { return link }
  }

  none
}

// It has to have run out of frames too, or the audio could slip while the links are aligned.
fn Driver.is_standby_beyond_reach(self) -> Bool {
  @phase is :playing and @is_out_of_range(@standby()) and @is_spent(@standby())
}

// Whether each link that can have the calls has failed, and lacks the frame that's due.
fn Driver.has_run_dry(self) -> Bool {
  @phase is :playing and @is_spent(@active) and (@was_just_refused() or @is_spent(@standby()))
}

// Whether the selector has refused to leave a spent link in this frame. That's only tried when the
// standby has the frame, and otherwise its last refusal may be long past.
fn Driver.was_just_refused(self) -> Bool {
  @is_selector_stuck and @memory.has_due_frame(@standby())
}

fn Driver.was_refused_lately(self) -> Bool {
  @is_selector_stuck and @now - @refused_at < selector_retry_interval
}

fn Driver.is_spent(self, link: Link) -> Bool {
  not @memory.has_due_frame(link) and @health(link) is :failed
}

// A link that's in step is only given up for a cleaner one. Otherwise two bad links would take
// turns, and the audio would slip each time.
fn Driver.should_realign_to(self, link: Link) -> Bool {
  rival = link.other()
  if not @is_out_of_range(link) or @has_alarm(link, :no_signal) { return false }
  if not @is_in_step(rival) { return true }
  if @was_just_refused() { return link == @active }
  if link != @active and @was_refused_lately() { return false }
  if @has_alarm(rival, :failed_test) { return not @damages_audio(link) }
  (@has_alarm(rival, :severe_errors) or @has_alarm(rival, :no_frames)) and @is_clean(link)
}

fn Driver.damages_audio(self, link: Link) -> Bool {
  @has_alarm(link, :severe_errors) or @has_alarm(link, :failed_test)
}

fn Driver.is_clean(self, link: Link) -> Bool {
  last = @last_unfit[Int(link)] else return true
  @now - last >= clean_time
}
