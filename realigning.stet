// Finds the frames again when the only ones on offer don't fit the delay memory, as after the far
// end restarts its numbering, or when the surviving link is much slower than the one that failed.
// The audio slips, so this is a last resort.

part of trunks

fn Driver.realign_if_needed(edit self) {
  proved require every link: Link {
    if @is_out_of_range(link) { @has_alarm(link, :out_of_range) }
  }

  claim records_true_slip(old self, self) and not has_recorded_switch()
  claim if has_realigned() {
    (old self).has_run_dry() and @phase == :filling(@settings.max_skew + 1) and is_empty(@memory)
  } else {
    identical(self, old self)
  }

  if not @has_run_dry() { return }
  for link in [@active, @standby()] {
    if @position(link) is some(position) and @should_realign_to(link) {
      @record(:realigned(link, @memory.lead_of(position +% 1)))
      @lock_to(position)
      return
    }
  }
}

// Whether each link that the selector can reach has failed, and lacks the frame that's due.
fn Driver.has_run_dry(self) -> Bool {
  // A switch is only tried when the standby has the frame. Otherwise the selector's last refusal
  // may be long past.
  was_just_refused = @is_selector_stuck and @memory.has_due_frame(@standby())
  @phase is :playing and @is_spent(@active) and (was_just_refused or @is_spent(@standby()))
}

fn Driver.is_spent(self, link: Link) -> Bool {
  not @memory.has_due_frame(link) and @health(link) is :failed
}

// A link that's in step is only given up for a cleaner one. Otherwise two bad links would take
// turns, and the audio would slip each time.
fn Driver.should_realign_to(self, link: Link) -> Bool {
  rival = link.other()
  if not @is_out_of_range(link) or @has_alarm(link, :no_signal) { return false }
  if not @is_in_step(rival) { return true }
  if @is_selector_stuck { return link == @active }
  @damages_audio(rival) and not @damages_audio(link)
}

fn Driver.damages_audio(self, link: Link) -> Bool {
  @has_alarm(link, :severe_errors) or @has_alarm(link, :failed_test)
}
