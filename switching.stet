// Decides when the calls change links, and programs the selector.

part of trunks

// Moves the calls to a link at an operator's request, from the next frame on. It does nothing if
// they're there already, unless that link is locked out, which is always refused. Call it between
// calls of `service`.
pub fn Driver.request_switch(edit self, to: Link) fails Refusal
    uses hardware.Cards, hardware.Selector, journal.Journal {
  claim before Selector.select(link) {
    link == to
      and (old self).health(link) is :healthy
      and (last Cards.status(link) returned status and status.has_signal)
      and not (old self).is_under_test(link)
      and (old @memory).has_due_frame(link)
      and can_take_over(old self, link)
  }

  claim if (old self).is_locked_out(to) { fails :locked_out and Selector.select never called }
  claim @lockouts == old @lockouts

  // While the links are aligned, only a fault or a lockout can turn it down, and they stay aligned.
  claim if fails and (old self).is_aligned() and not @is_locked_out(to) {
    @health(to) is not :healthy or has_lost_signal(to) or Selector.select returned :stuck
  }

  claim @is_aligned() == (old self).is_aligned()

  claim if succeeds { @active == to } else { @active == old @active }
  claim every Journal.record(entry) returned _ {
    if entry.event is :switched(switch) { switch.cause is :operator }
  }

  // No frame is played, skipped or dropped.
  claim identical(@memory, old @memory) and @phase == old @phase and Selector.play never called
  claim Cards.receive never called
  claim Cards.start_loopback never called and Cards.send_probe never called
  claim identical(@monitors, old @monitors) and @settings == old @settings
  claim follows_selector(old self, self) and follows_loopbacks(old self, self)
  claim spaces_tests(old self, self) and @now == old @now
  claim keeps_search(old self, self)

  // A search doesn't undo an operator's move.
  claim return_of(self) == if @active == old @active { return_of(old self) } else { none }

  if @is_locked_out(to) { fail :locked_out }
  if to == @active { return }

  // The signal may have gone since the alarms were last worked out.
  if not Cards.status(to).has_signal { fail :link_failed }
  match @health(to) {
    :failed => fail :link_failed
    :degraded => fail :link_degraded
    :waiting => fail :not_yet_trusted
    :healthy => {}
  }

  if @is_under_test(to) { fail :under_test }
  if not @is_ready_for_calls(to) { fail :not_aligned }
  @switch_links(:operator)
  if @is_selector_stuck { fail :selector_stuck }
}

fn Driver.reason_to_switch(self) -> Cause? {
  claim result is none or (@phase is :playing and @memory.has_due_frame(@standby()))

  // A frame that only the standby has is always a reason, unless only the standby has failed.
  claim if @phase is :playing
      and not @memory.has_due_frame(@active)
      and @memory.has_due_frame(@standby()) {
    result is not none or (@health(@standby()) is :failed and @health(@active) is not :failed)
  }

  // A search moves the calls just when the standby is healthy and the links are aligned, unless
  // there's another reason to.
  claim if result is some(cause) and cause is :audio_differs | :both_cards_passed {
    search_wants(self, cause) and are_both_healthy(self) and @is_aligned()
  }

  claim if search_wants(self, :audio_differs) or search_wants(self, :both_cards_passed) {
    result is not none or @health(@standby()) is not :healthy or not @is_aligned()
  }

  // The calls leave a locked-out link as soon as the links are aligned and the other hasn't failed.
  claim if can_hand_back(self) { result is not none }
  claim if result == :locked_out { can_hand_back(self) }

  // A test that wasn't abandoned doesn't stand in the way of a switch.
  claim if @loopback is not none and test_may_go_on(self) and not @has_failed_test(@active) {
    result is none
  }

  standby = @standby()
  if @phase is not :playing or not @memory.has_due_frame(standby) { return none }
  if @health(standby) is :failed and @health(@active) is not :failed { return none }
  if @is_standby_barred() { return none }

  is_missing = not @memory.has_due_frame(@active)
  if not is_missing and not @should_move_early() {
    return if @has_lockout() { @reason_from_lockout() } else { @reason_from_mismatch() }
  }

  if @monitors[Int(@active)].first_alarm() is some(alarm) { return :alarm(alarm) }
  if is_missing { :missing_frame } else { :not_yet_trusted }
}

// Whether to leave the active link although it has the frame that's due. A link that has stopped is
// left only once its stored frames run out, since there's no going back for one that the standby
// turns out to lack. A faulty card's frames aren't worth waiting for.
fn Driver.should_move_early(self) -> Bool {
  if @should_leave_card() { return not @is_out_of_range(@standby()) }
  is_better(@health(@standby()), @health(@active))
    and @is_delivering_in_range(@active)
    and @is_ready_for_calls(@standby())
}

// Whether the calls are on a card that failed its test, and the standby has no major alarm. The
// card may garble every frame, which is worse than a slip or a few errors.
fn Driver.should_leave_card(self) -> Bool {
  @has_failed_test(@active) and not @has_major_alarm(@standby())
}

table is_better(standby: Health, active: Health) -> Bool {
  _        | :healthy => false
  :healthy | _        => true
  :failed  | _        => false
  _        | :failed  => true
  _        | _        => false
}

// Moves the calls to the standby, unless the selector is stuck.
fn Driver.switch_links(edit self, cause: Cause) {
  proved require @loopback is none

  to = @standby()
  match Selector.select(to) {
    :latched => {
      @active = to
      @is_selector_stuck = false
      if edit @mismatch is some(mismatch) { mismatch.note_switch(from: to.other(), cause) }
      @record(:switched(Switch { to, first_frame: @memory.due, cause }))
    }
    :stuck => {
      if not @is_selector_stuck { @record(:selector_stuck) }
      @is_selector_stuck = true
      @refused_at = @now
    }
  }
}
