// Decides when the calls change links, and programs the selector.

part of trunks

fn Driver.reason_to_switch(self) -> Cause? {
  standby = @standby()
  if @phase is not :playing or not @memory.has_due_frame(standby) { return none }
  if @health(standby) is :failed and @health(@active) is not :failed { return none }

  is_missing = not @memory.has_due_frame(@active)
  if not is_missing and not @should_move_early() { return none }
  if @monitors[Int(@active)].first_alarm() is some(alarm) { return :alarm(alarm) }
  if is_missing { :missing_frame } else { :not_yet_trusted }
}

// Whether to leave the active link although it has the frame that's due. A link that has stopped is
// left only once its stored frames run out, since there's no going back for one that the standby
// turns out to lack.
fn Driver.should_move_early(self) -> Bool {
  is_better(@health(@standby()), @health(@active))
    and @is_in_step(@active)
    and @is_unbroken(@standby())
}

table is_better(standby: Health, active: Health) -> Bool {
  _        | :healthy => false
  :healthy | _        => true
  :failed  | _        => false
  _        | :failed  => true
  _        | _        => false
}

// Moves the calls to the standby, unless the selector is stuck.
fn Driver.switch_links(edit self, cause: Cause) {
  to = @standby()
  match Selector.select(to) {
    :latched => {
      @active = to
      @is_selector_stuck = false
      @record(:switched(Switch { to, first_frame: @memory.due, cause }))
    }
    :stuck => {
      if not @is_selector_stuck { @record(:selector_stuck) }
      @is_selector_stuck = true
    }
  }
}
