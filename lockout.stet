// Takes a link out of service while a technician works on it.

part of trunks

// Locks out the standby, whatever its health, until it's released. It does nothing if the standby
// is locked out already. Call it between calls of `service`.
pub fn Driver.lock_out(edit self, link: Link) fails Refusal uses journal.Journal {
  claim fails == (link == @active)
  claim @is_locked_out(link) == (succeeds or (old self).is_locked_out(link))
  claim only_changes_lockout(old self, self, link)

  if link == @active { fail :carries_calls }
  if @is_locked_out(link) { return }
  @lockouts[Int(link)] = true
  @record(:locked_out(link))
}

// Ends a link's lockout, if it has one. Call it between calls of `service`.
pub fn Driver.release(edit self, link: Link) uses journal.Journal {
  claim not @is_locked_out(link) and only_changes_lockout(old self, self, link)

  if not @is_locked_out(link) { return }
  @lockouts[Int(link)] = false
  @record(:released(link))
}

pub fn Driver.is_locked_out(self, link: Link) -> Bool { @lockouts[Int(link)] }

fn Driver.has_lockout(self) -> Bool { @is_locked_out(:a) or @is_locked_out(:b) }

// Whether a lockout keeps the calls off the standby in this frame. It gives way rather than leave
// them on a faulty card, or on a link that lacks the frame.
fn Driver.is_standby_barred(self) -> Bool {
  @is_locked_out(@standby()) and @memory.has_due_frame(@active) and not @should_leave_card()
}

// A locked-out link that had to take the calls gives them back once that can't be heard. It may be
// carrying a test tone, so the other link needn't be healthy.
fn Driver.reason_from_lockout(self) -> Cause? {
  if @is_locked_out(@standby()) or not @is_locked_out(@active) { return none }
  if @health(@standby()) is not :failed and @is_aligned() { :locked_out } else { none }
}
