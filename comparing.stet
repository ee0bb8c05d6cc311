// Compares the two links' copies of each frame, since no test can reach the card with the calls.
// If they differ, it has each card tested in turn.

part of trunks

// Whether the links' audio has differed in `mismatch_limit` frames, and hasn't since agreed for a
// second or been explained by a failed test. It's no alarm on either link.
pub fn Driver.has_mismatch(self) -> Bool { @mismatch is not none }

// Call it for a frame that has just been played.
fn Driver.compare_copies(edit self) {
  spec memory = old @memory
  spec is_same = memory.get(:a, memory.due) == memory.get(:b, memory.due)
  spec has_both = memory.has_due_frame(:a) and memory.has_due_frame(:b)

  claim counts_frame(old self, self, has_both, is_same)
  claim if mismatch_follows_count(old self) { mismatch_follows_count(self) }

  // Links that carry the same samples never get a mismatch, and nor does a missing frame cause one.
  claim if mismatch_follows_count(old self) and (is_same or not has_both) {
    (old self).has_mismatch() or not @has_mismatch()
  }

  // A new mismatch suspects both cards, has no move to undo, and touches no alarm or wait.
  claim (old self).has_mismatch() or not @has_mismatch() or (@is_suspect(:a) and @is_suspect(:b))
  claim return_of(self) == if @has_mismatch() { return_of(old self) } else { none }
  claim identical(@monitors, old @monitors)
  claim records_no_move()

  limit = @settings.mismatch_limit else return
  if @has_failed_test(:a) or @has_failed_test(:b) { return }
  a = @memory.get(:a, @memory.due) else return
  b = @memory.get(:b, @memory.due) else return

  if a == b { @tally.note_agreement() } else { @tally.note_difference() }
  if not @has_mismatch() and @tally.differed >= limit {
    @mismatch = Mismatch()
    @record(:audio_differs)
  } else if @has_mismatch() and @tally.differed == 0 {
    @mismatch = none
    @record(:audio_agrees)
  }
}

// A failed test explains any difference.
fn Driver.forget_differences(edit self) {
  @tally = Tally()
  @mismatch = none
}

fn Driver.clear_suspect(edit self, link: Link) {
  if edit @mismatch is some(mismatch) and mismatch.note_test_passed(link) {
    @record(:both_cards_passed)
  }
}

fn Driver.is_suspect(self, link: Link) -> Bool {
  @mismatch is some(mismatch) and mismatch.is_suspect(link)
}

// A mismatch doesn't say which link is wrong, so it's never worth a frame or a less healthy link.
fn Driver.reason_from_mismatch(self) -> Cause? {
  cause = try @mismatch?.reason_to_move(@standby())
  if @health(@standby()) is :healthy and @is_aligned() { cause } else { none }
}
