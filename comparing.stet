// Compares the two links' copies of each frame, since no test can reach the card with the calls.

part of trunks

// Whether the links' audio has differed in `mismatch_limit` frames, and hasn't since agreed for a
// second or been explained by a failed test. It's no alarm on either link.
pub fn Driver.has_mismatch(self) -> Bool { @is_mismatched }

// Call it for a frame that has just been played.
fn Driver.compare_copies(edit self) {
  limit = @settings.mismatch_limit else return
  if @has_failed_test(:a) or @has_failed_test(:b) { return }
  a = @memory.get(:a, @memory.due) else return
  b = @memory.get(:b, @memory.due) else return

  if a == b { @tally.note_agreement() } else { @tally.note_difference() }
  if not @has_mismatch() and @tally.differed >= limit {
    @is_mismatched = true
    @record(:audio_differs)
  } else if @has_mismatch() and @tally.differed == 0 {
    @is_mismatched = false
    @record(:audio_agrees)
  }
}

// A failed test explains any difference.
fn Driver.forget_differences(edit self) {
  @tally = Tally()
  @is_mismatched = false
}
