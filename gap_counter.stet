// Counts the ticks that brought a link no frame, where neither its card nor an alarm reports them.
//
// A frame on either link shows that a tick has passed. A call that finds none may only be making up
// for a late one, so its tick is in doubt, and counts only if the link skips a number for it.

import ./stream { Quiet, Stream }

must only panic explicitly

pub type GapCounter {
  missed: Quiet = 0,    // In the gap that hasn't ended yet.
  in_doubt: Quiet = 0,  // Since the link's last frame.

  // The numbers that were skipped lately, less the frames that were counted here or by the card. In
  // a late call, a skip can be seen before its ticks, and a card's count before its skip.
  unexplained: u16 = 0,  // It wraps around, as the numbers and the card's counters do.

  // Whether this gap has an alarm of its own, or comes before the link's first frames.
  is_excused: Bool = true,
}

pub fn GapCounter.new() -> GapCounter { GapCounter {} }

// Takes one call's findings, and returns the errors of any gaps that ended in it. `counted` is how
// many frames the card has counted since the last call.
pub fn GapCounter.update(edit self, stream: Stream, counted: Size, has_signal: Bool) -> Size {
  missed = @missed + @newly_missed(stream, counted)

  // A late call can end one gap and start another, which may yet raise an alarm.
  @missed = min(missed, stream.quiet_for)
  is_down = not has_signal or stream.has_stopped()
  errors = if is_down or @is_excused { 0 } else { missed - @missed }
  @is_excused = is_down or (@is_excused and not stream.intake.has_sequence)
  errors
}

// Returns how many more ticks are now known to have brought nothing, not even a damaged frame.
fn GapCounter.newly_missed(edit self, stream: Stream, counted: Size) -> u8 {
  intake = stream.intake
  uncounted = max(intake.empty_ticks - counted, 0)
  certain = if intake.is_in_doubt { 0 } else { uncounted }

  // Across an outage or a loopback, numbers are skipped anyway.
  can_confirm = not @is_excused and stream.newest is not none
  if can_confirm { @unexplained +%= intake.skipped } else { @unexplained = 0 }
  @unexplained -%= u16.wrap(counted + certain)
  if intake.frames == 0 {
    if can_confirm and uncounted > certain and @in_doubt < stream.quiet_for { @in_doubt += 1 }
    return u8(certain)
  }

  confirmed = Int(i16.wrap(@unexplained)).clamp(0, @in_doubt)
  @in_doubt = 0

  // Once the link runs smoothly, whatever is left was a jump in the numbers.
  is_smooth = intake.skipped == 0 and intake.empty_ticks == 0 and counted == 0
  @unexplained = if is_smooth { 0 } else { @unexplained -% u16(confirmed) }
  u8(certain + confirmed)
}
