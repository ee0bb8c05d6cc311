// Counts the ticks that brought a link no frame, where neither its card nor an alarm reports them.
//
// A frame on either link shows that a tick has passed. A call that finds none may only be making up
// for a late one, so its tick is in doubt, and counts only if the link skips a number for it.

import ./backlog { Ticks }
import ./hardware
import ./stream { Quiet, Stream }

must only panic explicitly

pub type GapCounter {
  missed: Quiet = 0,    // In the gap that hasn't ended yet.
  in_doubt: Quiet = 0,  // Since the link's last frame.

  // The numbers that were skipped lately, less the frames that were counted here or by the card. In
  // a late call, a skip can be seen before its ticks, and a card's count before its skip.
  unexplained: u16 = 0,  // It wraps around, as the numbers and the card's counters do.

  // A late call in a loopback hides the ticks that the other link missed. They turn up as ticks in
  // doubt when it's made up, however much later, so this many of those are let off.
  allowance: Ticks = 0,

  // Whether this gap has an alarm of its own, or comes before the link's first frames.
  is_excused: Bool = true,
}

pub fn GapCounter.new() -> GapCounter { GapCounter {} }

// Takes one call's findings, and returns the errors of any gaps that ended in it. `counted` is how
// many frames the card has counted since the last call.
pub fn GapCounter.update(
  edit self,
  stream: Stream,
  counted: Size,
  has_signal: Bool,
  is_tick_in_doubt: Bool,
) -> Size {
  missed = @missed + @newly_missed(stream, counted, is_tick_in_doubt)

  // A late call can end one gap and start another, which may yet raise an alarm.
  @missed = min(missed, stream.quiet_for)
  is_down = not has_signal or stream.has_stopped()
  errors = if is_down or @is_excused { 0 } else { missed - @missed }
  @is_excused = is_down or (@is_excused and not stream.intake.has_sequence)
  errors
}

// Returns how many more ticks are now known to have brought nothing, not even a damaged frame.
fn GapCounter.newly_missed(edit self, stream: Stream, counted: Size, is_tick_in_doubt: Bool) -> u8 {
  intake = stream.intake
  uncounted = max(intake.empty_ticks - counted, 0)
  certain = if is_tick_in_doubt { 0 } else { uncounted }

  // Across an outage or a loopback, numbers are skipped anyway.
  can_confirm = not @is_excused and stream.newest is not none
  if can_confirm { @unexplained +%= intake.skipped } else { @unexplained = 0 }
  @unexplained -%= u16.wrap(counted + certain)
  if intake.frames == 0 {
    if can_confirm and uncounted > certain { @note_doubt(stream.quiet_for) }
    return u8(certain)
  }

  if intake.is_off_clock { @allowance = hardware.queue_size - 1 }
  confirmed = Int(i16.wrap(@unexplained)).clamp(0, @in_doubt)
  @in_doubt = 0

  // Once the link runs smoothly, whatever is left was a jump in the numbers.
  is_smooth = intake.skipped == 0 and intake.empty_ticks == 0 and counted == 0
  @unexplained = if is_smooth { 0 } else { @unexplained -% u16(confirmed) }
  u8(certain + confirmed)
}

fn GapCounter.note_doubt(edit self, quiet_for: Quiet) {
  if @allowance > 0 { @allowance -= 1 } else if @in_doubt < quiet_for { @in_doubt += 1 }
}
