// Counts the frames whose two copies differed, and forgets them after a second of agreement.

import ./hardware

must only panic explicitly

// This many compared frames in a row have to agree.
const agreement_time = hardware.frames_per_second

pub type Tally {
  pub readonly differed: Size = 0,
  pub readonly agreed: Size = 0,  // In a row, since the last frame that differed.
}

pub fn Tally.new() -> Tally { Tally {} }

pub fn Tally.note_difference(edit self) {
  @differed += 1
  @agreed = 0
}

pub fn Tally.note_agreement(edit self) {
  @agreed += 1
  if @agreed >= agreement_time { @differed = 0 }
}
