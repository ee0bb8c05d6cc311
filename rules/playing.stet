// The terms for claims about what the operators hear.

part of trunks

// The number of the frame that the operators will hear next, after any pause.
spec fn next_to_play(driver: Driver) -> FrameNumber? {
  match driver.phase {
    :searching => none
    :filling(left) => driver.memory.due +% u16.wrap(left) +% 1
    :playing => driver.memory.due
  }
}

// Whether what was heard is a link's copy of the frame that was reported, or silence if none was.
spec fn is_faithful(heard: Samples, played: Played, link: Link, before: DelayMemory) -> Bool {
  if played is :frame(number) {
    before.get(link, number) == some(heard) or has_arrived(link, number, heard)
  } else {
    heard == hardware.silence
  }
}
