// The terms for claims about what the operators hear.

part of trunks

// The number of the frame that the operators will hear next, after any pause.
spec fn next_to_play(driver: Driver) -> FrameNumber? {
  match driver.phase {
    :awaiting_frames => none
    :filling(left) => driver.memory.due +% u16.wrap(left) +% 1
    :playing => driver.memory.due
  }
}

// Whether what was heard is a link's copy of the frame that was reported, or silence if none was.
spec fn is_faithful(heard: Samples, played: Played, link: Link, before: DelayMemory) -> Bool {
  if played is :frame(number) {
    before.get(link, number) == some(heard) or has_arrived(link, number, heard)
  } else {
    heard == hardware.silence
  }
}

// The selector gets one frame, and the operators hear the samples that the selected link's card
// gave for it, or silence.
spec fn plays_what_was_delivered(before: Driver, after: Driver, played: Played) -> Bool {
  Selector.play.calls.size == 1
    and last Selector.play(a, b) returned _
    and is_faithful(if after.active is :a { a } else { b }, played, after.active, before.memory)
}

// Outside a pause, each call plays the frame that was due or reports it lost, and moves on by one.
spec fn plays_in_order(before: Driver, after: Driver, played: Played) -> Bool {
  due = before.memory.due
  if before.phase is :playing and not has_realigned() {
    (played == :frame(due) or played == :lost(due))
      and after.memory.due == due +% 1
      and after.phase is :playing
  }
}

// A pause is one frame shorter, and still ends with the same frame. Any other phase goes on.
spec fn counts_pause_down(before: Driver, after: Driver) -> Bool {
  if before.phase is :filling(left) {
    after.phase == (if left == 0 { :playing } else { :filling(left - 1) })
      and next_to_play(after) == next_to_play(before)
  } else {
    after.phase == before.phase
  }
}

// A pause counts down to the frame that it was waiting for. Only the start or a realignment causes
// one, and the countdown begins as soon as a link is delivering.
spec fn pauses_only_to_fill(before: Driver, after: Driver, played: Played) -> Bool {
  (played is :nothing) == (before.phase is not :playing or has_realigned())
    and (if has_realigned() {
      any link: Link {
        after.phase == :filling(after.settings.max_skew + after.ahead(link))
      }
    })
    and (before.phase is not :filling(_) or counts_pause_down(before, after))
    and (if after.phase is :awaiting_frames {
      after.position(:a) is none and after.position(:b) is none
    })
}

// A link needn't be played if it lacks the frame, or the selector is stuck on the other. Nor need
// one that has failed, unless both have. Then the only excuse is a pause to leave a faulty card.
spec fn is_let_off(before: Driver, after: Driver, link: Link) -> Bool {
  not has_frame_in_time(before.memory, link)
    or (link != after.active and Selector.select returned :stuck)
    or (after.health(link) is :failed
      and (not have_both_failed(after) or (has_realigned() and must_leave_card(after))))
}

// Whether the operators may hear silence, whatever is locked out.
spec fn has_no_frame_to_play(before: Driver, after: Driver) -> Bool {
  before.phase is not :playing or (is_let_off(before, after, :a) and is_let_off(before, after, :b))
}
