// The terms for claims about what's read from the cards, and what the delay memory keeps of it.

part of trunks

// Whether a card was read until it had nothing left, or had given all that its queue can hold.
spec fn has_emptied_queue(link: Link) -> Bool {
  Cards.receive(link) returned none or Cards.receive(link).calls.size >= hardware.queue_size
}

spec fn has_read_both_cards() -> Bool {
  has_emptied_queue(:a)
    and has_emptied_queue(:b)
    and Cards.status(:a) called
    and Cards.status(:b) called
}

spec fn has_lost_signal(link: Link) -> Bool {
  any Cards.status(card) returned status { card == link and not status.has_signal }
}

spec fn keeps_lost_signals(statuses: [CardStatus; 2]) -> Bool {
  every Cards.status(link) returned status {
    status.has_signal or not statuses[Int(link)].has_signal
  }
}

spec fn has_arrived(link: Link, number: FrameNumber, samples: Samples) -> Bool {
  any Cards.receive(card) returned arrival {
    card == link
      and arrival is some(:voice(frame))
      and frame.number == number
      and frame.samples == samples
  }
}

// Whether a link's copy of the frame that was due had been stored, or has arrived in this call.
spec fn has_frame_in_time(before: DelayMemory, link: Link) -> Bool {
  before.get(link, before.due) is not none
    or any Cards.receive(card) returned arrival {
      card == link and arrival is some(:voice(frame)) and frame.number == before.due
    }
}

// Whether the memory has each link's copy of the frame that was due, just if that came in time.
spec fn has_frames_in_time(before: DelayMemory, after: DelayMemory) -> Bool {
  after.due == before.due
    and after.has_due_frame(:a) == has_frame_in_time(before, :a)
    and after.has_due_frame(:b) == has_frame_in_time(before, :b)
}

spec fn is_empty(memory: DelayMemory) -> Bool {
  every link: Link {
    every number: FrameNumber { memory.get(link, number) is none }
  }
}

// Each stored frame was there before, or has just come from its link's card with those samples.
spec fn stores_only_arrivals(before: DelayMemory, after: DelayMemory) -> Bool {
  every link: Link {
    every number: FrameNumber {
      if after.get(link, number) is some(samples) {
        before.get(link, number) == some(samples) or has_arrived(link, number, samples)
      }
    }
  }
}

// No stored frame is dropped or changed, and each one that arrives and fits is stored. That leaves
// out the frame that has been played, if one has.
spec fn keeps_unplayed_frames(
  before: DelayMemory,
  after: DelayMemory,
  played: FrameNumber?,
) -> Bool {
  keeps_stored = every link: Link {
    every number: FrameNumber {
      played == number
        or before.get(link, number) is none
        or after.get(link, number) == before.get(link, number)
    }
  }

  keeps_stored
    and every Cards.receive(link) returned arrival {
      if arrival is some(:voice(frame)) and before.has_room_for(frame.number) {
        played == frame.number or after.get(link, frame.number) is not none
      }
    }
}

// The same, for a call or a step that plays nothing.
spec fn keeps_frames(before: DelayMemory, after: DelayMemory) -> Bool {
  after.due == before.due and keeps_unplayed_frames(before, after, none)
}

// No frame is made up. Once the driver has its timing, it keeps each one that isn't due yet, unless
// it realigns.
spec fn keeps_frames_until_due(before: Driver, after: Driver) -> Bool {
  stores_only_arrivals(before.memory, after.memory)
    and if before.phase is not :awaiting_frames and not has_realigned() {
      keeps_unplayed_frames(before.memory, after.memory, before.memory.due)
    }
}
