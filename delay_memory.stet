// Holds each link's frames, by number, from when they arrive until they're due to be played. That
// lines the links up, since the faster link's copy of a frame simply waits longer.

import ./hardware { Frame, FrameNumber, Link, Samples }

must not panic

// How many frames of each link fit, which is 32 ms. It divides 65,536, so a frame's slot doesn't
// jump when the numbers wrap around.
pub const depth = 256

// Has room for the frame that's due, and those after it up to `depth`.
pub type DelayMemory {
  pub readonly due: FrameNumber,
  slots: [[Samples?; depth]; 2] = [[none; depth]; 2],
}

pub fn DelayMemory.new(due: FrameNumber) -> DelayMemory {
  claim result.due == due
  claim every link: Link {
    every number: FrameNumber { result.get(link, number) is none }
  }

  DelayMemory { due }
}

fn slot_of(number: FrameNumber) -> Int { Int(number) % depth }

// How many frames from now this one is due. It's negative if its time has passed.
pub fn DelayMemory.lead_of(self, number: FrameNumber) -> Int { i16.wrap(number -% @due) }

pub fn DelayMemory.has_room_for(self, number: FrameNumber) -> Bool {
  claim result == ((Int(number) - Int(@due)).floor_mod(65_536) < depth)

  number -% @due < depth
}

pub fn DelayMemory.get(self, link: Link, number: FrameNumber) -> Samples? {
  if @has_room_for(number) { @slots[Int(link)][slot_of(number)] } else { none }
}

pub fn DelayMemory.has_due_frame(self, link: Link) -> Bool { @get(link, @due) is not none }

// Whether a link has every frame from the one that's due up to `last`.
pub fn DelayMemory.has_all_until(self, link: Link, last: FrameNumber) -> Bool {
  claim result
    == (@has_room_for(last) and every number: FrameNumber {
      if number -% @due <= last -% @due { @get(link, number) is not none }
    })

  if not @has_room_for(last) { return false }
  for lead in 0..=(last -% @due) {
    if @get(link, @due +% lead) is none { return false }
  }

  true
}

// Stores a frame, unless it's too late or too early to fit, or the link already has one with that
// number. If the far end uses a number again, the faster link hears of it first, and replacing its
// frame would leave the two links with different audio for the same moment.
pub fn DelayMemory.put(edit self, link: Link, frame: Frame) {
  claim @due == old @due
  claim every other: Link {
    every number: FrameNumber {
      if other == link and number == frame.number and @has_room_for(number) {
        @get(other, number) == some((old self).get(other, number) else frame.samples)
      } else {
        @get(other, number) == (old self).get(other, number)
      }
    }
  }

  if @has_room_for(frame.number) and @get(link, frame.number) is none {
    @slots[Int(link)][slot_of(frame.number)] = frame.samples
  }
}

// Moves on to the next frame. The one that was due is forgotten, so it can't be played again.
pub fn DelayMemory.advance(edit self) {
  claim @due == old @due +% 1
  claim every link: Link {
    every number: FrameNumber {
      @get(link, number) == if number == old @due { none } else { (old self).get(link, number) }
    }
  }

  slot = slot_of(@due)
  @slots[0][slot] = none
  @slots[1][slot] = none
  @due +%= 1
}
