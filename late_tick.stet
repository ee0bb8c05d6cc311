// A tick that falls after a call has read the cards, but before it has ended a loopback.
//
// The tested link loses that tick's frame to the loopback. By the next call the loopback is over,
// so the missing frame would pass for a gap, and count against a sound link. The call that ends a
// loopback therefore reads the other card once more. If that has a frame, the line has ticked. The
// frame is stored at once, since it may be the one that's due, but its tick is the next call's.

part of trunks

data LateTick { tested: Link, number: FrameNumber }  // The number is of the other link's frame.

// What a call has to add to its own reading of a link.
data Carryover { frames: Ticks = 0, overlaps_loopback: Bool = false }

// Call it when the standby's loopback has just ended.
fn Driver.look_for_late_tick(edit self) {
  claim @loopback is none or not test_may_go_on(old self) or test_may_go_on(self)
  claim keeps_frames(old @memory, @memory) and stores_only_arrivals(old @memory, @memory)

  if Cards.receive(@active) is some(:voice(frame)) {
    @memory.put(@active, frame)
    @late_tick = LateTick { tested: @standby(), number: frame.number }
  }
}

// Call it before the cards are read, since the frame that showed the tick came before theirs.
fn Driver.carry_late_tick_over(edit self) -> [Carryover; 2] {
  var carried = [Carryover {}; 2]
  if @late_tick.take() is some(tick) {
    @follow_number(tick.tested.other(), tick.number)
    carried[Int(tick.tested.other())].frames = 1
    carried[Int(tick.tested)].overlaps_loopback = true
  }

  carried
}
