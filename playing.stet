// Takes the timing from a link, and then feeds the selector the frame that's due in each call.

part of trunks

type Phase =
  | awaiting_frames  // Neither link has delivered yet, so there's no timing.
  | filling(Size)    // A pause while the delay memory fills, for this many frames and one more.
  | playing

// A new driver follows the first link to deliver, or the active one if both do.
fn Driver.take_first_timing(edit self) {
  link = if @position(@active) is none { @standby() } else { @active }
  if @position(link) is some(position) { @take_timing(position, @ahead(link)) }
}

// Takes the timing from a link's position, and starts afresh with the next frame to arrive. The
// pause also has to cover those that the link is ahead by, since they've been read already.
fn Driver.take_timing(edit self, position: FrameNumber, ahead: stream.Ahead) {
  wait = @settings.max_skew + 1
  @memory = DelayMemory(position -% u16(wait))
  @phase = :filling(wait + ahead)
}

fn Driver.play(edit self) -> Played {
  // The selector is fed each link's copy of the frame that's due.
  claim before Selector.play(a, b) {
    if old @phase is :playing {
      a == ((old @memory).get(:a, old @memory.due) else hardware.silence)
        and b == ((old @memory).get(:b, old @memory.due) else hardware.silence)
    }
  }

  claim last Selector.play(a, b) returned _
    and (if @active is :a { a } else { b })
      == if result is :frame(number) {
        (old @memory).get(@active, number) else hardware.silence
      } else {
        hardware.silence
      }

  claim (result is :frame(_)) == (old @phase is :playing and (old @memory).has_due_frame(@active))
  claim Selector.play.calls.size == 1
  claim if old @phase is :playing {
    @phase is :playing and (result == :frame(@memory.due) or result == :lost(@memory.due))
  } else {
    result is :nothing
  }

  claim if old @phase is :filling(left) {
    @phase == (if left == 0 { :playing } else { :filling(left - 1) })
  } else {
    @phase == old @phase
  }

  due = @memory.due
  var played = Played.nothing
  if @phase is :playing {
    played = if @memory.has_due_frame(@active) { :frame(due) } else { :lost(due) }
    Selector.play(
      @memory.get(:a, due) else hardware.silence,
      @memory.get(:b, due) else hardware.silence,
    )
  } else {
    Selector.play(hardware.silence, hardware.silence)
  }

  if @phase is :filling(left) {
    @phase = if left == 0 { :playing } else { :filling(left - 1) }
  }

  played
}

// The memory and the streams move on together, so each link stays as it was judged.
fn Driver.end_frame(edit self) {
  claim @is_out_of_range(:a) == (old self).is_out_of_range(:a)
  claim @is_out_of_range(:b) == (old self).is_out_of_range(:b)
  claim if test_may_go_on(old self) { may_test_standby(self) }
  claim @memory.due == old @memory.due +% 1

  @memory.advance()
  for edit stream in @streams { stream.end_frame() }
}
