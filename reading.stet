// Reads the cards into the delay memory, and has each link's stream follow its frames' numbers.

part of trunks

// Collects both cards' frames and returns their registers, all as they were at one moment. A tick
// between two reads would otherwise look like a gap on one link, or have an error counted twice.
fn Driver.read_cards(edit self) -> [CardStatus; 2] {
  claim has_read_both_cards() and keeps_lost_signals(result)
  claim keeps_frames(old @memory, @memory) and stores_only_arrivals(old @memory, @memory)
  claim (@loopback is none) == (old @loopback is none)
  claim records_no_move()

  carried = @carry_late_tick_over()
  var from_a = @collect_frames(:a), from_b = @collect_frames(:b)
  var statuses = [Cards.status(:a), Cards.status(:b)]

  // If more frames have come by now, the line has ticked, and this is simply a later call.
  loop {
    invariant has_emptied_queue(:a) and has_emptied_queue(:b) and keeps_lost_signals(statuses)
    invariant keeps_frames(old @memory, @memory) and stores_only_arrivals(old @memory, @memory)
    decreases 2 * hardware.queue_size - from_a - from_b

    more_a = @collect_frames(:a, at_most: hardware.queue_size - from_a)
    more_b = @collect_frames(:b, at_most: hardware.queue_size - from_b)
    if more_a == 0 and more_b == 0 { break }
    from_a += more_a
    from_b += more_b
    statuses = [read_status_again(:a, statuses[0]), read_status_again(:b, statuses[1])]
  }

  @note_ticks(from_a, from_b, carried)
  statuses
}

// A loss of signal counts, even if it was over by the second reading.
fn read_status_again(link: Link, earlier: CardStatus) -> CardStatus {
  status = Cards.status(link)
  CardStatus { ..status, has_signal: earlier.has_signal and status.has_signal }
}

// Takes up to `at_most` frames and echoes from a card, which by default is all that its queue can
// hold. Returns how many of them were the far end's frames.
fn Driver.collect_frames(edit self, link: Link, at_most: Ticks = hardware.queue_size) -> Ticks {
  claim at_most < hardware.queue_size or has_emptied_queue(link)
  claim result <= at_most and Cards.receive(link.other()) never called
  claim keeps_frames(old @memory, @memory) and stores_only_arrivals(old @memory, @memory)
  claim (@loopback is none) == (old @loopback is none)
  claim records_no_move()

  var count = 0
  for _ in 0..at_most {
    arrival = Cards.receive(link) else break
    match arrival {
      :voice(frame) => {
        @follow_number(link, frame.number)
        @memory.put(link, frame)
        count += 1
      }
      :echo(samples) => if link != @active and edit @loopback is some(test) {
        test.note_echo(samples)
      }
    }
  }

  count
}

fn Driver.follow_number(edit self, link: Link, number: FrameNumber) {
  claim records_no_move()

  @streams[Int(link)].note_frame(number)
  if @streams[Int(link)].take_jump() is some(size) { @record(:numbers_went_back(link, size)) }
}

// Works out how many ticks have passed since the last call, from the frames that each card had.
fn Driver.note_ticks(edit self, from_a: Ticks, from_b: Ticks, carried: [Carryover; 2]) {
  frames = max(from_a + carried[0].frames, from_b + carried[1].frames)
  ticks = @backlog.note_call(frames)
  for link in Link.all {
    overlaps_loopback = @is_under_test(link) or carried[Int(link)].overlaps_loopback
    @streams[Int(link)].note_ticks(ticks, overlaps_loopback, is_in_doubt: frames == 0)
  }
}
