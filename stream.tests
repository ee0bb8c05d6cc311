// Returns the stream as it is in the tick after the last of these frames.
fn stream_of(numbers: [FrameNumber]) -> Stream {
  var stream = Stream {}
  for number in numbers {
    stream.note_frame(number)
    stream.note_ticks(1)
    stream.end_frame()
  }

  stream.note_ticks(1)
  stream
}

test "it takes two frames in a row to set the position" {
  expect stream_of([9]).position() is none
  expect stream_of([9, 10]).position() == 11
  expect stream_of([65_535, 0]).position() == 1
}

test "one stray number doesn't move the position" {
  expect stream_of([9, 10, 5000]).position() == 12
}

test "a card that repeats one frame has stopped" {
  expect not stream_of([9] + List.filled(16, u16(10))).has_stopped()
  expect stream_of([9] + List.filled(17, u16(10))).has_stopped()
}

test "frames that queued up for a late call don't move the position on" {
  var stream = stream_of([9, 10])
  stream.end_frame()
  for number in 12..20 { stream.note_frame(u16(number)) }
  stream.note_ticks(8)
  expect stream.position() == 12 and stream.ahead == 7
}
