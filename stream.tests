// Returns the stream as it is in the tick after the last of these frames.
fn stream_of(numbers: [FrameNumber]) -> Stream {
  var stream = Stream {}
  for number in numbers {
    stream.note_frame(number)
    stream.note_ticks(1)
    stream.end_frame()
  }

  stream.note_ticks(1)
  stream
}

test "it takes two frames in a row to set the position" {
  expect stream_of([9]).position() is none
  expect stream_of([9, 10]).position() == 11
  expect stream_of([65_535, 0]).position() == 1
}

test "one stray number doesn't move the position" {
  expect stream_of([9, 10, 5000]).position() == 12
}

test "a card that repeats one frame has stopped" {
  expect not stream_of([9] + List.filled(16, u16(10))).has_stopped()
  expect stream_of([9] + List.filled(17, u16(10))).has_stopped()
}

test "frames that queued up for a late call don't move the position on" {
  var stream = stream_of([9, 10])
  stream.end_frame()
  for number in 12..20 { stream.note_frame(u16(number)) }
  stream.note_ticks(8)
  expect stream.position() == 12 and stream.ahead == 7
}

test "a late call only finds a link quiet if its last ticks brought nothing in sequence" {
  (numbers, quiet_for) = each(
    (List.filled_by(2, i => u16(12 + i)), 4),
    ([12, 13, 13, 13, 13, 13], 4),
    ([16, 17], 0),
    ([12, 13, 16, 17], 0),
    ([2, 3, 4, 5, 6, 7], 0),
    ([12, 13, 14, 2, 3], 1),
  )

  var stream = stream_of([9, 10])
  for number in numbers { stream.note_frame(number) }
  stream.note_ticks(6)
  expect stream.quiet_for == quiet_for
}
