// Returns the ticks that pass before each call, given the frames that it finds.
fn ticks_for(take calls: List<Ticks>) -> List<Ticks> {
  var backlog = Backlog()
  for edit call in calls { call = backlog.note_call(call) }
  calls
}

test "a call that's on time takes one tick, with or without a frame" {
  expect ticks_for([1, 0, 0, 1]) == [1, 1, 1, 1]
}

test "a late call takes all the ticks, and those that catch up take none" {
  expect ticks_for([3, 0, 0, 0]) == [3, 0, 0, 1]
  expect ticks_for([3, 1, 0, 2, 0, 0, 0]) == [3, 1, 0, 2, 0, 0, 1]
}

test "no more calls are owed than a card's queue holds" {
  expect ticks_for([16, 16, 16] + List.filled(16, 0)).last_items(2) == [0, 1]
}
