fn frame(number: FrameNumber, sample: u8 = 1) -> Frame { Frame { number, samples: [sample; 32] } }

test "only the frame that's due and the next 255 fit" {
  due = each(u16(0), 1000, 65_500)
  var memory = DelayMemory(due)
  for number in [due -% 1, due +% 256] { memory.put(:a, frame(number)) }
  expect memory.get(:a, due) is none and memory.get(:a, due +% 255) is none
  for number in [due, due +% 255] { memory.put(:a, frame(number)) }
  expect memory.has_due_frame(:a) and memory.get(:a, due +% 255) is not none
  expect not memory.has_due_frame(:b)
}

test "a frame doesn't come back when its slot or its number comes around again" {
  var memory = DelayMemory(7)
  memory.put(:b, frame(7))
  for _ in 0..65_536 {
    memory.advance()
    expect not memory.has_due_frame(:b)
  }
}

test "a lead is counted across the wrap" {
  expect DelayMemory(65_530).lead_of(4) == 10
  expect DelayMemory(4).lead_of(65_530) == -10
}

test "a missing frame breaks a link's run" {
  var memory = DelayMemory(65_535)
  for number in [u16(65_535), 0, 2] { memory.put(:a, frame(number)) }
  expect memory.has_all_until(:a, 0)
  expect not memory.has_all_until(:a, 1) and not memory.has_all_until(:a, 2)
  expect not memory.has_all_until(:a, 65_534)
}

type Step = put(Link, i16, u8) | advance(u8)

// The model numbers frames from the start of time, so nothing in it wraps or is reused.
test "it agrees with a Map of frames" (start: u16, steps: List<Step>) {
  var memory = DelayMemory(start), model = Map<(Link, Int), Samples>(), due = Int(start)
  for step in steps {
    match step {
      :put(link, lead, sample) => {
        memory.put(link, frame(u16.wrap(due + lead), sample))
        key = (link, due + lead)
        if 0 <= lead < 256 and not model.has(key) { model[key] = [sample; 32] }
      }
      :advance(count) => for _ in 0..count {
        for link in Link.all {
          expect memory.get(link, memory.due) == model.get((link, due))
        }

        memory.advance()
        due += 1
      }
    }
  }
}
