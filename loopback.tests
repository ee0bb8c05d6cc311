fn verdict_through(card: fn(Samples) -> Samples?) -> Verdict {
  var loopback = Loopback()
  loop {
    if loopback.next_probe() is some(sent) and card(sent) is some(echo) { loopback.note_echo(echo) }
    if loopback.verdict() is some(verdict) { return verdict }
  }
}

test "a faithful card passes" { expect verdict_through(samples => samples) is :passed }

test "a card that loses any one probe fails" {
  lost = probe(each(0..probe_count))
  expect verdict_through(samples => if samples == lost { none } else { samples }) is :failed
}

test "any bit of any channel that's stuck at 0 or 1 is found" {
  for channel in 0..hardware.channel_count {
    for bit in 0..8 {
      for is_set in [false, true] {
        mask = u8(1 << bit)
        verdict = verdict_through(samples => {
          var echo = samples
          echo[channel] = if is_set { echo[channel] | mask } else { echo[channel] & ~mask }
          echo
        })

        expect verdict is :failed
      }
    }
  }
}

test "any two channels that are crossed are found" {
  for i in 0..hardware.channel_count {
    for j in 0..i {
      verdict = verdict_through(samples => {
        var echo = samples
        echo.swap(i, j)
        echo
      })

      expect verdict is :failed
    }
  }
}
