const limits = ErrorLimits { window: 10, degraded: 4, severe: 8 }

// Runs one window, with all of its errors in the first frame.
fn ErrorMeter.run_window(edit self, errors: u16) {
  status = CardStatus { ..@last_status, crc_errors: @last_status.crc_errors +% errors }
  for _ in 0..10 { @update(status, limits) }
}

test "a verdict comes as soon as the limit is reached, from either counter" {
  var meter = ErrorMeter(CardStatus {})
  meter.update(CardStatus { crc_errors: 3 }, limits)
  expect not meter.is_degraded
  meter.update(CardStatus { crc_errors: 3, overruns: 1 }, limits)
  expect meter.is_degraded and not meter.is_severe
  meter.update(CardStatus { crc_errors: 3, overruns: 5 }, limits)
  expect meter.is_severe
}

test "old errors, a counter that wraps and errors in separate windows don't add up" {
  var meter = ErrorMeter(CardStatus { crc_errors: 65_534, overruns: 900 })
  for _ in 0..5 {
    meter.run_window(3)
    expect not meter.is_degraded
  }
}

test "a verdict lasts until a window has fewer than half as many errors" {
  var meter = ErrorMeter(CardStatus {})
  for (errors, is_degraded, is_severe) in [
    (8, true, true),
    (4, true, true),
    (3, true, false),
    (2, true, false),
    (1, false, false),
  ] {
    meter.run_window(u16(errors))
    expect meter.is_degraded == is_degraded and meter.is_severe == is_severe
  }
}
