fn line(event: Event) -> Text { "{Entry { at: 8001, event }}" }

test line {
  :alarm_raised(:a, :no_signal) => "1.000125 s: alarm on A: no signal"
  :alarm_cleared(:b, :errors)   => "1.000125 s: alarm on B cleared: errors"
  :trusted(:b)                  => "1.000125 s: B is trusted again"
}
