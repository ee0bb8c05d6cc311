fn line(event: Event) -> Text { "{Entry { at: 8001, event }}" }

fn switch_line(cause: Cause) -> Text {
  describe(:switched(Switch { to: :b, first_frame: 9, cause }))
}

test switch_line {
  :alarm(:no_frames) => "switched from A to B at frame 9: no frames"
  :missing_frame     => "switched from A to B at frame 9: a frame was missing"
  :not_yet_trusted   => "switched from A to B at frame 9: not yet trusted"
  :operator          => "switched from A to B at frame 9: an operator asked"
  :audio_differs     => "switched from A to B at frame 9: the links' audio differs"
  :both_cards_passed => "switched from A to B at frame 9: both cards passed"
  :locked_out        => "switched from A to B at frame 9: locked out"
}

test line {
  :realigned(:b, -40)           => "1.000125 s: realigned to B, with a slip of -40 frames"
  :selector_stuck               => "1.000125 s: the selector is stuck"
  :alarm_raised(:a, :no_signal) => "1.000125 s: alarm on A: no signal"
  :alarm_cleared(:b, :errors)   => "1.000125 s: alarm on B cleared: errors"
  :trusted(:b)                  => "1.000125 s: B is trusted again"
  :test_started(:b)             => "1.000125 s: loopback test of B started"
  :test_passed(:b)              => "1.000125 s: loopback test of B passed"
  :test_failed(:b)              => "1.000125 s: loopback test of B failed"
  :test_abandoned(:b)           => "1.000125 s: loopback test of B abandoned"
  :audio_differs                => "1.000125 s: the links' audio differs"
  :both_cards_passed            => "1.000125 s: both cards passed, but the links' audio differs"
  :audio_agrees                 => "1.000125 s: the links' audio agrees again"
  :locked_out(:b)               => "1.000125 s: B is locked out"
  :released(:a)                 => "1.000125 s: A is released"
}
