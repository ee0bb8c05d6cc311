// The search for the card that makes the links' audio differ.

import ./hardware { Link }
import ./journal { Cause }

must not panic

pub type Mismatch {
  suspects: [Bool; 2] = [true, true],

  // Tests run one at a time, so this says whether one that ends now began after the mismatch did.
  has_test_started: Bool = false,
}

pub fn Mismatch.new() -> Mismatch { Mismatch {} }

pub fn Mismatch.is_suspect(self, link: Link) -> Bool { @suspects[Int(link)] }

pub fn Mismatch.note_test_started(edit self) { @has_test_started = true }

// A test that was already running may have sent its probes before the fault began.
pub fn Mismatch.note_test_passed(edit self, link: Link) {
  if @has_test_started { @suspects[Int(link)] = false }
}

// Why the calls should leave this link, once the other can take them.
pub fn Mismatch.reason_to_leave(self, active: Link) -> Cause? {
  if @is_suspect(active) and not @is_suspect(active.other()) { :audio_differs } else { none }
}
