// The search for the card that makes the links' audio differ.

import ./hardware { Link }
import ./journal { Cause }

must not panic

pub type Mismatch {
  suspects: [Bool; 2] = [true, true],

  // Tests run one at a time, so this says whether one that ends now began after the mismatch did.
  has_test_started: Bool = false,

  // Where the calls go back to if both cards pass, unless there's no longer any need.
  pub readonly return_to: Link?,
}

pub fn Mismatch.new(active: Link) -> Mismatch { Mismatch { return_to: active } }

pub fn Mismatch.is_suspect(self, link: Link) -> Bool { @suspects[Int(link)] }

pub fn Mismatch.has_suspects(self) -> Bool { @is_suspect(:a) or @is_suspect(:b) }

pub fn Mismatch.note_test_started(edit self) { @has_test_started = true }

// Returns whether this test cleared the last suspect.
pub fn Mismatch.note_test_passed(edit self, standby: Link) -> Bool {
  // A test that was already running may have sent its probes before the fault began.
  if not @has_test_started or not @is_suspect(standby) { return false }
  @suspects[Int(standby)] = false
  if @has_suspects() { return false }
  if @return_to != standby { @return_to = none }
  true
}

// An operator's choice stands. Once both cards have passed, any switch serves as the return.
pub fn Mismatch.note_switch(edit self, cause: Cause) {
  if cause is :operator or not @has_suspects() { @return_to = none }
}

// Why the calls should move to the standby, once it can take them.
pub fn Mismatch.reason_to_move(self, standby: Link) -> Cause? {
  if @is_suspect(standby) { return none }
  if @is_suspect(standby.other()) { return :audio_differs }
  if @return_to == standby { :both_cards_passed } else { none }
}
