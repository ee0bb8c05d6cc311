// The search for the card that makes the links' audio differ.

import ./hardware { Link }
import ./journal { Cause }

must not panic

pub type Mismatch {
  suspects: [Bool; 2] = [true, true],

  // Tests run one at a time, so this says whether one that ends now began after the mismatch did.
  has_test_started: Bool = false,

  // The link that the search last took the calls from, while it has that move to undo.
  pub readonly return_to: Link? = none,
}

pub fn Mismatch.new() -> Mismatch { Mismatch {} }

pub fn Mismatch.is_suspect(self, link: Link) -> Bool { @suspects[Int(link)] }

pub fn Mismatch.has_suspects(self) -> Bool { @is_suspect(:a) or @is_suspect(:b) }

pub fn Mismatch.note_test_started(edit self) { @has_test_started = true }

// Returns whether this test cleared the last suspect.
pub fn Mismatch.note_test_passed(edit self, standby: Link) -> Bool {
  // A test that was already running may have sent its probes before the fault began.
  if not @has_test_started or not @is_suspect(standby) { return false }
  @suspects[Int(standby)] = false
  not @has_suspects()
}

// An operator's choice stands. Once both cards have passed, any switch serves as the return.
pub fn Mismatch.note_switch(edit self, from: Link, cause: Cause) {
  if cause is :audio_differs {
    @return_to = from
  } else if cause is :operator or not @has_suspects() {
    @return_to = none
  }
}

// Why the calls should move to the standby, once it can take them.
pub fn Mismatch.reason_to_move(self, standby: Link) -> Cause? {
  if @is_suspect(standby) { return none }
  if @is_suspect(standby.other()) { return :audio_differs }
  if @return_to == standby { :both_cards_passed } else { none }
}
