// One link's count of errors, worked out afresh from what the simulator does in each tick, and the
// random runs' cables and limits to try it on.

import random
import trunks { ErrorLimits }
import ../hardware { Link }
import ../simulator { Cable }
import ./rig { Rig }

pub type ErrorModel {
  pub readonly errors: Int = 0,
  pub readonly in_a_row: Int = 2,

  // Since its frames were last in sequence.
  pub readonly gap: Int = 0,
  quiet: Int = 0,
  is_alarming: Bool = false,
  awaits_frame_after_test: Bool = false,
  ticks_in_doubt: Int = 0,
}

pub fn ErrorModel.new() -> ErrorModel { ErrorModel {} }

pub fn ErrorModel.note_tick(edit self, rig: Rig, link: Link) {
  @in_a_row = if gets_frame(rig, link) { @in_a_row + 1 } else { 0 }
  if @in_a_row >= 2 {
    self = ErrorModel { errors: @errors + if @is_alarming { 0 } else { @gap } }
    return
  }

  cable = rig.simulator.route(link).cable
  is_looped = rig.simulator.is_looped(link)
  @awaits_frame_after_test = is_looped or (@awaits_frame_after_test and @in_a_row == 0)

  // A sound link looks exactly like this, if its test ended in a late call that's being made up.
  is_in_doubt = @awaits_frame_after_test and not gets_frame(rig, link.other())
  if cable is :noisy(_) { @errors += 1 }
  if cable is :mute and not is_looped and not is_in_doubt { @gap += 1 }
  if not is_looped {
    if is_in_doubt { @ticks_in_doubt += 1 }
    if @quiet == 0 or not is_in_doubt or @ticks_in_doubt > 15 { @quiet += 1 }
  }

  if cable is :cut or @quiet > 16 { @is_alarming = true }
}

fn gets_frame(rig: Rig, link: Link) -> Bool {
  rig.simulator.route(link).cable is :sound and not rig.simulator.is_looped(link)
}

pub const run_length = 600

// Draws what a cable does in each tick: gaps of up to `longest` ticks, with frames in between.
pub fn any_history(edit rng: random.Rng, faults: [Cable], longest: Int) -> List<Cable> {
  var history = List<Cable>()
  while history.size < run_length {
    history.grow_by(2 + rng.below([4, 30, 200][rng.below(3)]), :sound)
    var fault = faults[rng.below(faults.size)]
    for _ in 0..=rng.below(longest) {
      history.push(fault)
      if rng.below(6) == 0 { fault = faults[rng.below(faults.size)] }
    }
  }

  history
}

// The window outlasts a run, so an alarm shows when the count reaches a limit.
pub fn any_limits(edit rng: random.Rng) -> ErrorLimits {
  ErrorLimits { degraded: 1 + rng.below(40), severe: 1 + rng.below(100) }
}
