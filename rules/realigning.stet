// The terms for claims about realignments.

part of trunks

spec fn has_realigned() -> Bool {
  any Journal.record(entry) returned _ { entry.event is :realigned(_, _) }
}

// Whether the journal got neither a switch nor a realignment. `service`'s claims take those entries
// as the sign that one was made, so they need this of each helper that writes other entries, unless
// it's short enough for the prover to read.
spec fn records_no_move() -> Bool { not has_recorded_switch() and not has_realigned() }

// Whether each link has failed and lacks the frame that was due. The standby is let off only if the
// selector has refused it in this very call.
spec fn has_no_link_left(before: Driver, after: Driver) -> Bool {
  every link: Link {
    (after.health(link) is :failed and not has_frame_in_time(before.memory, link))
      or (link != before.active and Selector.select(link) returned :stuck)
  }
}

// Whether the calls have to leave a faulty card, and any realignment is to the standby, which lacks
// the frame that was due.
spec fn realigns_to_leave_card(before: Driver, after: Driver) -> Bool {
  must_leave_card(after)
    and not has_frame_in_time(before.memory, before.active.other())
    and not is_refusal_recent(before, after)
    and every Journal.record(entry) returned _ {
      if entry.event is :realigned(link, _) { link != before.active }
    }
}

// A realignment is never made in a pause, and is a last resort or the way off a faulty card.
spec fn realigns_only_if_needed(before: Driver, after: Driver) -> Bool {
  not has_realigned()
    or (before.phase is :playing
      and (has_no_link_left(before, after) or realigns_to_leave_card(before, after)))
}

// A realignment is to a link that's delivering out of range, and its entry in the journal says how
// far the numbers jump. A link whose frames fit the memory would give a slip of more than it's
// ahead by, and no more than the memory's depth.
spec fn records_true_slip(before: Driver, after: Driver) -> Bool {
  every Journal.record(entry) returned _ {
    if entry.event is :realigned(link, slip) {
      after.has_alarm(link, :out_of_range)
        and not after.has_alarm(link, :no_signal)
        and after.position(link) is not none
        and (-32_768 <= slip <= after.ahead(link) or delay_memory.depth < slip < 32_768)
        and next_to_play(after) == some(before.memory.due +% u16.wrap(slip))
    }
  }
}
