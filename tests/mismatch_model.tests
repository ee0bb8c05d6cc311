// The rules for a mismatch and its search, worked out afresh from the journal and from the copies
// that the selector was fed. The audit checks each call against them.

import ../hardware { Link, Samples }
import ../journal { Cause, Event }
import ./rig { Rig }

data Search {
  started: List<Link> = [],  // The cards whose tests have started since.
  cleared: List<Link> = [],
  taken_from: Link? = none,  // By the search's last move, while that's still to be undone.
}

pub type MismatchModel {
  active: Link,
  has_failed: [Bool; 2] = [false, false],
  differed: Int = 0,
  agreed: Int = 0,
  search: Search? = none,
  pub readonly mismatches: Int = 0,
}

pub fn MismatchModel.new(active: Link) -> MismatchModel { MismatchModel { active } }

pub fn MismatchModel.is_suspect(self, link: Link) -> Bool {
  @search is some(search) and not search.cleared.has(link)
}

// The switch that the search is waiting to make.
pub fn MismatchModel.wanted_switch(self) -> Cause? {
  search = try @search
  if search.cleared == [@active.other()] { return :audio_differs }
  if search.cleared.size == 2 and search.taken_from is not none { :both_cards_passed } else { none }
}

// Call it after each `service`, with all that's been recorded since the last in the rig's journal.
pub fn MismatchModel.check(edit self, rig: Rig) {
  var recorded = List<Event>(), expected = List<Event>()
  for entry in rig.logbook.entries {
    if entry.event is :audio_differs | :both_cards_passed | :audio_agrees {
      recorded.push(entry.event)
    }

    if @follow(entry.event, rig) is some(event) { expected.push(event) }
  }

  if @compare(rig.tap.a, rig.tap.b, rig.settings.mismatch_limit) is some(event) {
    expected.push(event)
  }

  // A test can start in the same call as the mismatch, once that's been recorded.
  if expected.last() == :audio_differs and rig.logbook.entries.last() is some(entry) {
    if entry.event is :test_started(_) { _ = @follow(entry.event, rig) }
  }

  expect recorded == expected and rig.driver.has_mismatch() == (@search is not none)
}

// Returns the entry that this one calls for, if any.
fn MismatchModel.follow(edit self, event: Event, rig: Rig) -> Event? {
  match event {
    :switched(switch) => {
      if switch.cause is :audio_differs | :both_cards_passed {
        expect @wanted_switch() == switch.cause
        expect Link.all.all(link => rig.driver.health(link) is :healthy)
      }

      @active = switch.to
    }
    :test_passed(link) => @has_failed[Int(link)] = false
    :test_failed(link) => {
      @has_failed[Int(link)] = true
      @differed = 0
      @search = none
    }
    else => {}
  }

  edit search = @search else return none
  had_suspects = search.cleared.size < 2
  match event {
    :switched(switch) if switch.cause is :audio_differs => search.taken_from = switch.to.other()
    :switched(switch) if switch.cause is :operator => search.taken_from = none
    :test_started(link) => search.started.push_unique(link)
    :test_passed(link) if search.started.has(link) => search.cleared.push_unique(link)
    else => {}
  }

  if search.cleared.size < 2 { return none }
  if search.taken_from == @active { search.taken_from = none }
  if had_suspects { :both_cards_passed } else { none }
}

// The selector is fed silence in a pause, and in place of a copy that's missing.
fn MismatchModel.compare(edit self, a: Samples, b: Samples, limit: Int?) -> Event? {
  if limit is none or @has_failed.has(true) { return none }
  if a == hardware.silence or b == hardware.silence { return none }
  if a == b {
    @agreed += 1
    if @agreed != 8000 { return none }
    @differed = 0
    return if @search.take() is none { none } else { :audio_agrees }
  }

  @agreed = 0
  @differed += 1
  if limit != @differed { return none }
  @search = Search {}
  @mismatches += 1
  :audio_differs
}
