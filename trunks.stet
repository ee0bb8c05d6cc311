// A driver for two redundant phone links that carry the same numbered frames by different routes.
//
// Both links' frames wait in a delay memory, and are played at the same moment whichever link they
// came by. So the selector can change links between any two frames, and nobody hears it.

pub module

part alarms, comparing, late_tick, link_state, lockout, playing, reading, realigning
part self_test, switching

// The terms that the claims are written in, with a file for each subject. Most compare the driver
// before one of its calls with the driver after it, and with what that call did to the hardware and
// the journal. Some say again what the code works out, so that one slip can't change both.
part rules/alarms, rules/comparing, rules/link_state, rules/lockout, rules/playing, rules/reading
part rules/realigning, rules/self_test, rules/switching

import ./backlog { Backlog, Ticks }
import ./delay_memory { DelayMemory }
import ./error_meter { ErrorMeter }
import ./gap_counter { GapCounter }
import ./hardware { CardStatus, Cards, FrameNumber, Link, Samples, Selector }
import ./journal { Alarm, Cause, Entry, Event, Journal, Switch }
import ./loopback { Loopback, Verdict }
import ./mismatch { Mismatch }
import ./monitor { Monitor }
import ./stream { Stream }
import ./tally { Tally }

must only panic explicitly

pub type Positive = error_meter.Positive
pub type ErrorLimits = error_meter.ErrorLimits
pub type Health = monitor.Health

// The other link may be this much faster or this much slower, and both have to fit in the memory.
pub type SkewLimit = Int where 0 <= it < delay_memory.depth / 2

// Times are in frames, of which there are 8,000 in a second.
pub data Settings {
  // The largest difference in delay that's sure to be absorbed. The audio is held back by this many
  // frames and one more, so that a slower link's copy arrives in time.
  max_skew: SkewLimit = 64,

  // How long a link has to be free of alarms before it's trusted again.
  restore_wait: Size = 5 * 60 * hardware.frames_per_second,
  error_limits: ErrorLimits = ErrorLimits {},

  // How long after a link's last loopback test it gets another, if it's the standby. The driver's
  // first is due at once. With none, a link is only tested on request, after failing a test, or
  // for a mismatch.
  test_interval: Positive? = 60 * 60 * hardware.frames_per_second,

  // How many frames have to differ between the links for the driver to have a mismatch. With none,
  // nothing is compared.
  mismatch_limit: Positive? = 8,
}

// What the operators heard in one frame.
pub type Played =
  | frame(FrameNumber)
  | lost(FrameNumber)  // Silence, in place of this frame.
  | nothing            // Silence, while the driver finds the frames and fills its memory.

// Why an operator's request was turned down.
pub table Refusal | label: Str {
  link_failed     | "the link has failed"
  link_degraded   | "the link has too many errors"
  not_yet_trusted | "the link is still waiting after a repair"
  not_aligned     | "the link lacks frames that are about to be played"
  selector_stuck  | "the selector is stuck"
  under_test      | "the link is being tested"
  carries_calls   | "the link is carrying the calls"
  standby_needed  | "the other link isn't fit to carry the calls alone"
  tested_recently | "the link was tested too recently"
  locked_out      | "the link is locked out"
}

pub Refusal is Shown {
  fn text(self) -> Text { @label }
}

// It can't be copied, since a copy would go on believing in a selector that has since moved.
pub unique type Driver {
  settings: Settings,
  pub readonly active: Link,  // The link that carries the calls. The other is the standby.
  pub readonly is_selector_stuck: Bool = false,  // Whether it refused the last switch.
  refused_at: Size = 0,
  phase: Phase = :awaiting_frames,
  memory: DelayMemory = DelayMemory(0),
  streams: [Stream; 2] = [Stream(), Stream()],
  backlog: Backlog = Backlog(),
  gaps: [GapCounter; 2] = [GapCounter(), GapCounter()],
  meters: [ErrorMeter; 2],
  monitors: [Monitor; 2] = [Monitor(), Monitor()],
  last_major_alarm: [Size?; 2] = [none; 2],  // When each link last had one.
  loopback: Loopback? = none,                // A test is always of the standby.
  past_tests: [PastTests; 2] = [PastTests {}; 2],
  late_tick: LateTick? = none,
  tally: Tally = Tally(),
  mismatch: Mismatch? = none,
  lockouts: [Bool; 2] = [false; 2],
  pub readonly now: Size = 0,  // In frames since the driver started.
}

// Takes over the hardware, and leaves the calls on whichever link the selector has.
pub fn Driver.start(settings: Settings = Settings {}) -> Driver
    uses hardware.Cards, hardware.Selector {
  claim Cards.end_loopback(:a) called and Cards.end_loopback(:b) called
  claim last Selector.position returned link and result.active == link
  claim every link: Link { not result.is_under_test(link) }
  claim Cards.start_loopback never called and Cards.send_probe never called
  claim Selector.select never called and Selector.play never called
  claim result.settings == settings and result.phase is :awaiting_frames and is_empty(result.memory)
  claim not result.has_mismatch() and result.tally.differed == 0 and mismatch_follows_count(result)
  claim are_both_in_service(result)

  for link in Link.all {
    Cards.end_loopback(link)  // An earlier driver may have stopped in the middle of a test.

    // Frames that queued up before now would make a link look slower than it is.
    for _ in 0..hardware.queue_size { _ = Cards.receive(link) }
  }

  meters = [ErrorMeter(Cards.status(:a)), ErrorMeter(Cards.status(:b))]
  Driver { settings, active: Selector.position(), meters }
}

// Does one frame's work. Call it once for each tick of the line's clock, which is every 125 µs.
// A call has to end less than 16 ticks after its own, since a card holds only 16 frames.
pub fn Driver.service(edit self) -> Played uses hardware.Cards, hardware.Selector, journal.Journal {
  spec due = old @memory.due

  // Both cards are read, their frames are kept, and what's wrong counts in this same frame.
  claim has_read_both_cards() and keeps_frames_until_due(old self, self)
  claim judges_both_links(old self, self)

  // The selector gets one frame, and only moves before it.
  claim plays_what_was_delivered(old self, self, result)
  claim before Selector.select(_) { Selector.play never called }

  // That frame is the next in order, and is only silence if none can be had.
  claim plays_in_order(old self, self, result) and pauses_only_to_fill(old self, self, result)
  claim result == :frame(due) or has_no_frame_to_play(old self, self)

  // Aligned links play the frame that's due whatever happens, and so does any switch.
  claim if (old self).is_aligned() or @active != old @active {
    result == :frame(due) and not has_realigned()
  }

  // The calls move when they have to and only where they may, and the journal says so truly.
  claim switches_safely(old self, self) and leaves_faulty_card(old self, self)
  claim follows_selector(old self, self) and records_true_cause(old self, self)
  claim realigns_only_if_needed(old self, self) and records_true_slip(old self, self)

  // The calls and a loopback never meet.
  claim before Cards.start_loopback(link) {
    (link == old @active) == (Selector.select returned :latched)
  }

  claim before Selector.select(link) {
    link != old @active
      and Cards.start_loopback never called
      and (not (old self).is_under_test(link) or Cards.end_loopback(link) called)
  }

  claim before Cards.send_probe(link, _) { is_looped(old self, link) }
  claim before Cards.end_loopback(_) { Cards.start_loopback never called }
  claim follows_loopbacks(old self, self)

  // The standby is tested when it may and should be, but not too often or while it's locked out.
  claim tests_when_it_should(self, old @now) and spaces_tests(old self, self)
  claim before Cards.start_loopback(link) { not (old self).is_locked_out(link) }

  // A played frame's copies are compared, and a search has its own last move to undo, and no other.
  claim compares_played_frame(old self, self, result) and notes_own_move(old self, self)

  // Time moves on by one frame, and what the operators have set stays as it is.
  claim @now == old @now + 1 and @settings == old @settings and @lockouts == old @lockouts

  // The claims on the journal have to hold as each entry is written, and not just after each step.
  proof unfold Driver.choose_link

  @assess_links()
  @choose_link()
  played = @play_frame()
  @continue_testing()
  @now += 1
  played
}

// Finds out how each link is, and ends a test that has its verdict or that the calls can't afford.
fn Driver.assess_links(edit self) {
  // These are its share of `service`'s claims of the same names.
  claim has_read_both_cards() and judges_both_links(old self, self)
  claim follows_loopbacks(old self, self) and spaces_tests(old self, self)
  claim records_no_move()

  // For `keeps_frames_until_due`. No later step reads a card, so the memory also tells those
  // steps just which links had the frame in time.
  claim stores_only_arrivals(old @memory, @memory)
  claim old @phase is :awaiting_frames or keeps_frames(old @memory, @memory)
  claim if @phase is :playing { has_frames_in_time(old @memory, @memory) }

  // For `pauses_only_to_fill`.
  claim if old @phase is :awaiting_frames { @phase is not :playing } else { @phase == old @phase }
  claim if @phase is :awaiting_frames { @position(:a) is none and @position(:b) is none }

  // For `compares_played_frame` and `notes_own_move`.
  claim identical(@tally, old @tally) or has_failed_card(self)
  claim if mismatch_follows_count(old self) { mismatch_follows_count(self) }
  claim return_of(self) is none or return_of(self) == return_of(old self)

  // For `records_true_cause`. A link whose test has just ended isn't aligned, so a search only acts
  // on earlier verdicts.
  claim identical(@mismatch, old @mismatch) or not @is_aligned()

  // `choose_link` requires this.
  claim is_assessed(self)

  statuses = @read_cards()
  if @phase is :awaiting_frames { @take_first_timing() }
  was_testing = @loopback is not none
  @judge_test()
  @supervise(:a, statuses[0])
  @supervise(:b, statuses[1])
  if @loopback is not none and not @can_go_on_testing() { @abandon_test() }
  if was_testing and @loopback is none { @look_for_late_tick() }
}

// Switches or realigns, if either is called for. It never does both, since a switch always plays
// the frame that it was made for.
fn Driver.choose_link(edit self) {
  proved require is_assessed(self)

  // These are its share of `service`'s claims of the same names.
  claim switches_safely(old self, self) and leaves_faulty_card(old self, self)
  claim follows_selector(old self, self) and records_true_cause(old self, self)
  claim realigns_only_if_needed(old self, self) and records_true_slip(old self, self)
  claim notes_own_move(old self, self)

  // For `plays_in_order` and `pauses_only_to_fill`, and the claim that a switch plays its frame.
  claim if @active != old @active {
    @phase is :playing and @memory.has_due_frame(@active) and not has_realigned()
  }

  claim if has_realigned() {
    is_empty(@memory)
      and any link: Link { @phase == :filling(@settings.max_skew + 1 + @ahead(link)) }
  } else {
    identical(@memory, old @memory) and @phase == old @phase
  }

  // For `records_true_cause`, `compares_played_frame` and `tests_when_it_should`, in that order.
  claim not has_switched_for_mismatch() or ((old self).is_aligned() and @has_mismatch())
  claim @has_mismatch() == (old self).has_mismatch()
  claim @loopback is none or (@active == old @active and test_may_go_on(self))

  first_link = @active
  if @reason_to_switch() is some(cause) { @switch_links(cause) }

  // For `realigns_only_if_needed` and `has_no_frame_to_play`. If only the standby has the frame,
  // the selector has refused it in this very call.
  prove if @has_run_dry() and @memory.has_due_frame(@standby()) {
    @active == old @active and Selector.select(@standby()) returned :stuck
  }

  if @active == first_link { @realign_if_needed() }
}

// Plays the frame that's due or silence, compares the links' copies of it, and moves on.
fn Driver.play_frame(edit self) -> Played {
  // These are its share of `service`'s claims of the same names.
  claim plays_what_was_delivered(old self, self, result) and plays_in_order(old self, self, result)
  claim compares_played_frame(old self, self, result)
  claim records_no_move()

  // For `keeps_frames_until_due`.
  claim stores_only_arrivals(old @memory, @memory)
  claim keeps_unplayed_frames(old @memory, @memory, old @memory.due)

  // For `pauses_only_to_fill` and `has_no_frame_to_play`.
  claim counts_pause_down(old self, self) and (result is :nothing) == (old @phase is not :playing)
  claim (result is :frame(_)) == (old @phase is :playing and (old @memory).has_due_frame(@active))

  // For the claims on why the calls moved, which are about the driver as `service` leaves it.
  claim keeps_link_state(old self, self, :a) and keeps_link_state(old self, self, :b)
  claim return_of(self) == if @has_mismatch() { return_of(old self) } else { none }

  // `continue_testing` requires this.
  claim if test_may_go_on(old self) { may_test_standby(self) }

  played = @play()
  if played is :frame(_) { @compare_copies() }
  @end_frame()
  played
}

// How many frames later link B delivers than link A, or none unless both are delivering.
pub fn Driver.skew(self) -> Int? { Int(i16.wrap((try @position(:a)) -% (try @position(:b)))) }

// Whether both links are delivering, and each has every frame from the next one to be played up to
// its newest. Either could then take the calls over.
pub fn Driver.is_aligned(self) -> Bool {
  claim result == (can_take_over(self, :a) and can_take_over(self, :b))
  claim if result {
    @phase is :playing and @memory.has_due_frame(:a) and @memory.has_due_frame(:b)
  }

  @is_ready_for_calls(:a) and @is_ready_for_calls(:b)
}

pub fn Driver.standby(self) -> Link { @active.other() }

pub fn Driver.health(self, link: Link) -> Health { @monitors[Int(link)].health() }

pub fn Driver.has_alarm(self, link: Link, alarm: Alarm) -> Bool { @monitors[Int(link)].has(alarm) }

fn Driver.record(self, event: Event) { Journal.record(Entry { at: @now, event }) }
