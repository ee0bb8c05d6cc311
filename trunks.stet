// A driver for two redundant phone links that carry the same numbered frames by different routes.
//
// Both links' frames wait in a delay memory, and are played at the same moment whichever link they
// came by. So the selector can change links between any two frames, and nobody hears it.

pub module

part alarms, comparing, lockout, playing, reading, realigning, self_test, switching

// The terms that the claims are written in, with a file for each subject. Most compare the driver
// before one of its calls with the driver after it, and with what that call did to the hardware and
// the journal. Some say again what the code works out, so that one slip can't change both.
part rules/alarms, rules/comparing, rules/link_state, rules/lockout, rules/playing, rules/reading
part rules/realigning, rules/self_test, rules/switching

import ./backlog { Backlog, Ticks }
import ./delay_memory { DelayMemory }
import ./error_meter { ErrorMeter }
import ./gap_counter { GapCounter }
import ./hardware { CardStatus, Cards, FrameNumber, Link, Samples, Selector }
import ./journal { Alarm, Cause, Entry, Event, Journal, Switch }
import ./loopback { Loopback, Verdict }
import ./mismatch { Mismatch }
import ./monitor { Monitor }
import ./stream { Stream }
import ./tally { Tally }

must only panic explicitly

pub type Positive = error_meter.Positive
pub type ErrorLimits = error_meter.ErrorLimits
pub type Health = monitor.Health

// The other link may be this much faster or this much slower, and both have to fit in the memory.
pub type SkewLimit = Int where 0 <= it < delay_memory.depth / 2

// Times are in frames, of which there are 8,000 in a second.
pub data Settings {
  // The largest difference in delay that's sure to be absorbed. The audio is held back by this many
  // frames and one more, so that a slower link's copy arrives in time.
  max_skew: SkewLimit = 64,

  // How long a link has to be free of alarms before it's trusted again.
  restore_wait: Size = 5 * 60 * hardware.frames_per_second,
  error_limits: ErrorLimits = ErrorLimits {},

  // How long after a link's last loopback test it gets another, if it's the standby. The driver's
  // first is due at once. With none, a link is only tested on request, after failing a test, or
  // for a mismatch.
  test_interval: Positive? = 60 * 60 * hardware.frames_per_second,

  // How many frames have to differ between the links for the driver to have a mismatch. With none,
  // nothing is compared.
  mismatch_limit: Positive? = 8,
}

// What the operators heard in one frame.
pub type Played =
  | frame(FrameNumber)
  | lost(FrameNumber)  // Silence, in place of this frame.
  | nothing            // Silence, while the driver finds the frames and fills its memory.

// Why an operator's request was turned down.
pub table Refusal | label: Str {
  link_failed     | "the link has failed"
  link_degraded   | "the link has too many errors"
  not_yet_trusted | "the link is still waiting after a repair"
  not_aligned     | "the link lacks frames that are about to be played"
  selector_stuck  | "the selector is stuck"
  under_test      | "the link is being tested"
  carries_calls   | "the link is carrying the calls"
  standby_needed  | "the other link isn't fit to carry the calls alone"
  tested_recently | "the link was tested too recently"
  locked_out      | "the link is locked out"
}

pub Refusal is Shown {
  fn text(self) -> Text { @label }
}

// A frame that was read ahead from the active link, just after the standby's loopback had ended.
// It's in the delay memory already, but its tick is left to the next call.
data ReadAhead { link: Link, number: FrameNumber }

data LastTest { at: Size = 0, verdict: Verdict? = none }

// It can't be copied, since a copy would go on believing in a selector that has since moved.
pub unique type Driver {
  settings: Settings,
  pub readonly active: Link,  // The link that carries the calls. The other is the standby.
  pub readonly is_selector_stuck: Bool = false,  // Whether it refused the last switch.
  refused_at: Size = 0,
  phase: Phase = :searching,
  memory: DelayMemory = DelayMemory(0),
  streams: [Stream; 2] = [Stream(), Stream()],
  backlog: Backlog = Backlog(),
  gaps: [GapCounter; 2] = [GapCounter(), GapCounter()],
  meters: [ErrorMeter; 2],
  monitors: [Monitor; 2] = [Monitor(), Monitor()],
  last_unfit: [Size?; 2] = [none; 2],  // When each link last had an alarm that made it unfit.
  loopback: Loopback? = none,          // A test is always of the standby.
  last_tests: [LastTest; 2] = [LastTest {}; 2],
  test_ends: [Size?; 2] = [none; 2],  // When each link last left loopback, with a verdict or not.
  read_ahead: ReadAhead? = none,
  tally: Tally = Tally(),
  mismatch: Mismatch? = none,
  lockouts: [Bool; 2] = [false; 2],
  pub readonly now: Size = 0,  // In frames since the driver started.
}

// Takes over the hardware, and leaves the calls on whichever link the selector has.
pub fn Driver.start(settings: Settings = Settings {}) -> Driver
    uses hardware.Cards, hardware.Selector {
  claim Cards.end_loopback(:a) called and Cards.end_loopback(:b) called
  claim last Selector.position returned link and result.active == link
  claim every link: Link { not result.is_under_test(link) }
  claim Cards.start_loopback never called and Cards.send_probe never called
  claim Selector.select never called and Selector.play never called
  claim result.settings == settings and result.phase is :searching and is_empty(result.memory)
  claim not result.has_mismatch() and result.tally.differed == 0 and mismatch_follows_count(result)
  claim are_both_in_service(result)

  for link in Link.all {
    Cards.end_loopback(link)  // An earlier driver may have stopped in the middle of a test.

    // Frames that queued up before now would make a link look slower than it is.
    for _ in 0..hardware.queue_size { _ = Cards.receive(link) }
  }

  meters = [ErrorMeter(Cards.status(:a)), ErrorMeter(Cards.status(:b))]
  Driver { settings, active: Selector.position(), meters }
}

// Does one frame's work. Call it once for each tick of the line's clock, which is every 125 µs.
// A call has to end less than 16 ticks after its own, since a card holds only 16 frames.
pub fn Driver.service(edit self) -> Played uses hardware.Cards, hardware.Selector, journal.Journal {
  spec due = old @memory.due

  // Both cards are read in every call, whichever has the calls and however they are.
  claim has_emptied_queue(:a) and has_emptied_queue(:b)
  claim Cards.status(:a) called and Cards.status(:b) called

  // The selector gets one frame, and only moves before it.
  claim Selector.play.calls.size == 1
  claim before Selector.select(_) { Selector.play never called }

  // Frames are played in order, and a switch plays the very frame that was due.
  claim if old @phase is :playing and not has_realigned() {
    (result == :frame(due) or result == :lost(due))
      and @memory.due == due +% 1
      and @phase is :playing
  }

  claim if @active != old @active { result == :frame(due) and not has_realigned() }

  // While the links are aligned, that frame is played whatever happens to them or to the selector.
  claim if (old self).is_aligned() { result == :frame(due) and not has_realigned() }

  // A realignment is a last resort, or the way off a faulty card. The journal gives its true slip.
  claim not has_realigned() or old @phase is :playing
  claim if succeeds {
    not has_realigned()
      or has_no_link_left(old self, self)
      or realigns_to_leave_card(old self, self)
  }

  claim records_true_slip(old self, self)

  // A pause counts down to the frame that it was waiting for, and nothing else causes one.
  claim (result is :nothing) == (old @phase is not :playing or has_realigned())
  claim if has_realigned() {
    any link: Link { @phase == :filling(@settings.max_skew + @ahead(link)) }
  }

  claim if old @phase is :filling(left) {
    @phase == (if left == 0 { :playing } else { :filling(left - 1) })
      and next_to_play(self) == next_to_play(old self)
  }

  claim if @phase is :searching { @position(:a) is none and @position(:b) is none }

  // The frames that aren't due yet are kept, and so is each one that arrives and fits.
  claim if old @phase is not :searching and not has_realigned() {
    keeps_unplayed_frames(old @memory, @memory, due)
  }

  // The operators hear the samples that the selected link's card gave for that frame, or silence.
  claim stores_only_arrivals(old @memory, @memory)
  claim last Selector.play(a, b) returned _
    and is_faithful(if @active is :a { a } else { b }, result, @active, old @memory)

  // A working link's frame is never replaced by silence, unless the selector is stuck on the other.
  claim every link: Link {
    if old @phase is :playing and result != :frame(due) {
      @health(link) is :failed
        or not has_frame_in_time(old @memory, link)
        or (link != @active and Selector.select returned :stuck)
    }
  }

  // If both have failed, the frame is played from either, whatever is locked out.
  claim every link: Link {
    if old @phase is :playing and result != :frame(due) and have_both_failed(self) {
      not has_frame_in_time(old @memory, link)
        or (link != @active and Selector.select returned :stuck)
        or (has_realigned() and must_leave_card(self))
    }
  }

  // The calls only go to a failed link from another failed link.
  claim if @health(@active) is :failed and @active != old @active {
    @health(old @active) is :failed
  }

  // They don't stay on a card that failed its test, if the other link can take them.
  claim if old @phase is :playing and @active == old @active and must_leave_card(self) {
    has_realigned() or cannot_leave_yet(old self, self)
  }

  // A fault that the driver has found counts against its link in that same frame.
  claim every Cards.status(link) returned status { status.has_signal or @health(link) is :failed }
  claim reflects_faults(self, :a) and reflects_faults(self, :b)

  // Until its wait is over, a link only takes calls from one that has failed, lacks the frame or is
  // locked out.
  claim every link: Link { keeps_wait(old self, self, link) }
  claim @settings == old @settings
  claim if @active != old @active and @health(@active) is not :healthy {
    @health(old @active) is :failed
      or not has_frame_in_time(old @memory, old @active)
      or has_handed_back(old self, self)
  }

  // A test only starts or goes on while the calls can do without the standby, and not too often.
  claim if @is_under_test(@standby()) { may_test_standby(self) }
  claim spaces_tests(old self, self) and @now == old @now + 1

  // Until the driver has its first verdict, the standby is tested as soon as that allows.
  claim not leaves_standby_untested(self, old @now)

  // So is a standby that a mismatch has made suspect, unless there's a lockout.
  claim if @is_suspect(@standby()) and are_both_in_service(self) {
    not could_start_test(self, old @now)
  }

  // A locked-out link isn't tested, and only gets the calls if they can't do without it.
  claim @lockouts == old @lockouts
  claim before Cards.start_loopback(link) { not (old self).is_locked_out(link) }
  claim if @active != old @active and @is_locked_out(@active) { needs_standby(old self, self) }

  // The two copies of a played frame are compared, and there's a mismatch just while enough differ.
  claim last Selector.play(a, b) returned _
    and counts_frame(old self, self, has_played_from_both(old @memory, result), a == b)

  claim if mismatch_follows_count(old self) { mismatch_follows_count(self) }

  // A search has its own last move to undo, and no other.
  claim if @has_mismatch() { return_of(self) == old @active or not has_moved_for_search() }
  claim return_of(self) is none
    or return_of(self)
      == if has_moved_for_search() { some(old @active) } else { return_of(old self) }

  // The calls and a loopback never meet.
  claim before Cards.start_loopback(link) {
    (link == old @active) == (Selector.select returned :latched)
  }

  claim before Selector.select(link) {
    link != old @active
      and Cards.start_loopback never called
      and (not (old self).is_under_test(link) or Cards.end_loopback(link) called)
  }

  claim before Cards.send_probe(link, _) { is_looped(old self, link) }
  claim before Cards.end_loopback(_) { Cards.start_loopback never called }
  claim follows_selector(old self, self) and follows_loopbacks(old self, self)

  // A switch is recorded with its time and a true cause.
  claim every Journal.record(entry) returned _ {
    if entry.event is :switched(switch) {
      entry.at == old @now and is_true_cause(switch.cause, old self, self)
    }
  }

  statuses = @read_cards()
  prove @phase == old @phase and @active == old @active and @memory.due == due
  if @phase is :searching { @search() }
  @judge_test()
  @supervise(:a, statuses[0])
  @supervise(:b, statuses[1])
  if @loopback is not none and not @can_go_on_testing() { @abandon_test() }
  @look_for_late_tick()

  // No card is read after this, so the memory has every frame that came in time.
  prove keeps_frames(old @memory, @memory) or old @phase is :searching
  prove stores_only_arrivals(old @memory, @memory)
  prove not has_realigned() and not has_recorded_switch()
  prove if @phase is :playing {
    @memory.due == due
      and @memory.has_due_frame(:a) == has_frame_in_time(old @memory, :a)
      and @memory.has_due_frame(:b) == has_frame_in_time(old @memory, :b)
  }

  prove @loopback is none or not @has_failed_test(@active)
  first_link = @active

  // A link whose test has just ended isn't aligned, so a search only acts on earlier verdicts.
  prove identical(@mismatch, old @mismatch) or @streams[Int(@standby())].newest is none
  if @reason_to_switch() is some(cause) { @switch_links(cause) }
  prove not has_moved_for_search() or return_of(self) == first_link

  // If only the standby has the frame, a failed link has just been refused a switch.
  prove if @has_run_dry() and @memory.has_due_frame(@standby()) {
    @active == old @active and Selector.select(@standby()) returned :stuck
  }

  // A switch always plays the frame that it was made for.
  if @active == first_link { @realign_if_needed() }
  prove @loopback is none or test_may_go_on(self)
  prove not has_realigned() or old @phase is :playing
  played = @play()
  prove played is not :frame(_) or not has_realigned()
  prove if played is :frame(_) {
    @memory.has_due_frame(:a) == has_frame_in_time(old @memory, :a)
      and @memory.has_due_frame(:b) == has_frame_in_time(old @memory, :b)
  }

  if played is :frame(_) { @compare_copies() }
  prove @loopback is none or test_may_go_on(self)
  @end_frame()
  @continue_testing()
  @now += 1
  played
}

// How many frames later link B delivers than link A, or none unless both are delivering.
pub fn Driver.skew(self) -> Int? { Int(i16.wrap((try @position(:a)) -% (try @position(:b)))) }

// Whether both links are delivering, and each has every frame from the next one to be played up to
// its newest. Either could then take the calls over.
pub fn Driver.is_aligned(self) -> Bool {
  claim result == (can_take_over(self, :a) and can_take_over(self, :b))
  claim if result {
    @phase is :playing and @memory.has_due_frame(:a) and @memory.has_due_frame(:b)
  }

  @is_unbroken(:a) and @is_unbroken(:b)
}

pub fn Driver.standby(self) -> Link { @active.other() }

pub fn Driver.health(self, link: Link) -> Health { @monitors[Int(link)].health() }

pub fn Driver.has_alarm(self, link: Link, alarm: Alarm) -> Bool { @monitors[Int(link)].has(alarm) }

fn Driver.record(self, event: Event) { Journal.record(Entry { at: @now, event }) }

fn Driver.position(self, link: Link) -> FrameNumber? { @streams[Int(link)].position() }

fn Driver.ahead(self, link: Link) -> stream.Ahead { @streams[Int(link)].ahead }

// Whether a link is delivering frames that fit in the delay memory.
fn Driver.is_in_step(self, link: Link) -> Bool {
  not @has_alarm(link, :no_signal) and @position(link) is not none and not @is_out_of_range(link)
}

fn Driver.is_unbroken(self, link: Link) -> Bool {
  @memory.has_due_frame(link) and @is_up_to_date(link)
}

// Whether a link has missed no frame that's still to be played. It may have none stored, if each
// arrives just as it's due.
fn Driver.is_up_to_date(self, link: Link) -> Bool {
  @phase is :playing
    and not @is_under_test(link)
    and @is_in_step(link)
    and not @streams[Int(link)].is_quiet()
    and @streams[Int(link)].newest is some(newest)
    and (newest +% 1 == @memory.due or @memory.has_all_until(link, newest))
}

// Whether a link is delivering frames too early or too late for the delay memory. A late call finds
// several at once, and the first and the last both have to fit.
fn Driver.is_out_of_range(self, link: Link) -> Bool {
  first = @position(link) else return false
  not @memory.has_room_for(first) or not @memory.has_room_for(first +% u16(@ahead(link)))
}
