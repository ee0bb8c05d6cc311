// A link that drops out too briefly to be failed for that, and whose card counts no errors.

import random
import trunks { ErrorLimits, Settings }
import ../hardware { Link }
import ../journal { Alarm }
import ../simulator { Cable }
import ./rig { Dropouts, Rig }
import ./ticker { CardUse }

// Any error at all raises an alarm.
const strict = Settings { error_limits: ErrorLimits { degraded: 1 } }

fn alarms_on(rig: Rig, link: Link) -> List<Alarm> {
  rig.logbook.entries.filter_map(entry => {
    if entry.event is :alarm_raised(on, alarm) and on == link { alarm } else { none }
  })
}

test "a link that's mute for 12 ticks in every 16 is degraded, and then fails" {
  var rig = Rig.settled()
  for round in 1..=1200 / 16 {
    rig.interrupt(:b, :mute, 12)
    rig.run(4)
    if round == 2 { expect alarms_on(rig, :b) == [:errors] }
  }

  expect alarms_on(rig, :b) == [:errors, :severe_errors]
  expect rig.request_switch(:b) fails :link_failed
  expect rig.listener.is_flawless()
}

fn alarms_after(cable: Cable, ticks: Int) -> List<Alarm> {
  var rig = Rig.settled()
  rig.interrupt(:b, cable, ticks)
  rig.run(9000)
  alarms_on(rig, :b)
}

test alarms_after {
  :mute, 7     => []
  :mute, 8     => [:errors]
  :mute, 15    => [:errors]
  :mute, 16    => [:no_frames]
  :noisy(0), 7 => []
  :noisy(0), 8 => [:errors]
  :cut, 12     => [:no_signal]
  :cut, 1000   => [:no_signal, :no_frames]
}

test "gaps count while the other link is down too" {
  var rig = Rig.settled()
  rig.simulator.route(:b).cable = :cut
  ticks = each(7, 8)
  rig.interrupt(:a, :mute, ticks)
  rig.run(2)
  expect rig.driver.has_alarm(:a, :errors) == (ticks == 8)
}

test "frames that overran a card's queue aren't counted twice" {
  var rig = Rig.settled()
  dropped = each(7, 8)
  rig.fall_behind(16 + dropped)
  rig.catch_up()
  rig.run(100)
  for link in Link.all { expect rig.driver.has_alarm(link, :errors) == (dropped == 8) }
}

test "a late call isn't held against a link under test, even if the other brings nothing either" {
  var rig = Rig.settled(strict)
  rig.request_test(:b)
  rig.run(each(0..8))
  rig.simulator.route(:a).cable = each(:cut, :mute)
  rig.run_in_bursts(16, 16)
  rig.simulator.route(:b).delay -= each(0, 10)
  rig.run_in_bursts(200, each(1, 16))
  expect alarms_on(rig, :b) == []
}

test "a long outage adds no error, wherever it starts and ends among late calls" {
  var rig = Rig.settled(strict)
  cable = each(Cable.cut, :mute)
  is_on_both = each(false, true)
  start = each(0..16)
  for tick in 0..160 {
    rig.simulator.route(:b).cable = if start <= tick < start + 100 { cable } else { :sound }
    if is_on_both {
      rig.simulator.route(:a).cable = rig.simulator.route(:b).cable
    }

    rig.send()
    if rig.calls_owed == 16 { rig.catch_up() }
  }

  for link in Link.all { expect not alarms_on(rig, link).has(:errors) }
}

test "a jump forward doesn't turn the ticks that a loopback hid into errors" {
  var rig = Rig.settled(strict)
  rig.request_test(:b)
  rig.simulator.route(:a).cable = :cut

  // The jump reaches B in the second late call, before the first one has been made up.
  rig.fall_behind(16)
  for _ in 0..8 { _ = rig.service() }
  rig.fall_behind(4)
  rig.simulator.route(:b).delay -= 12
  rig.fall_behind(4)
  rig.catch_up()
  rig.run(100)
  expect alarms_on(rig, :b) == []
}

test "the ticks that a loopback hid raise no alarm, whenever they're made up or a jump comes" {
  var rig = Rig.settled(strict)
  rig.request_test(:b)
  rig.simulator.route(:a).cable = :cut
  rig.fall_behind(16)
  _ = rig.service()
  caught_up_at = each(0..4)
  jump_at = each(0..4)
  for tick in 0..20 {
    if tick == caught_up_at { rig.catch_up() }
    if tick == jump_at { rig.simulator.route(:b).delay += each(-15, 5, 15) }
    rig.run(1)
  }

  expect alarms_on(rig, :b) == []
}

test "ticks that fall in any call of a test aren't held against its link, however it ends" {
  set_time_limit(120s)
  var rig = Rig(8, 48, strict)
  point = CardUse { link: each(Link.all), earlier: each(0..7) }
  ticks = List.filled(each(1, 15), point)
  frames = each(0..=8)
  rig.request_test(:b, if frames == 0 { ticks } else { [] })
  if frames > 0 {
    rig.run(frames - 1)
    rig.simulator.route(:a).frames_to_damage = each(0, 1)  // One has the test abandoned.
    rig.send()
    _ = rig.service(ticks)
  }

  rig.catch_up()
  rig.run(100)
  expect alarms_on(rig, :b) == [] and rig.listener.is_flawless()
}

// Counts one link's errors from what the simulator does in each tick.
type Tally {
  errors: Int = 0,
  in_a_row: Int = 2,

  // Since its frames were last in sequence.
  gap: Int = 0,
  quiet: Int = 0,
  is_alarming: Bool = false,
  awaits_frame_after_test: Bool = false,
  ticks_in_doubt: Int = 0,
}

fn Tally.note_tick(edit self, rig: Rig, link: Link) {
  @in_a_row = if gets_frame(rig, link) { @in_a_row + 1 } else { 0 }
  if @in_a_row >= 2 {
    self = Tally { errors: @errors + if @is_alarming { 0 } else { @gap } }
    return
  }

  cable = rig.simulator.route(link).cable
  is_looped = rig.simulator.is_looped(link)
  @awaits_frame_after_test = is_looped or (@awaits_frame_after_test and @in_a_row == 0)

  // A sound link looks exactly like this, if its test ended in a late call that's being made up.
  is_in_doubt = @awaits_frame_after_test and not gets_frame(rig, link.other())
  if cable is :noisy(_) { @errors += 1 }
  if cable is :mute and not is_looped and not is_in_doubt { @gap += 1 }
  if not is_looped {
    if is_in_doubt { @ticks_in_doubt += 1 }
    if @quiet == 0 or not is_in_doubt or @ticks_in_doubt > 15 { @quiet += 1 }
  }

  if cable is :cut or @quiet > 16 { @is_alarming = true }
}

fn gets_frame(rig: Rig, link: Link) -> Bool {
  rig.simulator.route(link).cable is :sound and not rig.simulator.is_looped(link)
}

const run_length = 600

// Draws what a cable does in each tick: gaps of up to `longest` ticks, with frames in between.
fn any_history(edit rng: random.Rng, faults: [Cable], longest: Int) -> List<Cable> {
  var history = List<Cable>()
  while history.size < run_length {
    history.grow_by(2 + rng.below([4, 30, 200][rng.below(3)]), :sound)
    var fault = faults[rng.below(faults.size)]
    for _ in 0..=rng.below(longest) {
      history.push(fault)
      if rng.below(6) == 0 { fault = faults[rng.below(faults.size)] }
    }
  }

  history
}

// The window outlasts a run, so an alarm shows when the count reaches a limit.
fn any_limits(edit rng: random.Rng) -> ErrorLimits {
  ErrorLimits { degraded: 1 + rng.below(40), severe: 1 + rng.below(100) }
}

test "each missed frame is one error, unless it's in a loopback or a gap that raises an alarm" (
  seed: u32,
) {
  var rng = random.new(seed)
  limits = any_limits(edit rng)
  var rig = Rig(48, rng.below(97), Settings { error_limits: limits })
  histories = Link.all.map(_ => any_history(edit rng, [:mute, :mute, :mute, :noisy(0), :cut], 20))
  var tallies = [Tally {}; 2]
  for tick in 0..run_length {
    if rng.below(30) == 0 {
      rig.request_test(rig.driver.standby()) catch _ {}
    }

    for i, link in Link.all { rig.simulator.route(link).cable = histories[i][tick] }
    for i, link in Link.all { tallies[i].note_tick(rig, link) }
    rig.run(1)
    for i, link in Link.all {
      expect rig.driver.has_alarm(link, :errors) == (tallies[i].errors >= limits.degraded)
      expect rig.driver.has_alarm(link, :severe_errors) == (tallies[i].errors >= limits.severe)
    }
  }
}

test "late calls never add an error, and hide none while the other link is sound" (seed: u32) {
  var rng = random.new(seed)
  limits = any_limits(edit rng)
  var rig = Rig(48, rng.below(97), Settings { error_limits: limits })
  var histories = Link.all.map(_ => any_history(edit rng, [:mute, :noisy(0)], 15))
  is_one_sound = rng.below(2) == 0
  if is_one_sound {
    histories[rng.below(2)] = List.filled(run_length, Cable.sound)
  }

  var tallies = [Tally {}; 2]
  for tick in 0..run_length {
    for i, link in Link.all { rig.simulator.route(link).cable = histories[i][tick] }
    for i, link in Link.all { tallies[i].note_tick(rig, link) }
    rig.send()
    if rig.calls_owed < 16 and rng.below(8) > 0 { continue }

    for _ in 0..=rng.below(rig.calls_owed) { _ = rig.service() }
    if rng.below(2) == 0 { rig.catch_up() }
    for i, tally in tallies {
      has_alarm = rig.driver.has_alarm(Link.all[i], :errors)
      if has_alarm { expect tally.errors + tally.gap >= limits.degraded }
      if is_one_sound and tally.in_a_row >= 2 {
        expect has_alarm == (tally.errors >= limits.degraded)
      }
    }
  }
}

test "a tick during a call neither adds an error nor hides one" (seed: u32) {
  var rng = random.new(seed)
  limits = any_limits(edit rng)
  var rig = Rig(48, rng.below(97), Settings { error_limits: limits })
  link = Link.all[rng.below(2)]
  history = any_history(edit rng, [:mute, :noisy(0)], 15)
  var tally = Tally {}
  for cable in history[..run_length] {
    rig.simulator.route(link).cable = cable
    tally.note_tick(rig, link)
    sent = rig.sent
    if rig.calls_owed > 0 {
      _ = rig.service([CardUse { link: Link.all[rng.below(2)], earlier: rng.below(5) }])
    }

    if rig.sent == sent { rig.send() }
    if rng.below(4) > 0 { continue }

    rig.catch_up()
    expect rig.driver.health(link.other()) is :healthy
    if tally.in_a_row >= 2 {
      expect rig.driver.has_alarm(link, :errors) == (tally.errors >= limits.degraded)
      expect rig.driver.has_alarm(link, :severe_errors) == (tally.errors >= limits.severe)
    }
  }
}

test "a link that keeps dropping out raises an alarm, at any pace of calls" (seed: u32) {
  var rng = random.new(seed)
  var rig = Rig(48, rng.below(97))
  link = Link.all[rng.below(2)]
  gap = 1 + rng.below(32)
  period = gap + 1 + rng.below(40)
  dropouts = Dropouts { gap, period, phase: rng.below(period) }
  burst = [1, 16, 1 + rng.below(16)][rng.below(3)]
  other = rng.below(3)
  for tick in 0..20 * period + 32 {
    cable = dropouts.at(tick)
    rig.simulator.route(link).cable = cable
    rig.simulator.route(link.other()).cable = [cable, :sound, :cut][other]
    rig.send()
    if rig.calls_owed == burst { rig.catch_up() }
  }

  expect rig.driver.health(link) is :degraded | :failed
}
