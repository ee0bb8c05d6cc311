// Long runs of random faults, requests, late calls and ticks during calls, with every call audited.
// The simulator panics if the calls ever meet a loopback.

import random
import trunks { Driver, ErrorLimits, Positive, Settings }
import ../hardware { FrameNumber, Link }
import ../simulator { Cable, Route, Simulator }
import ./audit { Audit }
import ./rig { Rig, quick, voice }
import ./ticker { CardUse }

const cables: [Cable; 8] = [:sound, :sound, :sound, :cut, :mute, :noisy(0), :noisy(4), :noisy(60)]

type Run {
  rng: random.Rng,
  rig: Rig,
  audit: Audit,
  most_owed: Int,  // How far behind the driver may get, in calls. With 1, it's always on time.
  target_owed: Int = 0,
  has_lockouts: Bool = false,  // Whether links are locked out and released, at any moment.
  sent_as: Map<FrameNumber, List<Int>> = Map(),  // Which of the far end's frames had each number.
  set_bits: [List<u8>; 2] = [[0], [0]],  // All that each link's route and card have set together.
}

// Draws `max_skew`, how late the calls may be, and a skew that leaves just room for that, or more.
fn Run.new(seed: u32, settings: Settings) -> Run {
  var rng = random.new(seed)
  max_skew = [64, 127, rng.below(20), rng.below(128)][rng.below(4)]
  most_owed = min([1, 16, 16, 1 + rng.below(16)][rng.below(4)], max_skew + 1)
  room = max_skew + 1 - most_owed
  skew = [-room, room, rng.below(2 * room + 1) - room][min(rng.below(4), 2)]
  var simulator = Simulator(127, 127 + skew)
  simulator.next_number = u16(rng.below(65_536))
  first_number = simulator.next_number

  rig = Rig.start(simulator, Settings { ..settings, max_skew })
  audit = Audit(rig)
  var run = Run { rng, rig, audit, most_owed }
  for n in 0..run.rig.sent { run.sent_as[first_number +% u16(n)] = [n] }
  run.wait(400)
  run
}

fn Run.any_link(edit self) -> Link { Link.all[@rng.below(2)] }

// Lets one tick pass or makes one call, so that a fault or a request can come between any two.
fn Run.step(edit self) {
  if @has_lockouts and @rng.below(300) == 0 {
    link = @any_link()
    if @rng.below(3) == 0 {
      @rig.release(link)
    } else {
      @rig.lock_out(link) catch _ {}
    }
  }

  while @target_owed == @rig.calls_owed {
    @target_owed = [0, 0, 0, 1, 1, 1, @most_owed, @rng.below(@most_owed + 1)][@rng.below(8)]
  }

  first = @rig.sent
  if @rig.calls_owed < @target_owed {
    @rig.send()
    @note_sent(first)
  } else {
    played = @audit.service(edit @rig, @any_ticks())
    @note_sent(first)
    if played is :frame(number) { expect @was_heard(number) }
  }
}

// Draws where ticks fall in a call, which they make no later than calls may be.
fn Run.any_ticks(edit self) -> List<CardUse> {
  var points = List<CardUse>()
  while @rig.calls_owed + points.size < @most_owed and @rng.below(3) == 0 {
    points.push(CardUse { link: @any_link(), earlier: @rng.below(@rig.calls_owed + 6) })
  }

  points
}

// Notes the numbers of the far end's latest frames, from this one on.
fn Run.note_sent(edit self, first: Int) {
  for n in first..@rig.sent {
    @sent_as.get_or_insert(@rig.simulator.next_number -% u16(@rig.sent - n), []).push(n)
  }
}

// Whether the operators heard a frame that was sent with this number, as the selected link gave it.
fn Run.was_heard(self, number: FrameNumber) -> Bool {
  frames = @sent_as.get(number) else return false
  frames.any(n => @set_bits[Int(@rig.simulator.selected)].any(bits => {
    var samples = voice(n)
    for edit sample in samples { sample |= bits }
    samples == @rig.simulator.heard
  }))
}

fn Run.wait(edit self, frames: Int) {
  for _ in 0..2 * frames { @step() }
}

// Mostly short, so that faults overlap, but sometimes long enough for a link to be trusted again.
fn Run.pause(edit self) {
  longest = [6, 60, 600, 5000][@rng.below(4)]
  for _ in 0..@rng.below(longest) { @step() }
}

fn Run.disturb(edit self, link: Link) {
  edit route = @rig.simulator.route(link)
  match @rng.below(6) {
    0 => route.frames_to_damage = @rng.below(6)
    1 => route.delay = @rng.below(400)
    else => route.cable = cables[@rng.below(cables.size)]
  }
}

fn Run.any_bit(edit self) -> u8 { u8(1 << @rng.below(8)) }

fn Run.garble(edit self, link: Link, bits: u8, is_in_card: Bool) {
  edit route = @rig.simulator.route(link)
  if is_in_card { route.stuck_bits = bits } else { route.altered_bits = bits }
  @set_bits[Int(link)].push(route.stuck_bits | route.altered_bits)
}

fn Run.restart(edit self) {
  @rig.restart()
  @audit = Audit(@rig)
}

fn Run.do_anything(edit self) {
  link = @any_link()
  match @rng.below(25) {
    0..=3 => @rig.request_switch(link) catch _ {}
    4..=6 => @rig.request_test(link) catch _ {}
    7 => @rig.simulator.is_selector_stuck = @rng.below(3) == 0
    8 => @rig.simulator.next_number +%= u16(@rng.below(65_536))
    9 | 10 => {
      reach = [3, 70, 300, 1000][@rng.below(4)]
      @rig.simulator.next_number +%= u16.wrap(@rng.below(2 * reach + 1) - reach)
    }
    11 => @rig.simulator.route(link).loses_probes = @rng.below(2) == 0
    12 | 13 => {
      bits = if @rng.below(2) == 0 { u8(0) } else { @any_bit() }
      @garble(link, bits, is_in_card: @rng.below(2) == 0)
    }
    14 => @restart()
    else => @disturb(link)
  }
}

test "on sound links, late calls and requests raise no alarm and can't be heard" (seed: u32) {
  set_time_limit(120s)
  test_interval = [300, 1, 1 + Int(seed) / 3 % 600][seed % 3]
  var run = Run(seed, Settings { ..quick, test_interval })
  for _ in 0..2 {
    for _ in 0..10 {
      link = run.any_link()
      if run.rng.below(2) == 0 {
        run.rig.request_switch(link) catch _ {}
      } else {
        run.rig.request_test(link) catch _ {}
      }

      run.pause()
    }

    run.wait(200)
    expect run.audit.alarms == [0, 0] and run.audit.misses == 0 and run.rig.listener.is_flawless()
    expect run.audit.model.mismatches == 0
    run.restart()
  }
}

test "a sound link never gets an error from tests, jumps, late calls or the other link" (
  seed: u32,
) {
  set_time_limit(120s)
  var run = Run(seed, Settings {
    restore_wait: 0,
    error_limits: ErrorLimits { window: 20, degraded: 1 },
    test_interval: 400,
  })

  sound = run.any_link()
  other_route = copy run.rig.simulator.route(sound.other())
  for _ in 0..40 {
    match run.rng.below(6) {
      0 => run.rig.simulator.next_number +%= u16.wrap(run.rng.below(41) - 20)
      1 => run.disturb(sound.other())
      2 => {
        run.rig.request_switch(sound.other()) catch _ {}
        run.rig.request_test(sound) catch _ {}
        run.disturb(sound.other())
      }
      else => run.rig.simulator.route(sound.other()) = other_route
    }

    for _ in 0..run.rng.below([20, 600][run.rng.below(2)]) {
      run.step()
      expect not run.rig.driver.has_alarm(sound, :errors)
        and not run.rig.driver.has_alarm(sound, :no_frames)
    }
  }
}

test "nothing that happens to one link at a time can be heard" (seed: u32) {
  set_time_limit(120s)
  var run = Run(seed, quick)
  run.has_lockouts = each(false, true)
  for _ in 0..3 {
    victim = run.any_link()
    sound_route = copy run.rig.simulator.route(victim)
    run.audit.alarms = [0, 0]
    for _ in 0..10 {
      link = run.any_link()
      match run.rng.below(4) {
        0 => run.rig.request_switch(link) catch _ {}
        1 => run.rig.request_test(victim) catch _ {}
        else => run.disturb(victim)
      }

      run.pause()
    }

    // The next victim is picked once this one's alarms have cleared, before it's trusted.
    run.rig.simulator.route(victim) = sound_route
    run.wait(1200)
    expect run.audit.alarms[Int(victim.other())] == 0
  }

  expect run.rig.listener.is_flawless() and run.audit.model.mismatches == 0
}

test "the rules hold whatever fails, and the audio returns after the repairs" (seed: u32) {
  set_time_limit(120s)
  var run = Run(seed, Settings { ..quick, test_interval: 700 })
  run.has_lockouts = each(false, true)
  for _ in 0..36 {
    run.do_anything()
    run.pause()
  }

  edit rig = run.rig
  rig.catch_up()
  rig.simulator.is_selector_stuck = false
  for link in Link.all { rig.simulator.route(link) = Route { delay: 127 } }
  rig.run(1500)

  // This saves waiting a second for a card that failed its test to be tried again.
  rig.request_test(rig.driver.standby()) catch _ {}
  expect rig.has_clear_audio(1200)
  expect Link.all.all(link => rig.driver.health(link) is :healthy)
}

// Draws the settings that a search depends on, and leaves the links at any point of a test or a
// rest.
fn Run.before_garbling(seed: u32) -> Run {
  intervals: [Int?; 4] = [none, 1, 1 + Int(seed) / 12 % 600, 1_000_000]
  test_interval = intervals[seed % 4].map(interval => Positive(interval))
  mismatch_limit = [1, 8, 1 + Int(seed) / 12 % 50][seed % 3]
  var run = Run(seed, Settings { ..quick, test_interval, mismatch_limit })
  for _ in 0..run.rng.below(4) {
    run.wait(run.rng.below(300))
    run.rig.request_switch(run.any_link()) catch _ {}
    run.rig.request_test(run.rig.driver.standby()) catch _ {}
  }

  run
}

// Runs until this is so, which has to be within this many frames.
fn Run.wait_until(edit self, frames: Int, is_done: fn(Driver) -> Bool) {
  deadline = @rig.driver.now + frames
  while not is_done(@rig.driver) {
    expect @rig.driver.now < deadline
    @step()
  }
}

test "within 1,000 frames of a mismatch, a faulty card has failed and lost the calls" (seed: u32) {
  set_time_limit(120s)
  var run = Run.before_garbling(seed)
  faulty = run.any_link()
  run.garble(faulty, run.any_bit(), is_in_card: true)

  // A routine test may find it first.
  run.wait_until(400, driver => driver.has_mismatch() or driver.has_alarm(faulty, :failed_test))
  run.wait_until(1000, driver => driver.has_alarm(faulty, :failed_test))
  expect run.rig.driver.active != faulty
  garbled = run.rig.listener.garbled
  run.wait(600)
  expect run.rig.listener.garbled == garbled and not run.rig.driver.has_mismatch()
  expect run.audit.alarms[Int(faulty.other())] == 0
  expect run.audit.misses == 0 and run.rig.listener.silent == 0
}

test "a route that alters the audio fails no link, loses no frame and moves no calls for good" (
  seed: u32,
) {
  set_time_limit(120s)
  var run = Run.before_garbling(seed)
  first_link = run.rig.driver.active
  run.garble(run.any_link(), run.any_bit(), is_in_card: false)
  run.wait_until(400, driver => driver.has_mismatch())
  run.wait(1500)
  expect run.rig.driver.active == first_link and run.rig.driver.has_mismatch()
  expect Link.all.all(link => not run.audit.model.is_suspect(link))
  expect run.audit.alarms == [0, 0] and run.audit.misses == 0 and run.rig.listener.silent == 0
}

test "a search follows its rules through requests, short faults and a stuck selector" (seed: u32) {
  set_time_limit(120s)
  var run = Run.before_garbling(seed)
  run.has_lockouts = each(false, true)
  altered = run.any_link()
  run.garble(altered, run.any_bit(), is_in_card: false)
  for _ in 0..12 {
    link = run.any_link()
    match run.rng.below(7) {
      0 => run.rig.request_switch(link) catch _ {}
      1 => run.rig.request_test(link) catch _ {}
      2 => run.rig.simulator.is_selector_stuck = run.rng.below(2) == 0
      3 => run.rig.simulator.route(link).loses_probes = run.rng.below(3) == 0
      4 => {
        run.rig.simulator.route(link).cable = :cut
        run.wait(2)
        run.rig.simulator.route(link).cable = :sound
      }
      else => run.rig.simulator.route(link).frames_to_damage = 1
    }

    run.wait(run.rng.below([30, 400][run.rng.below(2)]))
  }

  run.garble(altered, 0, is_in_card: false)
  run.wait_until(9000, driver => not driver.has_mismatch())
}
