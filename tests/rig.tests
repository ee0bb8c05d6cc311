// A driver on simulated hardware, with a listener who judges only by the audio that comes out.

import trunks { Driver, ErrorLimits, Played, Refusal, Settings }
import ../hardware { Cards, Link, Samples, Selector }
import ../journal { Alarm, Cause, Event, Journal, Logbook }
import ../simulator { Cable, Delay, Simulator }
import ./ticker { CardUse, Ticker }

// Short times, so that a test can sit through them.
pub const quick = Settings {
  restore_wait: 1000,
  error_limits: ErrorLimits { window: 500, degraded: 4, severe: 50 },
}

// Any error at all raises an alarm.
pub const strict = Settings { error_limits: ErrorLimits { degraded: 1 } }

// The far end's nth frame, which is unlike any other frame and unlike silence.
pub fn voice(n: Int) -> Samples {
  var samples: Samples = [0; 32]
  for channel in 0..32 { samples[channel] = u8.wrap(n * 7 + channel) }
  samples.store_le32(0, u32(n))
  samples
}

pub data Listener {
  last: Int? = none,  // Which of the far end's frames was heard last.
  heard: Int = 0,
  skipped: Int = 0,
  repeated: Int = 0,
  silent: Int = 0,  // This leaves out the silence before the first frame.
  garbled: Int = 0,
}

fn Listener.hear(edit self, samples: Samples) {
  n = Int(samples.load_le32(0))
  if samples == hardware.silence {
    if @last is not none { @silent += 1 }
  } else if samples != voice(n) {
    @garbled += 1
  } else {
    if @last is some(last) {
      if n > last { @skipped += n - last - 1 } else { @repeated += last - n + 1 }
    }

    @last = n
    @heard += 1
  }
}

pub fn Listener.is_flawless(self) -> Bool {
  @heard > 0 and @skipped == 0 and @repeated == 0 and @silent == 0 and @garbled == 0
}

// Whether every frame was heard once and in order, though some may have been garbled.
pub fn Listener.is_unbroken(self) -> Bool {
  @heard > 0 and @skipped == @garbled and @repeated == 0 and @silent == 0
}

// Keeps the two copies that the selector was last fed.
pub data Tap { a: Samples = hardware.silence, b: Samples = hardware.silence }

Tap is Selector {
  forward position, select

  fn play(edit self, a: Samples, b: Samples) {
    self = Tap { a, b }
    Selector.play(a, b)
  }
}

pub data Rig {
  simulator: Simulator,
  driver: Driver,
  settings: Settings,
  sent: Int,
  calls_owed: Int = 0,  // The ticks that the driver hasn't been called for yet.
  listener: Listener = Listener {},
  logbook: Logbook = Logbook {},
  tap: Tap = Tap {},
}

// Starts a driver on lines that have been up for a while.
pub fn Rig.start(take simulator: Simulator, settings: Settings = Settings {}) -> Rig {
  sent = max(simulator.route(:a).delay, simulator.route(:b).delay) + 20
  for n in 0..sent { simulator.send(voice(n)) }
  driver = with Cards, Selector = edit simulator { Driver.start(settings) }
  Rig { simulator, driver, settings, sent }
}

// Starts a driver, and runs it until it's playing. Its first test is left out of the journal.
pub fn Rig.new(delay_a: Delay, delay_b: Delay, settings: Settings = Settings {}) -> Rig {
  var rig = Rig.start(Simulator(delay_a, delay_b), settings)
  rig.run(400)
  rig.logbook.entries.retain(entry => entry.event is not :test_started(:b) | :test_passed(:b))
  rig
}

// Runs a driver for 1,000 frames with the calls on A, the faster link. Its journal must only
// have B's routine tests by then, and is emptied.
pub fn Rig.settled(settings: Settings = Settings {}) -> Rig {
  var rig = Rig(8, 48, settings)
  rig.run(600)
  expect rig.events().all(event => event is :test_started(:b) | :test_passed(:b))
  rig
}

// Replaces the driver with a new one, on the hardware as the last one left it.
pub fn Rig.restart(edit self, ticks_at: [CardUse] = []) {
  var ticker = @lend_simulator(ticks_at)
  @driver = with Cards, Selector = edit ticker { Driver.start(@settings) }
  @calls_owed = 0
  @take_back_simulator(ticker)
  @listener = Listener {}
  @logbook = Logbook {}
}

pub fn Rig.send(edit self) {
  @simulator.send(voice(@sent))
  @sent += 1
  @calls_owed += 1
}

fn Rig.lend_simulator(edit self, points: [CardUse]) -> Ticker {
  Ticker { simulator: replace(edit @simulator, Simulator(0, 0)), points, sent: @sent }
}

fn Rig.take_back_simulator(edit self, take ticker: Ticker) {
  @calls_owed += ticker.sent - @sent
  @sent = ticker.sent
  @simulator = take ticker.simulator
}

// A tick falls at each of these points that the call reaches.
pub fn Rig.service(edit self, ticks_at: [CardUse] = []) -> Played {
  var ticker = @lend_simulator(ticks_at)
  played = with Cards, Selector = edit ticker, Journal = edit @logbook {
    with Selector = edit @tap { @driver.service() }
  }

  @take_back_simulator(ticker)
  @calls_owed -= 1
  @listener.hear(@simulator.heard)
  expect (played is :frame(_)) == (@simulator.heard != hardware.silence)
  expect @driver.active == @simulator.selected
  for link in Link.all {
    expect @driver.is_under_test(link) == @simulator.is_looped(link)
  }

  played
}

pub fn Rig.step(edit self) -> Played {
  @send()
  @service()
}

pub fn Rig.run(edit self, frames: Int) {
  for _ in 0..frames { _ = @step() }
}

// Lets ticks pass without calling the driver.
pub fn Rig.fall_behind(edit self, ticks: Int) {
  for _ in 0..ticks { @send() }
}

pub fn Rig.catch_up(edit self) {
  while @calls_owed > 0 { _ = @service() }
}

// Runs like a caller that only wakes once in so many ticks, and then makes those ticks' calls.
pub fn Rig.run_in_bursts(edit self, frames: Int, burst: Int) {
  for _ in 0..frames.ceil_div(burst) {
    @fall_behind(burst)
    for _ in 0..burst { _ = @service() }
  }
}

// Runs with a new listener, and says whether every call played a clear frame, each following the
// last. With `is_seamless`, the first also has to follow what the old listener heard.
pub fn Rig.has_clear_audio(
  edit self,
  frames: Int,
  burst: Int = 1,
  is_seamless: Bool = false,
) -> Bool {
  @listener = Listener { last: if is_seamless { @listener.last } else { none } }
  @run_in_bursts(frames, burst)
  @listener.is_flawless() and @listener.heard == frames.round_up(burst)
}

pub fn Rig.request_switch(edit self, to: Link) {
  with Cards, Selector = edit @simulator, Journal = edit @logbook { @driver.request_switch(to) }
}

pub fn Rig.request_test(edit self, link: Link, ticks_at: [CardUse] = []) {
  var ticker = @lend_simulator(ticks_at), refusal: Refusal? = none
  with Cards = edit ticker, Journal = edit @logbook {
    @driver.request_test(link) catch reason { refusal = reason }
  }

  @take_back_simulator(ticker)
  if refusal is some(reason) { fail reason }
}

// These make a request, and return its answer as an operator reads it.
pub fn Rig.answer_to_switch(edit self, to: Link) -> Text {
  @request_switch(to) catch refusal { return "{refusal}" }
  "granted"
}

pub fn Rig.answer_to_test(edit self, link: Link) -> Text {
  @request_test(link) catch refusal { return "{refusal}" }
  "granted"
}

pub fn Rig.lock_out(edit self, link: Link) {
  with Journal = edit @logbook { @driver.lock_out(link) }
}

pub fn Rig.release(edit self, link: Link) {
  with Journal = edit @logbook { @driver.release(link) }
}

// How many frames it takes for audio to get from the far end to the operators.
pub fn Rig.latency(self) -> Int? { @sent - 1 - (try @listener.last) }

// Returns what has been recorded since this was last called.
pub fn Rig.events(edit self) -> List<Event> {
  replace(edit @logbook.entries, []).map(entry => entry.event)
}

// Like `events`, but as an operator reads them, without their times or frame numbers.
pub fn Rig.story(edit self) -> List<Text> {
  replace(edit @logbook.entries, []).map(entry => {
    line = "{entry}"
    text = line.cut_text(" s: ").1 else panic("an entry begins with its time")
    :switched(switch) = entry.event else return copy text
    text.replace(" at frame {switch.first_frame}", "")
  })
}

// Like `events`, but returns only where each switch went, and why.
pub fn Rig.switches(edit self) -> List<(Link, Cause)> {
  @events()
    .filter_map(event => if event is :switched(switch) { (switch.to, switch.cause) } else { none })
}

// The link and the slip of each realignment. Unlike `events`, it leaves the journal as it is.
pub fn Rig.realignments(self) -> List<(Link, Int)> {
  @logbook.entries.filter_map(entry => if entry.event is :realigned(link, slip) {
    (link, slip)
  } else {
    none
  })
}

// The alarms that have been raised on a link. It leaves the journal as it is too.
pub fn Rig.alarms_on(self, link: Link) -> List<Alarm> {
  @logbook.entries.filter_map(entry => {
    if entry.event is :alarm_raised(on, alarm) and on == link { alarm } else { none }
  })
}

// Has a link's route change the next frames to arrive.
pub fn Rig.alter(edit self, link: Link, frames: Int) {
  @simulator.route(link).altered_bits = 4
  @run(frames)
  @simulator.route(link).altered_bits = 0
}

// Runs with a fault on a link's cable for this many ticks, and then mends it.
pub fn Rig.interrupt(edit self, link: Link, fault: Cable, ticks: Int) {
  @simulator.route(link).cable = fault
  @run(ticks)
  @simulator.route(link).cable = :sound
}

// Cuts a link for one tick, and runs until its alarms have cleared.
pub fn Rig.blink(edit self, link: Link) {
  @interrupt(link, :cut, 1)
  @run(300)
}

// A cable that has a fault for the first `gap` ticks of each period, and is `phase` ticks into one.
pub data Dropouts { fault: Cable = :mute, gap: Int, period: Int, phase: Int = 0 }

pub fn Dropouts.at(self, tick: Int) -> Cable {
  if (tick + @phase) % @period < @gap { @fault } else { :sound }
}

// Runs with dropouts on a link's cable, and leaves it as the last tick had it.
pub fn Rig.run_with_dropouts(edit self, link: Link, dropouts: Dropouts, frames: Int) {
  for tick in 0..frames {
    @simulator.route(link).cable = dropouts.at(tick)
    @run(1)
  }
}
