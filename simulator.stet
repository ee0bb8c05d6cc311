// Simulates the far end, two cables, their line cards and the selector, and lets you break them.
// It panics if a driver sends the calls through a loopback.

pub module

import ./hardware { Arrival, CardStatus, Cards, Frame, FrameNumber, Link, Samples, Selector }

must only panic explicitly

// How many of the far end's frames are remembered, which is just over a second's worth.
const history_size = 8192

// How long a frame takes to cross a cable, in frames.
pub type Delay = Int where 0 <= it < history_size

pub type Cable =
  | sound
  | cut
  | mute        // It has a signal but no frames, as when equipment along the route has failed.
  | noisy(u16)  // This many good frames come between each damaged one and the next.

// The state of one link, which you can change between frames.
pub data Route {
  delay: Delay,
  cable: Cable = :sound,
  frames_to_damage: Size = 0,  // A burst of errors, starting with the next frame to arrive.

  // Equipment along the cable sets these bits in every sample that arrives. No counter shows it,
  // and probes don't pass through it.
  altered_bits: u8 = 0,

  // The card sets these bits in every sample. It does so after its checksum, so no counter shows
  // it.
  stuck_bits: u8 = 0,
  loses_probes: Bool = false,
}

type Card {
  queue: Deque<Arrival> = Deque(),
  is_looped: Bool = false,
  crc_errors: u16 = 0,
  overruns: u16 = 0,
}

pub type Simulator {
  routes: [Route; 2],
  cards: [Card; 2] = [Card {}, Card {}],
  history: List<Frame> = [],
  frames_sent: Size = 0,
  pub next_number: FrameNumber = 0,  // Change it to have the far end restart its numbering.
  pub is_selector_stuck: Bool = false,
  pub readonly selected: Link = :a,
  pub readonly heard: Samples = hardware.silence,  // The last frame that the operators heard.
}

// The cables start empty, so send frames until both deliver before you start a driver. Otherwise it
// raises an alarm for a link that has no frames yet, and waits before trusting it.
pub fn Simulator.new(delay_a: Delay, delay_b: Delay) -> Simulator {
  Simulator { routes: [Route { delay: delay_a }, Route { delay: delay_b }] }
}

// Returns a link's route, to read or to change, as in `simulator.route(:a).cable = :cut`.
pub fn Simulator.route(self, link: Link) -> edit Route { @routes[Int(link)] }

pub fn Simulator.is_looped(self, link: Link) -> Bool { @cards[Int(link)].is_looped }

// Moves time on by one frame, in which the far end sends these samples down both cables.
pub fn Simulator.send(edit self, samples: Samples) {
  frame = Frame { number: @next_number, samples }
  slot = @frames_sent % history_size
  if slot < @history.size { @history[slot] = frame } else { @history.push(frame) }
  for link in Link.all { @deliver(link) }
  @next_number +%= 1
  @frames_sent += 1
}

fn Simulator.deliver(edit self, link: Link) {
  edit route = @routes[Int(link)]
  edit card = @cards[Int(link)]
  sent_at = @frames_sent - route.delay
  if sent_at < 0 or route.cable is :cut | :mute { return }

  is_noise = route.cable is :noisy(gap) and @frames_sent % (Int(gap) + 1) == 0
  if is_noise or route.frames_to_damage > 0 {
    if route.frames_to_damage > 0 { route.frames_to_damage -= 1 }
    card.crc_errors +%= 1
    return
  }

  if card.is_looped { return }
  frame = @history.get(sent_at % history_size) else panic("a sent frame is in the history")
  samples = set_bits(frame.samples, route.altered_bits | route.stuck_bits)
  card.enqueue(:voice(Frame { ..frame, samples }))
}

fn set_bits(take samples: Samples, bits: u8) -> Samples {
  for edit sample in samples { sample |= bits }
  samples
}

fn Card.enqueue(edit self, arrival: Arrival) {
  if @queue.size < hardware.queue_size { @queue.push_back(arrival) } else { @overruns +%= 1 }
}

pub Simulator is Cards {
  fn receive(edit self, link: Link) -> Arrival? { @cards[Int(link)].queue.pop_front() }

  fn status(self, link: Link) -> CardStatus {
    card = @cards[Int(link)]
    CardStatus {
      has_signal: @route(link).cable is not :cut,
      crc_errors: card.crc_errors,
      overruns: card.overruns,
    }
  }

  fn start_loopback(edit self, link: Link) {
    if link == @selected {
      panic("the link that carries the calls was put into loopback")
    }

    @cards[Int(link)].is_looped = true
  }

  fn send_probe(edit self, link: Link, samples: Samples) {
    if not @is_looped(link) { panic("a probe was sent to the callers") }
    route = @routes[Int(link)]
    if not route.loses_probes {
      @cards[Int(link)].enqueue(:echo(set_bits(samples, route.stuck_bits)))
    }
  }

  fn end_loopback(edit self, link: Link) {
    edit card = @cards[Int(link)]
    card.is_looped = false
    card.queue.retain(arrival => arrival is :voice(_))
  }
}

pub Simulator is Selector {
  fn position(self) -> Link { @selected }

  fn select(edit self, link: Link) -> Selector.select {
    if @is_looped(link) { panic("the calls were switched to a link in loopback") }
    if @is_selector_stuck { return :stuck }
    @selected = link
    :latched
  }

  fn play(edit self, a: Samples, b: Samples) {
    @heard = if @selected is :a { a } else { b }
  }
}
