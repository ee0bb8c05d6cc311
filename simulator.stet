// Simulates the far end, two cables, their line cards and the selector, and lets you break them.

pub module

import ./hardware { CardStatus, Cards, Frame, FrameNumber, Link, Samples, Selector }

must only panic explicitly

// How many of the far end's frames are remembered, which is just over a second's worth.
const history_size = 8192

// How long a frame takes to cross a cable, in frames.
pub type Delay = Int where 0 <= it < history_size

pub type Cable =
  | sound
  | cut
  | mute        // It has a signal but no frames, as when equipment along the route has failed.
  | noisy(u16)  // This many good frames come between each damaged one and the next.

// The state of one link, which you can change between frames.
pub data Route {
  delay: Delay,
  cable: Cable = :sound,
  frames_to_damage: Size = 0,  // A burst of errors, starting with the next frame to arrive.
}

type Card { queue: Deque<Frame> = Deque(), crc_errors: u16 = 0, overruns: u16 = 0 }

pub type Simulator {
  routes: [Route; 2],
  cards: [Card; 2] = [Card {}, Card {}],
  history: List<Frame> = [],
  frames_sent: Size = 0,
  pub next_number: FrameNumber = 0,  // Change it to have the far end restart its numbering.
  pub is_selector_stuck: Bool = false,
  pub readonly selected: Link = :a,
  pub readonly heard: Samples = hardware.silence,  // The last frame that the operators heard.
}

pub fn Simulator.new(delay_a: Delay, delay_b: Delay) -> Simulator {
  Simulator { routes: [Route { delay: delay_a }, Route { delay: delay_b }] }
}

// Returns a link's route, to read or to change, as in `simulator.route(:a).cable = :cut`.
pub fn Simulator.route(self, link: Link) -> edit Route { @routes[Int(link)] }

// Moves time on by one frame, in which the far end sends these samples down both cables.
pub fn Simulator.send(edit self, samples: Samples) {
  frame = Frame { number: @next_number, samples }
  slot = @frames_sent % history_size
  if slot < @history.size { @history[slot] = frame } else { @history.push(frame) }
  for link in Link.all { @deliver(link) }
  @next_number +%= 1
  @frames_sent += 1
}

fn Simulator.deliver(edit self, link: Link) {
  edit route = @routes[Int(link)]
  edit card = @cards[Int(link)]
  sent_at = @frames_sent - route.delay
  if sent_at < 0 or route.cable is :cut | :mute { return }

  is_noise = route.cable is :noisy(gap) and @frames_sent % (Int(gap) + 1) == 0
  if is_noise or route.frames_to_damage > 0 {
    if route.frames_to_damage > 0 { route.frames_to_damage -= 1 }
    card.crc_errors +%= 1
    return
  }

  card.enqueue(@history.get(sent_at % history_size) else panic("a sent frame is in the history"))
}

fn Card.enqueue(edit self, frame: Frame) {
  if @queue.size < hardware.queue_size { @queue.push_back(frame) } else { @overruns +%= 1 }
}

pub Simulator is Cards {
  fn receive(edit self, link: Link) -> Cards.receive {
    :voice(@cards[Int(link)].queue.pop_front() else return :empty)
  }

  fn status(self, link: Link) -> CardStatus {
    card = @cards[Int(link)]
    CardStatus {
      has_signal: @route(link).cable is not :cut,
      crc_errors: card.crc_errors,
      overruns: card.overruns,
    }
  }
}

pub Simulator is Selector {
  fn position(self) -> Link { @selected }

  fn select(edit self, link: Link) -> Selector.select {
    if @is_selector_stuck { return :stuck }
    @selected = link
    :latched
  }

  fn play(edit self, a: Samples, b: Samples) {
    @heard = if @selected is :a { a } else { b }
  }
}
