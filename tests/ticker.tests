// Lets the line's clock tick during a call of the driver, as it does with real cards.

import ../hardware { Arrival, CardStatus, Cards, Link, Samples, Selector }
import ../simulator { Simulator }
import ./rig { voice }

// The point just before one use of a link's card, in a call that has made `earlier` uses of it.
pub data CardUse { link: Link, earlier: Int }

// Has the simulator for one call, and ticks once for each of `points` that the call reaches.
pub data Ticker {
  simulator: Simulator,
  points: List<CardUse>,
  sent: Int,  // How many frames the far end has sent.
  uses: [Int; 2] = [0, 0],
}

fn Ticker.note_use(edit self, link: Link) {
  for _ in 0..@points.count(point => point == CardUse { link, earlier: @uses[Int(link)] }) {
    @simulator.send(voice(@sent))
    @sent += 1
  }

  @uses[Int(link)] += 1
}

pub Ticker is Cards {
  fn receive(edit self, link: Link) -> Arrival? {
    @note_use(link)
    with Cards = edit @simulator { Cards.receive(link) }
  }

  fn status(edit self, link: Link) -> CardStatus {
    @note_use(link)
    with Cards = edit @simulator { Cards.status(link) }
  }

  fn start_loopback(edit self, link: Link) {
    @note_use(link)
    with Cards = edit @simulator { Cards.start_loopback(link) }
  }

  fn send_probe(edit self, link: Link, samples: Samples) {
    @note_use(link)
    with Cards = edit @simulator { Cards.send_probe(link, samples) }
  }

  fn end_loopback(edit self, link: Link) {
    @note_use(link)
    with Cards = edit @simulator { Cards.end_loopback(link) }
  }
}

pub Ticker is Selector {
  fn position(edit self) -> Link {
    with Selector = edit @simulator { Selector.position() }
  }

  fn select(edit self, link: Link) -> Selector.select {
    with Selector = edit @simulator { Selector.select(link) }
  }

  fn play(edit self, a: Samples, b: Samples) {
    with Selector = edit @simulator { Selector.play(a, b) }
  }
}
