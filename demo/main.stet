// A bad few seconds on a simulated trunk. It prints the journal, and what the operators heard.

import trunks { Driver, Settings }
import ../hardware { Cards, Link, Selector, frames_per_second }
import ../journal { Entry, Journal }
import ../simulator { Simulator }

// A journal of your own only needs this one method.
type Printer {}

Printer is Journal {
  fn record(self, entry: Entry) { Console.print("  {entry}") }
}

type Center { simulator: Simulator, driver: Driver, played: Int = 0, lost: Int = 0 }

// With real cards, the frame interrupt would call `service`, and the far end would do the sending.
fn Center.run_for(edit self, seconds: Int) {
  for _ in 0..seconds * frames_per_second {
    @simulator.send([u8.wrap(@driver.now); hardware.channel_count])
    played = with Cards, Selector = edit @simulator, Journal = (Printer {}) { @driver.service() }
    match played {
      :frame(_) => @played += 1
      :lost(_) => @lost += 1
      :nothing => {}
    }
  }
}

fn Center.ask_for_switch(edit self, link: Link) {
  Console.print("An operator asks for link {link.label}.")
  with Cards, Selector = edit @simulator, Journal = (Printer {}) {
    @driver.request_switch(link) catch refusal { Console.print("  refused: {refusal}") }
  }
}

fn Center.ask_for_test(edit self, link: Link) {
  Console.print("An operator asks for a test of link {link.label}.")
  with Cards = edit @simulator, Journal = (Printer {}) {
    @driver.request_test(link) catch refusal { Console.print("  refused: {refusal}") }
  }
}

fn main() {
  // Cable A takes 1 ms, and cable B takes 6 ms. Both are up before the driver starts.
  var simulator = Simulator(8, 48)
  for _ in 0..48 { simulator.send(hardware.silence) }
  settings = Settings { restore_wait: 2 * frames_per_second }
  driver = with Cards, Selector = edit simulator { Driver.start(settings) }

  var center = Center { simulator, driver }
  center.run_for(1)
  if center.driver.skew() is some(skew) { Console.print("Link B is {skew} frames behind link A.") }

  Console.print("A digger cuts cable A.")
  center.simulator.route(:a).cable = :cut
  center.run_for(1)
  center.ask_for_switch(:a)
  center.ask_for_test(:b)

  Console.print("Cable A is spliced.")
  center.simulator.route(:a).cable = :sound
  center.run_for(1)
  center.ask_for_switch(:a)
  center.run_for(2)
  center.ask_for_switch(:a)

  Console.print("A bit sticks in card B.")
  center.simulator.route(:b).stuck_bits = 0x04
  center.ask_for_test(:b)
  center.run_for(1)
  center.ask_for_switch(:b)

  Console.print("{center.played} frames were played, and {center.lost} were lost.")
}
