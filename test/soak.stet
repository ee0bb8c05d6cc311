// Runs just over an hour of calls with the default settings, and cuts the active cable every ten
// minutes. It fails unless the operators hear every frame, in order.

import trunks { Driver }
import ../hardware { Cards, Samples, Selector }
import ../journal { Journal, Logbook }
import ../simulator { Simulator }

const minute = 60 * hardware.frames_per_second
const total = 61 * minute

// Cable A's delay, and the 65 frames that the driver holds the audio for.
const latency = 8 + 65

fn voice(n: Int) -> Samples {
  var samples: Samples = [u8.wrap(n); hardware.channel_count]
  samples.store_le32(0, u32(n))
  samples
}

fn main() -> u8 {
  var simulator = Simulator(8, 48), logbook = Logbook {}, wrong = 0
  for _ in 0..48 { simulator.send(hardware.silence) }
  var driver = with Cards, Selector = edit simulator { Driver.start() }
  start = Clock.monotonic()
  for n in 0..total {
    if n % (10 * minute) == minute { simulator.route(driver.active).cable = :cut }
    if n % (10 * minute) == 2 * minute { simulator.route(driver.standby()).cable = :sound }
    simulator.send(voice(n))
    _ = with Cards, Selector = edit simulator, Journal = edit logbook { driver.service() }
    if n > 100 and simulator.heard != voice(n - latency) { wrong += 1 }
  }

  elapsed = Clock.monotonic() - start
  switches = logbook.entries.count(entry => entry.event is :switched(_))
  tests = logbook.entries.count(entry => entry.event is :test_passed(_))
  trusted = logbook.entries.filter(entry => entry.event is :trusted(_))
  Console.print("{total} frames in {elapsed}: {wrong} wrong, {switches} switches, {tests} tests")

  // Each cable is repaired in the second minute of its ten, and then waits for five.
  has_waited = trusted.size == 6 and trusted.all(entry => entry.at / minute % 10 == 7)
  if wrong == 0 and switches == 6 and tests == 2 and has_waited { 0 } else { 1 }
}
