// Long runs of random faults and requests. The simulator panics if the calls ever meet a loopback.

import random
import trunks { Settings }
import ../hardware { Link }
import ../simulator { Cable, Route }
import ./audit { Audit }
import ./rig { Listener, Rig, quick }

const cables: [Cable; 8] = [:sound, :sound, :sound, :cut, :mute, :noisy(0), :noisy(4), :noisy(60)]

fn any_link(edit rng: random.Rng) -> Link { Link.all[rng.below(2)] }

// Mostly short, so that faults overlap, but sometimes long enough for a link to be trusted again.
fn any_pause(edit rng: random.Rng) -> Int { rng.below([3, 30, 300, 2500][rng.below(4)]) }

fn disturb(edit route: Route, edit rng: random.Rng) {
  match rng.below(6) {
    0 => route.frames_to_damage = rng.below(6)
    1 => route.delay = rng.below(400)
    else => route.cable = cables[rng.below(cables.size)]
  }
}

test "nothing that happens to one link at a time can be heard" (seed: u32) {
  var rng = random.new(seed)
  delays = [100, 36 + rng.below(129)]
  var rig = Rig(delays[0], delays[1], quick)
  for _ in 0..3 {
    victim = any_link(edit rng)
    for _ in 0..10 {
      match rng.below(4) {
        0 => rig.request_switch(any_link(edit rng)) catch _ {}
        1 => rig.request_test(victim) catch _ {}
        else => disturb(edit rig.simulator.route(victim), edit rng)
      }

      rig.run(any_pause(edit rng))
    }

    // The next victim is picked once this one's alarms have cleared, before it's trusted.
    rig.simulator.route(victim) = Route { delay: delays[Int(victim)] }
    rig.run(1200)
  }

  expect rig.listener.is_flawless()
}

fn do_anything(edit rig: Rig, edit rng: random.Rng) {
  link = any_link(edit rng)
  match rng.below(20) {
    0..=3 => rig.request_switch(link) catch _ {}
    4..=6 => rig.request_test(link) catch _ {}
    7 => rig.simulator.is_selector_stuck = rng.below(3) == 0
    8 => rig.simulator.next_number +%= 1000 + u16(rng.below(60_000))
    9 => rig.simulator.route(link).loses_probes = rng.below(2) == 0
    else => disturb(edit rig.simulator.route(link), edit rng)
  }
}

test "the rules hold whatever fails, and the audio returns after the repairs" (seed: u32) {
  var rng = random.new(seed)
  var rig = Rig(100, 36 + rng.below(129), Settings { ..quick, test_interval: 700 })
  var auditor = Audit(rig)
  for _ in 0..30 {
    do_anything(edit rig, edit rng)
    for _ in 0..=any_pause(edit rng) {
      rig.send()
      auditor.service(edit rig)
    }
  }

  rig.simulator.is_selector_stuck = false
  for link in Link.all { rig.simulator.route(link) = Route { delay: 100 } }
  rig.run(1500)
  rig.listener = Listener {}
  rig.run(1000)
  expect rig.listener.is_flawless() and rig.listener.heard == 1000
}
