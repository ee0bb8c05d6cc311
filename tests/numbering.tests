// The far end's numbers jump, or a change of route makes it look so.

import random
import ../hardware { Link }
import ./rig { Rig }

fn lines(rig: Rig) -> List<Text> { rig.logbook.entries.map(entry => "{entry}") }

// The journal's lines about jumps, without their times.
fn jumps(rig: Rig) -> List<Text> {
  lines(rig).filter_map(line => line.find_bytes("numbers on").map(at => copy line[at..]))
}

test "a jump back is recorded once for each link, as it reaches that link" {
  var rig = Rig.settled()
  rig.simulator.next_number -%= 10
  rig.run(9000)
  expect lines(rig)
    == ["0.126125 s: numbers on A went back by 10", "0.131125 s: numbers on B went back by 10"]
  expect rig.listener.skipped == 10 and rig.listener.silent == 0 and rig.listener.repeated == 0
}

test "a jump forward is reported as lost frames, and isn't recorded" {
  var rig = Rig.settled(), lost = 0
  rig.simulator.next_number +%= 10
  for _ in 0..9000 {
    if rig.step() is :lost(_) { lost += 1 }
  }

  expect lost == 10 and rig.events() == []
}

fn jumps_after_reroute(longer_by: Int, gap: Int) -> List<Text> {
  var rig = Rig.settled()
  rig.simulator.route(:b).delay += longer_by
  rig.interrupt(:b, :mute, gap)
  rig.run(500)
  jumps(rig)
}

test jumps_after_reroute {
  1, 0    => ["numbers on B went back by 1"]
  255, 0  => ["numbers on B went back by 255"]
  256, 0  => []
  10, 9   => ["numbers on B went back by 10"]
  10, 10  => []
  100, 17 => []
}

test "one stray number isn't a jump" {
  var rig = Rig.settled()
  rig.simulator.route(:b).delay += each(-10, -1, 1, 10)
  rig.run(1)
  rig.simulator.route(:b).delay = 48
  rig.run(100)
  expect jumps(rig) == []
}

test "each link records just the far end's jumps back of 1 to 255, at any pace of calls" (
  seed: u32,
) {
  var rng = random.new(seed)
  var rig = Rig(48, rng.below(97)), sizes = List<Int>()
  most_owed = [1, 16][rng.below(2)]
  cut: Link? = if rng.below(3) == 0 { Link.all[rng.below(2)] } else { none }
  if cut is some(link) { rig.simulator.route(link).cable = :cut }
  for _ in 0..20 {
    reach = [3, 20, 300, 32_000][rng.below(4)]
    size = rng.below(2 * reach + 1) - reach
    rig.simulator.next_number -%= u16.wrap(size)
    if 1 <= size <= 255 { sizes.push(size) }
    for _ in 0..2 + rng.below([4, 100][rng.below(2)]) {
      rig.send()
      if rig.calls_owed < most_owed and rng.below(8) > 0 { continue }
      for _ in 0..=rng.below(rig.calls_owed) { _ = rig.service() }
    }
  }

  rig.run(100)
  for link in Link.all {
    expected = sizes.map(size => "numbers on {link.label} went back by {size}")
    recorded = jumps(rig).filter(line => line.starts_with("numbers on {link.label}"))
    if cut == link { expect recorded == [] } else { expect recorded == expected }
  }
}

test "a link whose delay flaps loses half its frames, and stays healthy" {
  var rig = Rig.settled()
  rig.simulator.route(:a).cable = :cut
  for tick in 0..8000 {
    rig.simulator.route(:b).delay = if tick % 40 < 20 { 28 } else { 48 }
    rig.run(1)
    expect rig.driver.health(:b) is :healthy
  }

  expect rig.driver.active is :b and rig.listener.silent == 3975
  expect jumps(rig) == List.filled(200, "numbers on B went back by 20")
}
