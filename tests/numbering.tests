// The far end's numbers jump, or a change of route makes it look so.

import ./rig { Rig }

fn settled_rig() -> Rig {
  var rig = Rig(8, 48)
  rig.run(600)
  rig
}

fn lines(rig: Rig) -> List<Text> { rig.logbook.entries.map(entry => "{entry}") }

// The journal's lines about jumps, without their times.
fn jumps(rig: Rig) -> List<Text> {
  lines(rig).filter_map(line => line.find_bytes("numbers on").map(at => copy line[at..]))
}

test "a jump back is recorded once for each link, as it reaches that link" {
  var rig = settled_rig()
  rig.simulator.next_number -%= 10
  rig.run(9000)
  expect lines(rig)
    == ["0.126125 s: numbers on A went back by 10", "0.131125 s: numbers on B went back by 10"]
  expect rig.listener.skipped == 10 and rig.listener.silent == 0 and rig.listener.repeated == 0
}

test "a jump forward is reported as lost frames, and isn't recorded" {
  var rig = settled_rig(), lost = 0
  rig.simulator.next_number +%= 10
  for _ in 0..9000 {
    if rig.step() is :lost(_) { lost += 1 }
  }

  expect lost == 10 and rig.events() == []
}

fn jumps_after_reroute(longer_by: Int, gap: Int) -> List<Text> {
  var rig = settled_rig()
  rig.simulator.route(:b).delay += longer_by
  rig.simulator.route(:b).cable = :mute
  rig.run(gap)
  rig.simulator.route(:b).cable = :sound
  rig.run(500)
  jumps(rig)
}

test jumps_after_reroute {
  1, 0    => ["numbers on B went back by 1"]
  255, 0  => ["numbers on B went back by 255"]
  256, 0  => []
  10, 9   => ["numbers on B went back by 10"]
  10, 10  => []
  100, 17 => []
}

test "one stray number isn't a jump" {
  var rig = settled_rig()
  rig.simulator.route(:b).delay += each(-10, -1, 1, 10)
  rig.run(1)
  rig.simulator.route(:b).delay = 48
  rig.run(100)
  expect jumps(rig) == []
}
