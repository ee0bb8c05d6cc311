fn Simulator.send_frames(edit self, count: Int) {
  for _ in 0..count { @send([u8.wrap(@next_number); hardware.channel_count]) }
}

// Empties a card's queue, and returns the numbers of the frames that were in it.
fn Simulator.collect(edit self, link: Link) -> List<FrameNumber> {
  var numbers = List<FrameNumber>()
  while @receive(link) is some(:voice(frame)) { numbers.push(frame.number) }
  numbers
}

test "each cable delivers the same frames after its own delay" {
  var simulator = Simulator(1, 3)
  simulator.send_frames(5)
  expect simulator.collect(:a) == [0, 1, 2, 3]
  expect simulator.collect(:b) == [0, 1]
}

test "a cut cable has no signal, and a mute one has a signal but no frames" {
  var simulator = Simulator(0, 0)
  simulator.route(:a).cable = :cut
  simulator.route(:b).cable = :mute
  simulator.send_frames(3)
  expect simulator.collect(:a) == [] and not simulator.status(:a).has_signal
  expect simulator.collect(:b) == [] and simulator.status(:b).has_signal
}

test "damaged frames are dropped and counted" {
  var simulator = Simulator(0, 0)
  simulator.route(:a).cable = :noisy(2)
  simulator.route(:b).frames_to_damage = 4
  simulator.send_frames(6)
  expect simulator.collect(:a) == [1, 2, 4, 5] and simulator.status(:a).crc_errors == 2
  expect simulator.collect(:b) == [4, 5] and simulator.status(:b).crc_errors == 4
}

test "a full queue drops new frames, and counts them" {
  var simulator = Simulator(0, 0)
  simulator.send_frames(20)
  expect simulator.collect(:a).last() == 15 and simulator.status(:a).overruns == 4
}

test "the operators hear the selected link, and a stuck selector stays where it is" {
  var simulator = Simulator(0, 0)
  expect simulator.select(:b) is :latched
  simulator.is_selector_stuck = true
  expect simulator.select(:a) is :stuck
  simulator.play([1; 32], [2; 32])
  expect simulator.heard == [2; 32]
}

test "a card in loopback returns its probes, and loses the cable's frames" {
  var simulator = Simulator(0, 0)
  simulator.start_loopback(:b)
  simulator.send_frames(2)
  for sample in [u8(1), 2] { simulator.send_probe(:b, [sample; 32]) }
  expect simulator.receive(:b) == :echo([1; 32])
  simulator.end_loopback(:b)
  simulator.send_frames(1)
  expect simulator.collect(:b) == [2]
}

test "a stuck bit spoils voice and probes alike, and isn't counted" {
  var simulator = Simulator(0, 0)
  simulator.route(:b).stuck_bits = 0x10
  simulator.send([1; 32])
  simulator.start_loopback(:b)
  simulator.send_probe(:b, [2; 32])
  expect simulator.receive(:b) == :voice(Frame { number: 0, samples: [0x11; 32] })
  expect simulator.receive(:b) == :echo([0x12; 32])
  expect simulator.status(:b) == CardStatus {}
}

test "a route alters the voice that arrives from then on, but no probe, and isn't counted" {
  var simulator = Simulator(0, 1)
  for _ in 0..2 { simulator.send([1; 32]) }
  simulator.route(:b).altered_bits = 0x10
  simulator.send([1; 32])
  simulator.start_loopback(:b)
  simulator.send_probe(:b, [2; 32])
  expect simulator.receive(:b) == :voice(Frame { number: 0, samples: [1; 32] })
  expect simulator.receive(:b) == :voice(Frame { number: 1, samples: [0x11; 32] })
  expect simulator.receive(:b) == :echo([2; 32])
  expect simulator.status(:b) == CardStatus {}
}
