test trimmed_mean {
  [6, -6, 6, -6, 6] => 2
  [7]               => 7
  [9, 1, 4]         => 4
  [8, 2, 4, 0]      => 3
}

fn frames_of(period: Int, accelerations: [Int]) -> List<Frame> {
  var framer = Framer {}, frames = List<Frame>()
  for index, acceleration in accelerations {
    sample = Sample { time: index * period, pressure: 100_000_000, acceleration }
    if framer.add(sample) is some(frame) { frames.push(frame) }
  }

  frames
}

test "each frame begins where the last one ended" {
  frames = frames_of(300, [0, 0, 0, 0, 0, 0])
  expect frames.map(frame => (frame.from, frame.until)) == [(0, 600), (600, 1200)]
}

test "a jolt is dropped, and a steady push is kept" {
  frames = frames_of(100, [0, 0, 9000, 0, 0, 0, 800, 800, 800, 800, 0])
  expect frames.map(frame => frame.acceleration) == [0, 800]
}

test "what's trimmed off the edge of a push is noted, and a jolt isn't" {
  frames = frames_of(100, [0, 0, 9000, 0, 0, 0, 0, 0, 0, 800, 0])
  expect frames.map(frame => (frame.acceleration, frame.trimmed_off)) == [(0, 0), (0, 160)]
}
