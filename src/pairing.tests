import vectors { vec2 }

// Each frame's pixel is its time, so that a test can tell if they get separated.
fn track(micros: [Int]) -> Track {
  micros.map(time => Frame { time: time * 1us, pixel: vec2(F64(time), 0.0) })
}

fn paired(first: [Int], second: [Int], tolerance: Int) -> List<(Int, Int)> {
  pair_frames(track(first), track(second), tolerance * 1us)
    .map(pair => (pair.first.time.micros(), pair.second.time.micros()))
}

test "a gap of exactly the tolerance is paired, and a microsecond more isn't" {
  expect paired([0, 10_000, 20_000], [2000, 12_001, 18_000], 2000) == [(0, 2000), (20_000, 18_000)]
  expect paired([5, 6], [5, 7], 0) == [(5, 5)]
  expect paired([], [5], 100).is_empty()
}

test "a faster camera gives its nearest frame" {
  expect paired([0, 4, 8, 12, 16], [7, 15], 5) == [(8, 7), (16, 15)]
  expect paired([7, 15], [0, 4, 8, 12, 16], 5) == [(7, 8), (15, 16)]
}

test "cameras that are half a frame apart lose no frames" {
  expect paired([0, 10, 20], [5, 15, 25], 5) == [(0, 5), (10, 15), (20, 25)]
}

test "frames that are each other's only nearest are paired if they're in sync" (
  xs: List<u8>,
  ys: List<u8>,
  limit: u8,
) {
  (first, second) =
    (Set.of(xs.map(x => Int(x))).keys().sorted(), Set.of(ys.map(y => Int(y))).keys().sorted())
  pairs = paired(first, second, limit)
  for a in first {
    for b in second {
      apart = (a - b).abs()
      is_nearest = first.all(x => x == a or (x - b).abs() > apart)
        and second.all(y => y == b or (a - y).abs() > apart)
      if is_nearest { expect pairs.has((a, b)) == (apart <= limit) }
    }
  }

  for pair in pair_frames(track(first), track(second), Int(limit) * 1us) {
    expect track(first).has(pair.first) and track(second).has(pair.second)
  }
}

test "a correction moves the times alone, and refuses to leave their range" {
  expect corrected(track([5, 9]), 7us)
    == [Frame { time: -2us, pixel: vec2(5.0, 0.0) }, Frame { time: 2us, pixel: vec2(9.0, 0.0) }]
  expect corrected(track([5, 9]), (8 - (1 << 60)) * 1us) is none
}

test "the nearest gap is the least of all the gaps" (xs: List<u8>, ys: List<u8>) {
  (first, second) =
    (Set.of(xs.map(x => Int(x))).keys().sorted(), Set.of(ys.map(y => Int(y))).keys().sorted())
  expect nearest_gap(track(first), track(second))
    == first.flat_map(a => second.map(b => (a - b).abs())).min()
}
