// Each height is a time in milliseconds, and millimetres above the ground.
fn heights(samples: [(Int, Int)]) -> List<Height> {
  samples.map(((ms, mm)) => Height { time: ms * 1ms, metres: F64(mm) / 1000.0, deviation: 0.005 })
}

// Returns the gap between `before` and `after`, if it's found. The cameras film from 0 to 2 s.
fn hidden(before: [(Int, Int)], after: [(Int, Int)]) -> (Int, Int)? {
  hiding_bounces(heights(before + after), Period { start: 0s, end: 2s }, 0.0)
    .map(gap => (gap.start.ms(), gap.end.ms()))
    .first_where(gap => gap.0 == (before.last()?.0 else 0))
}

test "a gap may hide a bounce if the ball falls into it, or rises out of it" {
  expect hidden([(0, 1000), (40, 760)], [(340, 900), (380, 890)]) == (40, 340)
  expect hidden([(0, 2500), (40, 2490)], [(340, 900), (380, 1200)]) == (40, 340)
}

test "a gap hides no bounce if the ball is too high to get down in time" {
  expect hidden([(0, 1500), (40, 1500)], [(240, 1270), (280, 1170)]) is none
  expect hidden([(0, 4700), (40, 5000)], [(1540, 5000), (1580, 4700)]) is none
}

test "a gap hides no bounce if the ball is still falling after it" {
  expect hidden([(0, 1900), (40, 1812)], [(400, 316), (440, 71)]) is none
  expect hidden([(0, 1900), (40, 1812)], [(400, 316), (440, 500)]) == (40, 400)
}

test "a ball that had no room to keep falling isn't still in the same fall" {
  expect hidden([(0, 270), (40, 110)], [(110, 120), (150, 20)]) == (40, 110)
}

test "the time between a slow camera's frames isn't a gap" {
  expect hidden([(0, 300), (50, 100)], [(100, 100), (150, 300)]) is none
  expect hidden([(0, 300), (50, 100)], [(101, 100), (150, 300)]) == (50, 101)
}

test "a ball whose climb isn't known on either side may have been coming down fast" {
  expect hidden([(500, 1000)], [(600, 1000)]) == (500, 600)
  expect hidden([(500, 1000)], [(600, 1000), (640, 1000)]) is none
  expect hidden([(500, 2000)], [(600, 2000)]) is none
}

test "a gap of up to 0.2 s at either end goes by what the ball was doing" {
  expect hidden([], [(200, 900), (240, 1100)]) == (0, 200)
  expect hidden([], [(200, 1100), (240, 900)]) is none
  expect hidden([(1760, 1100), (1800, 900)], []) == (1800, 2000)
  expect hidden([(1760, 900), (1800, 1100)], []) is none
  expect hidden([(1960, 1100), (2000, 900)], []) is none
}

test "a longer gap at either end may hide a bounce, whatever the ball was doing" {
  expect hidden([], [(300, 900), (340, 1100)]) == (0, 300)
  expect hidden([], [(300, 1100), (340, 900)]) == (0, 300)
  expect hidden([], [(201, 5000), (241, 4800)]) == (0, 201)
  expect hidden([(1660, 1100), (1700, 900)], []) == (1700, 2000)
  expect hidden([(1759, 4800), (1799, 5000)], []) == (1799, 2000)
  expect hidden([], []) == (0, 2000)
}
