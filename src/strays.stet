// Finds the pairs in which one camera took something else for the ball.
//
// Their rays mostly pass metres apart. The ball's own rays can miss too, if a camera has moved or a
// clock is off, but then so do those of the pairs around it.

// `metres` is how far apart a pair's rays pass, with a sign, and `deviation` is the standard
// deviation of its noise. `lag` is the seconds between the pair's frames.
pub data Miss { metres: F64, deviation: F64, lag: F64 }

const neighbours = 5           // On each side. A longer run of strays than this isn't found.
pub const fastest_ball = 75.0  // In metres a second.

// In standard deviations of the pixels' noise. It's very wide, so that no good pair is lost here. A
// nearer stray is left for the flight's fit to find.
const miss_allowance = 20.0

pub fn is_stray(misses: [Miss], index: Int) -> Bool {
  count = min(2 * neighbours + 1, misses.size)
  first = (index - neighbours).clamp(0, misses.size - count)
  typical = misses[first..first + count].sorted_by(miss => miss.metres)[count / 2]
  own = misses[index]
  allowed = miss_allowance * typical.deviation + fastest_ball * (own.lag + typical.lag)
  (own.metres - typical.metres).abs() > allowed
}

fn strays_among(millimetres: [Int], lag: F64 = 0.0) -> List<Int> {
  misses = millimetres.map(each => Miss { metres: F64(each) / 1000.0, deviation: 0.005, lag })
  List.filled_by(misses.size, i => i).filter(i => is_stray(misses, i))
}

test "a pair is a stray if its rays miss by far more or less than its neighbours' do" {
  expect strays_among([3000]) == []
  expect strays_among([-900, 5, -5, 0, 90, 0, 2000, 2000, 5, 0, 0, 5, 400]) == [0, 6, 7, 12]
  expect strays_among([800, 810, 0, 790, 805]) == [2]
}

test "the ball's travel between a pair's frames doesn't make it a stray" {
  expect strays_among([200, 200, 200, -200, 3000], lag: 0.004) == [4]
}
