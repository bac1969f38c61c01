// Finds the places where a falling ball turns upward.

// `deviation` is the standard deviation of the noise in `metres`.
pub data Height { time: Duration, metres: F64, deviation: F64 }

// Returns the index of the lowest point of each dip that's too deep to be noise. If the heights end
// before they rise again, the last dip counts too.
pub fn valleys(heights: [Height]) -> List<Int> {
  var found = List<Int>(), is_falling = false, extreme = 0
  for i, height in heights {
    if is_falling {
      if height.metres < heights[extreme].metres {
        extreme = i
      } else if is_clearly_above(height, heights[extreme]) {
        found.push(extreme)
        is_falling = false
        extreme = i
      }
    } else if height.metres > heights[extreme].metres {
      extreme = i
    } else if is_clearly_above(heights[extreme], height) {
      is_falling = true
      extreme = i
    }
  }

  if is_falling { found.push(extreme) }
  found
}

pub fn is_clearly_above(high: Height, low: Height) -> Bool {
  high.metres - low.metres > 5.0 * high.deviation.hypot(low.deviation)
}

fn dips(millimetres: [Int]) -> List<Int> {
  valleys(List.filled_by(millimetres.size, i => Height {
    time: i * 10ms,
    metres: F64(millimetres[i]) / 1000.0,
    deviation: 0.005,
  }))
}

test "a dip counts if it's deeper than the noise" {
  expect dips([]) == []
  expect dips([40, 100, 300]) == []
  expect dips([40, 30, 45, 25, 40]) == []
  expect dips([300, 200, 210, 40, 50, 35, 200]) == [5]
  expect dips([300, 40, 300, 900, 500, 60, 200]) == [1, 5]
  expect dips([300, 200, 100]) == [2]
}
