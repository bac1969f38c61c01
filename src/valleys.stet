// Finds the valleys in the ball's path, where it clearly falls and then rises.
import ./altitude { Height, is_clearly_above }

// Returns the lowest point of each valley that's too deep to be noise. If the heights end before
// they rise again, the last fall counts too.
pub fn find(heights: [Height]) -> List<Height> {
  var found = List<Height>(), is_falling = false, extreme = 0
  for i, height in heights {
    if is_falling {
      if height.metres < heights[extreme].metres {
        extreme = i
      } else if is_clearly_above(height, heights[extreme]) {
        found.push(heights[extreme])
        is_falling = false
        extreme = i
      }
    } else if height.metres > heights[extreme].metres {
      extreme = i
    } else if is_clearly_above(heights[extreme], height) {
      is_falling = true
      extreme = i
    }
  }

  if is_falling { found.push(heights[extreme]) }
  found
}

fn valleys_in(millimetres: [Int]) -> List<Int> {
  find(List.filled_by(millimetres.size, i => Height {
    time: i * 10ms,
    metres: F64(millimetres[i]) / 1000.0,
    deviation: 0.005,
  })).map(lowest => lowest.time / 10ms)
}

test "a valley counts if it's deeper than the noise" {
  expect valleys_in([]) == []
  expect valleys_in([40, 100, 300]) == []
  expect valleys_in([40, 30, 45, 25, 40]) == []
  expect valleys_in([300, 200, 210, 40, 50, 35, 200]) == [5]
  expect valleys_in([300, 40, 300, 900, 500, 60, 200]) == [1, 5]
  expect valleys_in([300, 200, 100]) == [2]
}
