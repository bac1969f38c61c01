// Finds the kinks in the ball's path, where it was pushed upward, whether or not it then rose.
//
// A flight arches, so it stays above the straight line between any two of its points. At a kink,
// the path is clearly below such a line.
import ./altitude { Height, around, is_clearly_above }
import ./gaps { shortest_gap }

// A height is compared with those that are up to this long before and after it.
const line_reach = 100ms

// Returns the index of the deepest point of each kink, which has a height on each side. It doesn't
// look across gaps.
pub fn find(heights: [Height]) -> List<Int> {
  var depths = List<F64>()
  for end in 1..=heights.size {
    if end == heights.size or heights[end].time - heights[end - 1].time > shortest_gap {
      unbroken = heights[depths.size..end]
      depths += List.filled_by(unbroken.size, i => depth(unbroken, i))
    }
  }

  List.filled_by(depths.size, i => i).filter(i => {
    if depths[i] == 0.0 { return false }
    (first, end) = around(heights, heights[i].time, line_reach)
    depths[first..end].all(other => other <= depths[i])
  })
}

// How many metres a height is below the line between those on either side, or 0 if it isn't
// clearly.
fn depth(heights: [Height], i: Int) -> F64 {
  (first, end) = around(heights, heights[i].time, line_reach)
  if first == i or end == i + 1 { return 0.0 }
  (before, at, after) = (heights[first], heights[i], heights[end - 1])
  part = (at.time - before.time).float_seconds() / (after.time - before.time).float_seconds()
  line = Height {
    time: at.time,
    metres: before.metres + (after.metres - before.metres) * part,
    deviation: (before.deviation * (1.0 - part)).hypot(after.deviation * part),
  }

  if is_clearly_above(line, at) { line.metres - at.metres } else { 0.0 }
}
