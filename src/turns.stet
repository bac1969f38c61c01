// Picks the moments at which a ball that was in view may have bounced.
import ./gaps { shortest_gap }
import ./valleys { Height, is_clearly_above }

// In metres. A turn above this is a stroke, unless the ball could have landed between two pairs.
pub const highest_valley = 0.5

// In metres. The calibrations and the clocks can put all of a bounce's heights too high by this.
const height_error = 0.1

// A height is compared with those that are up to this long before and after it.
const chord_reach = 100ms

// Returns the index in `heights` of the lowest point of each turn, in order. `followed` has those
// from when both cameras were following the ball. `ground` is the height of a ball that touches it.
pub fn near_the_ground(heights: [Height], followed: [Height], ground: F64) -> List<Int> {
  bottoms = valleys.valleys(heights).filter(i => heights[i].metres <= highest_valley)
  var found = copy bottoms
  for kink in kinks(followed) {
    if not gaps.may_land_beside(followed, kink, ground + height_error) { continue }
    (first, end) = around(heights, followed[kink].time, shortest_gap)
    has_valley = bottoms.partition_point(i => i < first) < bottoms.partition_point(i => i < end)
    if has_valley { continue }
    lowest = followed[kink - 1..=kink + 1].min_by(height => height.metres) else panic("there are 3")
    found.push(heights.partition_point(height => height.time < lowest.time))
  }

  found.sorted()
}

// A bounce needn't leave a low valley. A racket can stop the ball before it clearly rises, and a
// smash can be down and up again between two pairs. But a flight arches, so where the heights sag
// instead, the ball was pushed upward. This returns the index of the deepest point of each sag. It
// doesn't look across gaps.
fn kinks(heights: [Height]) -> List<Int> {
  var sags = List<F64>()
  for end in 1..=heights.size {
    if end == heights.size or heights[end].time - heights[end - 1].time > shortest_gap {
      unbroken = heights[sags.size..end]
      sags += List.filled_by(unbroken.size, i => sag(unbroken, i))
    }
  }

  List.filled_by(sags.size, i => i).filter(i => {
    if sags[i] == 0.0 { return false }
    (first, end) = around(heights, heights[i].time, chord_reach)
    sags[first..end].all(other => other <= sags[i])
  })
}

// How many metres a height is below the line between those on either side, or 0 if it isn't
// clearly.
fn sag(heights: [Height], i: Int) -> F64 {
  (first, end) = around(heights, heights[i].time, chord_reach)
  if first == i or end == i + 1 { return 0.0 }
  (before, at, after) = (heights[first], heights[i], heights[end - 1])
  part = (at.time - before.time).float_seconds() / (after.time - before.time).float_seconds()
  chord = Height {
    time: at.time,
    metres: before.metres + (after.metres - before.metres) * part,
    deviation: (before.deviation * (1.0 - part)).hypot(after.deviation * part),
  }

  if is_clearly_above(chord, at) { chord.metres - at.metres } else { 0.0 }
}

// Returns the start and end of the range of heights that are within `reach` of a time.
fn around(heights: [Height], time: Duration, reach: Duration) -> (Int, Int) {
  (
    heights.partition_point(other => time - other.time > reach),
    heights.partition_point(other => other.time - time <= reach),
  )
}
