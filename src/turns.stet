// Picks the moments at which a ball that was in view may have bounced.
import ./gaps { shortest_gap }
import ./valleys { Height, is_clearly_above }

const highest_valley = 0.5  // In metres. A turn above this is plainly a stroke.

// In metres. The calibrations and the clocks can put all of a bounce's heights too high by this.
const height_error = 0.1

// A height is compared with those that are up to this long before and after it.
const chord_reach = 100ms

// Returns the index of the lowest point of each turn, in order. `ground` is the height of a ball
// that touches it.
pub fn near_the_ground(heights: [Height], ground: F64) -> List<Int> {
  bottoms = valleys.valleys(heights)
  var found = bottoms.filter(i => heights[i].metres <= highest_valley)
  for kink in kinks(heights) {
    if not gaps.may_land_beside(heights, kink, ground + height_error) { continue }
    (first, end) = around(heights, kink, shortest_gap)
    has_valley = bottoms.partition_point(i => i < first) < bottoms.partition_point(i => i < end)
    if has_valley { continue }
    found.push([kink - 1, kink, kink + 1].min_by(i => heights[i].metres) else panic("there are 3"))
  }

  found.sorted()
}

// A racket can stop a ball so soon after it bounces that it never clearly rises, and leaves no
// valley. But a flight arches, so where the heights sag instead, the ball was pushed upward. This
// returns the index of the deepest point of each sag. It doesn't look across gaps.
fn kinks(heights: [Height]) -> List<Int> {
  var sags = List<F64>()
  for end in 1..=heights.size {
    if end == heights.size or heights[end].time - heights[end - 1].time > shortest_gap {
      unbroken = heights[sags.size..end]
      sags += List.filled_by(unbroken.size, i => sag(unbroken, i))
    }
  }

  List.filled_by(sags.size, i => i).filter(i => {
    if sags[i] == 0.0 { return false }
    (first, end) = around(heights, i, chord_reach)
    sags[first..end].all(other => other <= sags[i])
  })
}

// How many metres a height is below the line between those on either side, or 0 if it isn't
// clearly.
fn sag(heights: [Height], i: Int) -> F64 {
  (first, end) = around(heights, i, chord_reach)
  if first == i or end == i + 1 { return 0.0 }
  (before, at, after) = (heights[first], heights[i], heights[end - 1])
  part = (at.time - before.time).float_seconds() / (after.time - before.time).float_seconds()
  chord = Height {
    time: at.time,
    metres: before.metres + (after.metres - before.metres) * part,
    deviation: (before.deviation * (1.0 - part)).hypot(after.deviation * part),
  }

  if is_clearly_above(chord, at) { chord.metres - at.metres } else { 0.0 }
}

// Returns the start and end of the range of heights that are within `reach` of one.
fn around(heights: [Height], i: Int, reach: Duration) -> (Int, Int) {
  time = heights[i].time
  (
    heights.partition_point(other => time - other.time > reach),
    heights.partition_point(other => other.time - time <= reach),
  )
}
