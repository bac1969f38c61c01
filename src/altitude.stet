// How high the ball was in each pair of frames, at a first look.

// `deviation` is the standard deviation of the noise in `metres`. A height is trusted if both
// cameras were following the ball.
pub data Height { time: Duration, metres: F64, deviation: F64, is_trusted: Bool = true }

// In standard deviations. It's high, since every height of a long track is compared with others.
const clear_difference = 5.0

pub fn is_clearly_above(high: Height, low: Height) -> Bool {
  high.metres - low.metres > clear_difference * high.deviation.hypot(low.deviation)
}

// Returns the start and end of the range of heights that are within `reach` of a time.
pub fn around(heights: [Height], time: Duration, reach: Duration) -> (Int, Int) {
  (
    heights.partition_point(other => time - other.time > reach),
    heights.partition_point(other => other.time - time <= reach),
  )
}
