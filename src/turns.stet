// Picks the turns at which a ball that was in view may have bounced, and has each one examined.
import ./altitude { Height }
import ./bounce { Turn, resting_height }
import ./gaps { shortest_gap }
import ./kinks
import ./setup { Setup }
import ./sightings { Sighting }
import ./valleys

// In metres. A turn above this is a stroke, unless the ball could have landed between two pairs.
const highest_turn = 0.5

// In metres. The calibrations and the clocks can put all of a bounce's heights too high by this.
const height_error = 0.1

// Returns the turns in the order of their lowest points. A high one is only examined in case the
// ball landed, so it's left out if the ball plainly didn't.
pub fn find(setup: Setup, seen: [Sighting]) -> List<Turn> {
  points = lowest_points(seen.map(each => each.height), resting_height)
  pairs = seen.map(each => each.pair)
  points.filter_map(lowest => {
    index = pairs.partition_point(pair => pair.time() < lowest.time)
    turn = bounce.examine(setup.rig_for_bounce(pairs[index]), pairs, index)
    if lowest.metres > highest_turn and turn.finding is :in_the_air { none } else { turn }
  })
}

// `ground` is the height of a ball that touches it.
fn lowest_points(heights: [Height], ground: F64) -> List<Height> {
  low_valleys = valleys.find(heights).filter(lowest => lowest.metres <= highest_turn)
  trusted = heights.filter(height => height.is_trusted)
  (low_valleys + landing_kinks(trusted, low_valleys, ground)).sorted_by(lowest => lowest.time)
}

// A bounce needn't leave a low valley. A racket can stop the ball before it clearly rises, and a
// smash can be down and up again between two pairs. This returns the lowest point of each kink at
// which the ball could have landed, unless there's a valley there already.
fn landing_kinks(heights: [Height], low_valleys: [Height], ground: F64) -> List<Height> {
  kinks.find(heights).filter_map(kink => {
    if not gaps.can_reach_ground_beside(heights, kink, ground + height_error) { return none }
    (first, end) = altitude.around(low_valleys, heights[kink].time, shortest_gap)
    if first < end { return none }
    heights[kink - 1..=kink + 1].min_by(height => height.metres)
  })
}
