// Takes a first look at each pair of frames, and tells which ones really show the ball.
import vectors { Vec3 }
import ./pairing { Frame, Pair }
import ./strays { Miss }
import ./triangulation { Rig, pixel_variance, shared_variance }
import ./valleys { Height }

// `rays_meet` is whether the miss is no more than the errors and the ball's travel can explain.
pub data Sighting { pair: Pair, height: Height, miss: Miss, rays_meet: Bool }

// A ball in play stays on one whole pixel for a few frames of a fast camera, but not for this long.
const stuck_time = 30ms

// Leaves out the pairs whose rays don't cross, and the strays.
pub fn find(rig: Rig, pairs: [Pair]) -> List<Sighting> {
  found = pairs.filter_map(pair => sight(rig, pair))
  misses = found.map(each => each.miss)
  List.filled_by(found.size, i => i).filter(i => not strays.is_stray(misses, i)).map(i => found[i])
}

fn sight(rig: Rig, pair: Pair) -> Sighting? {
  fix = try rig.triangulate(pair, Vec3.zero())
  deviation = (pixel_variance(fix.miss) + shared_variance(fix.miss)).sqrt()
  travel = strays.fastest_ball * (pair.lag() + 3.0 * rig.clock_error.float_seconds())
  Sighting {
    pair,
    height: Height {
      time: pair.time(),
      metres: fix.position.z.v,
      deviation: pixel_variance(fix.position.z).sqrt(),
    },
    miss: Miss { metres: fix.miss.v, deviation: pixel_variance(fix.miss).sqrt(), lag: pair.lag() },
    rays_meet: fix.miss.v.abs() <= 10.0 * deviation + travel,
  }
}

// Returns the heights from when both cameras were following the ball. A tracker that has lost it
// sticks at one pixel, or follows something that the other camera's ray passes far from.
pub fn followed_heights(seen: [Sighting]) -> List<Height> {
  first = are_stuck(seen.map(each => each.pair.first))
  second = are_stuck(seen.map(each => each.pair.second))
  List
    .filled_by(seen.size, i => i)
    .filter(i => seen[i].rays_meet and not first[i] and not second[i])
    .map(i => seen[i].height)
}

fn are_stuck(frames: [Frame]) -> List<Bool> {
  var flags = List<Bool>()
  for run in frames.chunks_by(frame => frame.pixel) {
    flags.grow_by(run.size, run[run.size - 1].time - run[0].time >= stuck_time)
  }

  flags
}

test "a camera is stuck if it gives one pixel for 30 ms" {
  frames = [(0, 1.0), (10, 1.0), (29, 1.0), (40, 2.0), (70, 2.0), (80, 1.0)].map(
    ((ms, x)) => Frame { time: ms * 1ms, pixel: vectors.vec2(x, 0.0) }
  )
  expect are_stuck(frames) == [false, false, false, true, true, false]
}
