// Takes a first look at each pair of frames, and tells which ones really show the ball.
import vectors { Vec3 }
import ./altitude { Height }
import ./pairing { Frame, Pair }
import ./strays { Miss }
import ./triangulation { Fix, Rig, pixel_variance, shared_variance }

// Where one pair of frames shows the ball, before its velocity is known.
pub data Sighting { pair: Pair, height: Height, miss: Miss }

// A ball in play stays on one whole pixel for a few frames of a fast camera, but not for this long.
const stuck_time = 30ms

// In standard deviations. The first is very wide, since it only has to tell the ball from some
// other thing, and a bounce's rays are checked more closely later. The second is for the clocks'
// offset.
const miss_allowance = 10.0
const clock_allowance = 3.0

// Leaves out the pairs whose rays don't cross, and the strays. A tracker that has lost the ball
// sticks at one pixel, or follows something that the other camera's ray passes far from. The
// heights from then aren't trusted.
pub fn find(rig: Rig, pairs: [Pair]) -> List<Sighting> {
  var seen = without_strays(pairs.filter_map(pair => sight(rig, pair)))
  first = are_stuck(seen.map(each => each.pair.first))
  second = are_stuck(seen.map(each => each.pair.second))
  for i, edit each in seen {
    if first[i] or second[i] { each.height.is_trusted = false }
  }

  seen
}

pub fn trusted_heights(seen: [Sighting]) -> List<Height> {
  seen.filter_map(each => if each.height.is_trusted { each.height } else { none })
}

fn sight(rig: Rig, pair: Pair) -> Sighting? {
  fix = try rig.triangulate(pair, Vec3.zero())
  Sighting {
    pair,
    height: Height {
      time: pair.time(),
      metres: fix.position.z.v,
      deviation: pixel_variance(fix.position.z).sqrt(),
      is_trusted: do_rays_meet(fix, rig.clock_error),
    },
    miss: Miss { metres: fix.miss.v, deviation: pixel_variance(fix.miss).sqrt(), lag: pair.lag() },
  }
}

// Whether the miss is no more than the errors and the ball's travel can explain.
fn do_rays_meet(fix: Fix, clock_error: Duration) -> Bool {
  deviation = (pixel_variance(fix.miss) + shared_variance(fix.miss)).sqrt()
  travel = strays.fastest_ball * (fix.pair.lag() + clock_allowance * clock_error.float_seconds())
  fix.miss.v.abs() <= miss_allowance * deviation + travel
}

fn without_strays(seen: [Sighting]) -> List<Sighting> {
  misses = seen.map(each => each.miss)
  List.filled_by(seen.size, i => i).filter(i => not strays.is_stray(misses, i)).map(i => seen[i])
}

fn are_stuck(frames: [Frame]) -> List<Bool> {
  var flags = List<Bool>()
  for run in frames.chunks_by(frame => frame.pixel) {
    flags.grow_by(run.size, run[run.size - 1].time - run[0].time >= stuck_time)
  }

  flags
}

test "a camera is stuck if it gives one pixel for 30 ms" {
  frames = [(0, 1.0), (10, 1.0), (29, 1.0), (40, 2.0), (70, 2.0), (80, 1.0)].map(
    ((ms, x)) => Frame { time: ms * 1ms, pixel: vectors.vec2(x, 0.0) }
  )
  expect are_stuck(frames) == [false, false, false, true, true, false]
}
