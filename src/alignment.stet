// Turns a rough offset into an exact one, by least squares, and measures how well it fits.
//
// The errors in the calibrations are fitted along with it, since they can pass for an offset.
part drift

import math
import ./curve { Point }
import ./matrix { Cholesky, Matrix }
import ./search { reach }
import ./sweep { Bearing, Sweep, Swing, calibration_sources }

// The unknowns are the seconds to add to the offset, the time that the shutters take to roll, and
// the calibrations' errors. All but the first are in standard deviations.
const unknowns = 2 + calibration_sources
const roll_deviation = 0.01  // In seconds.

// Shutters are taken not to roll unless that lowers the cost by this much.
const plain_roll = 9.0

const most_rounds = 8
const settled_step = 20us

const shortest_stretch = 30ms

// In standard deviations, as a root mean square.
const furthest_agreeing = 3.0

// In metres. A clock that's off can put a real ball a little way under the ground.
const deepest = -0.2
const least_turn = 0.1

// One of A's frames. `residual` is its angle less B's, and `slopes` is how each unknown bears on
// that.
data Sample { a: Bearing, b: Bearing, weight: F64 }

fn Sample.residual(self) -> F64 { @a.angle - @b.angle }

fn Sample.rate(self) -> F64 { (@a.rate + @b.rate) / 2.0 }

fn Sample.height(self) -> F64? { sweep.height_at(@a.ray, @b.ray) }

fn Sample.slopes(self) -> [F64; unknowns] {
  var slopes = [@rate(); unknowns]
  slopes[1] *= roll_deviation * (@b.row - @a.row)
  for i in 0..calibration_sources { slopes[2 + i] = @b.shifts[i] - @a.shifts[i] }
  slopes
}

// The frames that one of A's swings has during one of B's. It has the index of each.
data Stretch { swing_a: Int, swing_b: Int, samples: List<Sample> }

fn Stretch.start(self) -> Duration { @samples[0].a.time }
fn Stretch.length(self) -> Duration { @samples[@samples.size - 1].a.time - @start() }

// Whether both cameras may be following the same ball, if the offset is right to within `reach`.
fn Stretch.agrees(self) -> Bool {
  if not @samples.all(each => each.height() is some(metres) and metres >= deepest) { return false }
  pull = @samples.sum(each => each.weight * each.rate() * each.residual())
  limit = reach.float_seconds()
  delay = (pull / @samples.sum(each => each.weight * each.rate().powi(2))).clamp(-limit, limit)
  cost = @samples.sum(each => {
    (each.residual() - each.rate() * delay).powi(2) / sweep.difference_variance(each.a, each.b)
  })

  cost <= furthest_agreeing.powi(2) * F64(@samples.size)
}

fn stretches(a: Sweep, b: Sweep, offset: Duration) -> List<Stretch> {
  var found = List<Stretch>()
  for swing_a, swing in a.swings {
    for own in swing {
      swing_b = b.swing_at(own.time + offset) else continue
      other = sweep.bearing_at(b.swings[swing_b], own.time + offset)

      // The fewer frames B has for each of A's, the more of A's share the same noise from B.
      sharing = sweep.spacing(b.swings[swing_b]) / sweep.spacing(swing)
      sample = Sample { a: own, b: other, weight: 1.0 / (own.variance + other.variance * sharing) }
      if edit found.last() is some(last) and last.swing_a == swing_a and last.swing_b == swing_b {
        last.samples.push(sample)
      } else {
        found.push(Stretch { swing_a, swing_b, samples: [sample] })
      }
    }
  }

  found.retain(stretch => stretch.length() >= shortest_stretch)
  found
}

// `cost` is the sum of the squared misfits, in standard deviations.
data Fit { solution: List<F64>, curvature: Cholesky, cost: F64 }

fn Fit.misfit(self, sample: Sample) -> F64 {
  sample.residual() - math.dot(sample.slopes(), @solution)
}

fn fit(agreed: [Stretch], may_roll: Bool) -> Fit? {
  var curvature = matrix.zeros(unknowns), pull = [0.0; unknowns], squares = 0.0
  for i in 1..unknowns { curvature[i][i] = 1.0 }
  if not may_roll { curvature[1][1] = 1e12 }
  for stretch in agreed {
    for sample in stretch.samples {
      slopes = sample.slopes()
      squares += sample.weight * sample.residual().powi(2)
      for i, edit row in curvature {
        weighted = sample.weight * slopes[i]
        pull[i] += weighted * sample.residual()
        for j in 0..=i { row[j] += weighted * slopes[j] }
      }
    }
  }

  factor = try Cholesky.of(curvature)
  solution = factor.solve(pull)
  Fit { cost: squares - math.dot(solution, pull), solution, curvature: factor }
}

// `disputed` is for how long both cameras saw something move, but not the same thing.
pub type Alignment {
  pub readonly offset: Duration,
  pub readonly disputed: Duration,
  agreed: List<Stretch>,
  fit: Fit,
}

// Returns the best offset that's near `guess`, or none if the angles don't agree there at all.
pub fn refine(a: Sweep, b: Sweep, guess: Duration) -> Alignment? {
  var offset = guess, round = 1
  loop {
    var agreed = List<Stretch>(), disputed = 0s
    for stretch in take stretches(a, b, offset) {
      if stretch.agrees() { agreed.push(stretch) } else { disputed += stretch.length() }
    }

    (plain, rolling) = (try fit(agreed, false), try fit(agreed, true))
    is_rolling = plain.cost - rolling.cost > plain_roll * excess(rolling, agreed)
    fitted = if is_rolling { rolling } else { plain }
    step = try Duration.from_float_seconds(fitted.solution[0])
    offset += step
    if step.abs() <= settled_step or round == most_rounds {
      return Alignment { offset, disputed, agreed, fit: fitted }
    }

    round += 1
  }
}

// For how long both cameras saw the same thing.
pub fn Alignment.length(self) -> Duration {
  @agreed.sum(stretch => stretch.length().micros()) * 1us
}

fn Alignment.total(self, term: fn(Sample) -> F64) -> F64 {
  @agreed.sum(stretch => stretch.samples.sum(term))
}

// The smoothing leaves each stretch about 3 ways to miss, however many frames it has.
fn freedom(agreed: [Stretch]) -> F64 { F64(agreed.sum(stretch => min(stretch.samples.size, 3))) }

// How many times the expected variance the angles miss by. It's never below 1.
fn excess(fitted: Fit, agreed: [Stretch]) -> F64 { max(fitted.cost / freedom(agreed), 1.0) }

// How far apart the two cameras' angles are, in their pixels' errors. It's the median, since a slow
// camera's arcs bend to some strays.
pub fn Alignment.misfit(self) -> F64 {
  misfits = @agreed.flat_map(stretch => stretch.samples.map(each => {
    @fit.misfit(each).abs() / (each.a.variance + each.b.variance).sqrt()
  }))

  misfits.sorted_by(it => it)[misfits.size / 2]
}

// The offset's standard deviation, in seconds.
pub fn Alignment.deviation(self) -> F64 {
  // Noise in the rates looks like motion, but says nothing about the time.
  noise = @total(each => each.weight * ((each.a.rate - each.b.rate) / 2.0).powi(2))
  information = 1.0 / @fit.curvature.inverse()[0][0] - noise
  if information > 0.0 { (excess(@fit, @agreed) / information).sqrt() } else { F64.infinity() }
}

// Whether the ball is seen to come down and go up again. Without that, any two flights look alike.
pub fn Alignment.has_turn(self) -> Bool {
  var highest = -F64.infinity(), valley = F64.infinity()
  for height in @agreed.flat_map(stretch => stretch.samples.filter_map(each => each.height())) {
    if height >= valley + least_turn { return true }
    if height <= highest - least_turn { valley = min(valley, height) }
    highest = max(highest, height)
  }

  false
}

// About the logarithm of the odds against an unrelated ball's agreeing this well at some offset.
//
// This counts each feature that the angles share in each second, by how far it stands above the
// errors: their slope, their bend, the change in that, and any turns. A loose fit counts against
// it.
pub fn Alignment.evidence(self) -> F64 {
  looseness = excess(@fit, @agreed)
  var total = -1.5 * looseness.ln()
  for second in @agreed.chunks_by(stretch => (stretch.start() - @agreed[0].start()) / 1s) {
    angles = second.flat_map(stretch => stretch.samples.map(each => Point {
      seconds: (each.a.time - second[0].start()).float_seconds(),
      value: each.a.angle,
      weight: each.weight,
    }))

    errors = 3.0 * freedom(second) * looseness
    total += [0, 1, 2, 3]
      .filter_map(degree => curve.fit(angles, degree))
      .sum(smooth => max(smooth.cost / errors, 1.0).ln() / 2.0)
  }

  total
}
