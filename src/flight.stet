// Fits a smooth path to a fraction of a second of the ball's flight.
//
// Drag and spin bend the path by amounts that aren't known beforehand. So each coordinate is a
// cubic in time, and the fit is told only how large its higher terms are likely to be.
import math
import vectors { Vec3, vec3 }
import ./curve { powers }
import ./matrix { Cholesky }
import ./triangulation { Fix, clock_source, pixel_sources, pixel_variance, shift, source_count }

pub const gravity = 9.81

// Standard deviations, in metres and seconds. Drag slows a fast serve by about 40 m/s^2, and that
// eases by about 70 m/s^3.
const acceleration_deviation = 30.0
const jerk_deviation = 60.0

// In seconds. A court needn't slow the ball at just the same moment as it turns it upward.
const skid_deviation = 0.001

// Two flights that do meet miss by more than this, in squared standard deviations, once in 20,000.
const most_apart = 20.0

const axes = [vec3(1.0, 0.0, 0.0), vec3(0.0, 1.0, 0.0), vec3(0.0, 0.0, 1.0)]

// The unknowns are the position, velocity, acceleration and jerk at `origin`, each as x, y and z.
const unknowns = 12

// `cost` is the sum of the squared misfits, in standard deviations.
pub type Flight {
  pub readonly fixes: List<Fix>,
  origin: Duration,
  terms: List<F64>,
  curvature: Cholesky,
  cost: F64,
}

// Times that are passed to the result's methods are in seconds from `origin`. Returns none if the
// fixes don't determine a path.
pub fn fit(take fixes: List<Fix>, origin: Duration) -> Flight? {
  var curvature = matrix.zeros(unknowns)
  for fix in fixes {
    factors = powers((fix.pair.time() - origin).float_seconds())
    weights = [fix.weight.x, fix.weight.y, fix.weight.z]
    for i in 0..unknowns {
      for j in 0..=i {
        curvature[i][j] += factors[i / 3] * factors[j / 3] * weights[i % 3].component(j % 3)
      }
    }
  }

  for axis in 0..3 {
    curvature[6 + axis][6 + axis] += acceleration_deviation.powi(-2)
    curvature[9 + axis][9 + axis] += jerk_deviation.powi(-2)
  }

  var pull = weighted_sum(fixes, origin, fix => fix.value())
  pull[8] -= gravity * acceleration_deviation.powi(-2)
  factor = try Cholesky.of(curvature)
  var flight = Flight { fixes, origin, terms: factor.solve(pull), curvature: factor, cost: 0.0 }
  flight.cost = flight.misfit()
  flight
}

// The derivatives of `powers`.
fn rates(t: F64) -> [F64; 4] { [0.0, 1.0, t, t * t / 2.0] }

// Returns how a vector bears on each of the unknowns, given the `powers` or `rates` of its time.
fn spread(vector: Vec3<F64>, factors: [F64; 4]) -> [F64; unknowns] {
  var parts = [0.0; unknowns]
  for i in 0..unknowns { parts[i] = factors[i / 3] * vector.component(i % 3) }
  parts
}

// The right-hand side of the normal equations, for one measured vector from each fix.
fn weighted_sum(fixes: [Fix], origin: Duration, measured: fn(Fix) -> Vec3<F64>) -> [F64; unknowns] {
  var sum = [0.0; unknowns]
  for fix in fixes {
    part =
      spread(fix.weight.apply(measured(fix)), powers((fix.pair.time() - origin).float_seconds()))
    for i in 0..unknowns { sum[i] += part[i] }
  }

  sum
}

fn Flight.term(self, order: Int) -> Vec3<F64> {
  vec3(@terms[3 * order], @terms[3 * order + 1], @terms[3 * order + 2])
}

fn Flight.misfit(self) -> F64 {
  acceleration = (@term(2) + vec3(0.0, 0.0, gravity)) / acceleration_deviation
  jerk = @term(3) / jerk_deviation
  acceleration.length_squared() + jerk.length_squared() + unevenness(@fixes) + @fixes.sum(fix => {
    error = fix.value() - @position(@seconds(fix.pair.time()))
    error.dot(fix.weight.apply(error))
  })
}

// The rays miss by about the same amount all along a flight. A stray shows in that even where the
// path could bend to suit it, as it can at its ends or when there are few fixes.
fn unevenness(fixes: [Fix]) -> F64 {
  total_weight = fixes.sum(fix => 1.0 / pixel_variance(fix.miss))
  mean = fixes.sum(fix => fix.miss.v / pixel_variance(fix.miss)) / total_weight

  // An offset between the clocks makes the miss drift as the ball passes the cameras. This takes
  // off as much of that drift as the stated clock error can explain.
  mean_drift = fixes.sum(fix => fix.miss.d[clock_source] / pixel_variance(fix.miss)) / total_weight
  var cost = 0.0, overlap = 0.0, drift_cost = 1.0
  for fix in fixes {
    deviation = pixel_variance(fix.miss).sqrt()
    error = (fix.miss.v - mean) / deviation
    drift = (fix.miss.d[clock_source] - mean_drift) / deviation
    cost += error * error
    overlap += error * drift
    drift_cost += drift * drift
  }

  cost - overlap * overlap / drift_cost
}

pub fn Flight.seconds(self, time: Duration) -> F64 { (time - @origin).float_seconds() }

pub fn Flight.position(self, t: F64) -> Vec3<F64> {
  @term(0) + (@term(1) + (@term(2) + @term(3) * (t / 3.0)) * (t / 2.0)) * t
}

pub fn Flight.velocity(self, t: F64) -> Vec3<F64> {
  @term(1) + (@term(2) + @term(3) * (t / 2.0)) * t
}

// A fix gives a position and a miss. The fit spends 6 numbers on the path, and 1 on the mean miss.
fn Flight.spare(self) -> Int { 4 * @fixes.size - 7 }

// How many times the stated pixel error the fixes scatter by. It's never below 1, since a few fixes
// can line up by luck.
pub fn Flight.scatter(self) -> F64 {
  spare = @spare()
  if spare > 0 { max(@cost / F64(spare), 1.0).sqrt() } else { 1.0 }
}

// Returns the squared radius, in standard deviations, of an ellipse that misses this often.
//
// That's the chi-squared quantile if the stated pixel error holds. But the more that the scatter is
// above it, the more it's only an estimate, which is rough with few fixes and is low if the 6
// higher terms have bent to suit the noise. So this moves toward the F quantile, without those 6.
pub fn Flight.quantile(self, miss_rate: F64) -> F64 {
  known = -2.0 * miss_rate.ln()
  freedom = F64(max(@spare() - 6, 1))
  estimated = F64(@spare()) * (miss_rate.pow(-2.0 / freedom) - 1.0)
  known + (estimated - known) * (1.0 - @scatter().powi(-2))
}

// Returns the covariance of u . position(t) and v . position(t), from every source of error.
pub fn Flight.covariance(self, t: F64, u: Vec3<F64>, v: Vec3<F64>) -> F64 {
  @pixel_covariance(t, u, v) + @shared_shifts(t).sum(moved => moved.dot(u) * moved.dot(v))
}

fn Flight.pixel_covariance(self, t: F64, u: Vec3<F64>, v: Vec3<F64>) -> F64 {
  math.dot(@curvature.solve(spread(u, powers(t))), spread(v, powers(t))) * @scatter() * @scatter()
}

// Returns how far each source of error that the fixes share would move position(t).
fn Flight.shared_shifts(self, t: F64) -> List<Vec3<F64>> {
  [x, y, z] = axes.map(axis => @curvature.solve(spread(axis, powers(t)))) else panic("there are 3")
  List.filled_by(source_count - pixel_sources, i => {
    pull = weighted_sum(@fixes, @origin, fix => shift(fix.position, pixel_sources + i))
    vec3(math.dot(x, pull), math.dot(y, pull), math.dot(z, pull))
  })
}

// Returns when two flights with the same origin pass through the same place, or none if they miss
// each other by more than their errors allow. The search starts at `guess`, and stays within
// `reach` seconds of the origin.
pub fn meeting_time(first: Flight, second: Flight, guess: F64, reach: F64) -> F64? {
  var t = guess
  for _ in 0..3 {
    errors = try separation_errors(first, second, t)
    (apart, closing) =
      (second.position(t) - first.position(t), second.velocity(t) - first.velocity(t))
    step = weigh(errors, closing, apart) / weigh(errors, closing, closing)
    if step.is_nan() { break }
    t = (t - step).clamp(-reach, reach)
  }

  apart = second.position(t) - first.position(t)
  if weigh(try separation_errors(first, second, t), apart, apart) <= most_apart { t } else { none }
}

// Returns the covariance of the vector between two flights. The errors that they share move both
// alike, and mostly cancel.
fn separation_errors(first: Flight, second: Flight, t: F64) -> Cholesky? {
  (a, b) = (first.shared_shifts(t), second.shared_shifts(t))
  skid = (second.velocity(t) - first.velocity(t)) * skid_deviation
  shifts = List.filled_by(a.size, i => b[i] - a[i]) + [vec3(skid.x, skid.y, 0.0)]
  Cholesky.of(axes.map(u => axes.map(v => {
    first.pixel_covariance(t, u, v)
      + second.pixel_covariance(t, u, v)
      + shifts.sum(moved => moved.dot(u) * moved.dot(v))
  })))
}

// The dot product of two vectors that are measured in standard deviations.
fn weigh(errors: Cholesky, u: Vec3<F64>, v: Vec3<F64>) -> F64 {
  math.dot(errors.solve([u.x, u.y, u.z]), [v.x, v.y, v.z])
}

// Returns the standard deviation of u . velocity(t). The errors that all fixes share are left out,
// since they move the whole path and hardly turn it.
pub fn Flight.velocity_deviation(self, t: F64, u: Vec3<F64>) -> F64 {
  bearing = spread(u, rates(t))
  math.dot(@curvature.solve(bearing), bearing).sqrt() * @scatter()
}

// The fewest fixes that can show up a wrong one among them.
pub const checkable_fixes = 4

// This many fixes in a row that don't fit are a break in the path, and not strays.
const strays_at_a_break = 3

// A good fix adds more than this to the cost once in 2,000 times. Losing that one only widens the
// ellipse a little, but keeping a bad one moves it.
const most_added_cost = 20.0

// Fits the flight that the first of `fixes` belong to, which may run forward or back in time. It
// leaves out stray fixes, and stops where the path breaks, as it does at a racket.
pub fn follow(fixes: [Fix], origin: Duration) -> Flight? {
  seed = fixes.first_items(checkable_fixes)
  var flight = try fit(copy seed, origin), strays = 0
  for fix in fixes[seed.size..] {
    longer = try fit((copy flight.fixes) + [fix], origin)
    if extends(longer, flight) {
      flight = longer
      strays = 0
    } else {
      strays += 1
      if strays == strays_at_a_break { break }
    }
  }

  // The first fixes were taken on trust, and the next few had little to be checked against.
  while flight.fixes.size > checkable_fixes {
    shorter = try List
      .filled_by(flight.fixes.size, i => i)
      .filter_map(i => fit(flight.fixes[..i] + flight.fixes[i + 1..], origin))
      .min_by(each => each.cost)
    if extends(flight, shorter) { break }
    flight = shorter
  }

  flight
}

// Whether one more fix belongs to a flight.
fn extends(longer: Flight, shorter: Flight) -> Bool {
  longer.cost - shorter.cost <= most_added_cost * shorter.scatter() * shorter.scatter()
}
