// Examines one turn in the ball's path, and finds the ellipse in which it landed, if it did.
//
// A bounce's place comes from the flight before it alone, since the ball squashes and skids once
// it lands. The flight after it only has to confirm that the ball came up from the ground.
import vectors { Vec3, vec3 }
import ./calibration
import ./court { Micrometres }
import ./ellipse { Ellipse, Spread }
import ./flight { Flight }
import ./pairing { Pair }
import ./triangulation { Rig, pixel_variance, shared_variance }

pub const ball_radius = 33_500  // In micrometres.
pub const resting_height = F64(ball_radius) / 1e6

// The ellipse holds the true bounce this many times in 100.
pub const confidence_percent = 99

// A flight is fitted to the frames within this time of a bounce, and to no more than this many.
pub const fit_reach = 200ms
const max_fixes = 64

// A fit has settled once the ball's travel within a pair changes by less than this many metres.
const settled_travel = 0.0005
const most_rounds = 5

pub const fewest_before = flight.checkable_fixes
pub const fewest_after = 2

const highest_clip = 1.15      // In metres. The net is 1.07 high at its posts.
const longest_contact = 0.008  // In seconds. A tennis ball stays down for about 0.005.

// The most that a court changes a ball's velocity along the ground: this share of its speed, and
// this many metres a second more for spin. A ball that grips the court loses about 0.4 of its
// speed.
const most_slowing = 0.5
const most_kick = 6.0

// How many standard deviations each check allows for, or asks for. A wide allowance keeps noise
// from costing a real bounce its call, and a wide margin keeps noise from passing for evidence.
const touchdown_margin = 3.0   // A pair is this far before the touchdown to count as falling.
const clearance_margin = 3.0   // A turn is this far above the ground to be dismissed.
const airborne_margin = 5.0    // The widest, since any of a rolling ball's many fixes could pass.
const struck_margin = 2.0      // The narrowest, since most_slowing and most_kick are generous.
const miss_allowance = 4.0     // Between the two cameras' rays, on average.
const rebound_allowance = 4.0  // Between the rising ball and the ground, at the touchdown.

// One fix that's clear of the ground may be a stray.
const fewest_airborne = 2

// Why a turn in the ball's path can't be called.
pub type Doubt =
  | too_few_before
  | too_few_after
  | scattered
  | cameras_disagree(metres: F64)
  | no_fall
  | no_rebound
  | maybe_struck
  | paths_apart

// Ends the search for a landing, when the ball seems to have turned above the ground.
type StayedUp {}

// `pair_count` is how many pairs of frames the ellipse comes from. `fitted_times` are those of all
// the pairs that fit the flight down or the flight up.
pub data Landing { ellipse: Ellipse, pair_count: Int, fitted_times: List<Duration> }

pub type Finding = landed(Landing) | in_the_air | doubtful(Doubt)

// `time` is that of the touchdown if the ball landed, and otherwise of the pair where it's lowest.
pub data Turn { time: Duration, finding: Finding }

// Tells what happened at the turn whose lowest point is in `pairs[lowest]`.
pub fn examine(rig: Rig, pairs: [Pair], lowest: Int) -> Turn {
  follow_turn(rig, pairs, lowest) catch doubt {
    Turn { time: pairs[lowest].time(), finding: :doubtful(doubt) }
  }
}

fn follow_turn(rig: Rig, pairs: [Pair], lowest: Int) -> Turn {
  origin = pairs[lowest].time()
  before = pairs[..lowest].last_items(max_fixes)
    .reversed()
    .filter(pair => origin - pair.time() <= fit_reach)
  after =
    pairs[lowest + 1..].first_items(max_fixes).filter(pair => pair.time() - origin <= fit_reach)
  if before.size < fewest_before { fail Doubt.too_few_before }
  if after.size < fewest_after { fail Doubt.too_few_after }

  find_landing(rig, before, pairs[lowest], after) catch StayedUp {} {
    check_turn_in_the_air(rig, before, after, origin)
    Turn { time: origin, finding: :in_the_air }
  }
}

// `before` runs back in time from the lowest pair, and `after` runs on from it.
fn find_landing(rig: Rig, before: [Pair], lowest: Pair, after: [Pair]) -> Turn {
  origin = lowest.time()

  // The lowest pair may be on either side of the bounce, and so may its neighbours. A first fit
  // without it shows which pairs were surely taken before the ball landed.
  rough = smooth_flight(rig, before, origin)
  rough_time = touchdown_time(rough)
  cutoff = rough_time - touchdown_margin * time_deviation(rough, rough_time)
  falling = ([lowest] + before).filter(pair => rough.seconds(pair.end()) < cutoff)
  if falling.size < fewest_before { fail Doubt.too_few_before }
  incoming = smooth_flight(rig, since_the_cord(falling, rough), origin)
  check_rays_meet(incoming)

  t = touchdown_time(incoming)
  check_fall(incoming)
  outgoing = departure(rig, incoming, after, origin, t) catch Doubt(doubt) {
    // A racket can meet the ball so soon after a bounce that the rebound has too few frames to be
    // followed as a flight of its own. So this looks at just those frames.
    if doubt is not :scattered | :maybe_struck { fail doubt }
    departure(rig, incoming, after.first_items(fewest_after + 1), origin, t) catch _ {
      departure(rig, incoming, after.first_items(fewest_after), origin, t) catch _ { fail doubt }
    }
  }

  landing = Landing {
    ellipse: ground_ellipse(incoming, t) else fail Doubt.scattered,
    pair_count: incoming.fixes.size,
    fitted_times: (incoming.fixes + outgoing.fixes).map(fix => fix.pair.time()),
  }

  offset = Duration.from_float_seconds(t) else panic("the touchdown is within the fit's reach")
  Turn { time: origin + offset, finding: :landed(landing) }
}

// Wrong pixels can make a real bounce look as if it never reached the ground. So a turn is only
// dismissed if the paths down and up meet, at a point that's clear of the ground.
fn check_turn_in_the_air(rig: Rig, before: [Pair], after: [Pair], origin: Duration) {
  (incoming, outgoing) = (smooth_flight(rig, before, origin), smooth_flight(rig, after, origin))
  t = flight.meeting_time(incoming, outgoing, 0.0, fit_reach.float_seconds())
    else fail Doubt.paths_apart
  clearance = incoming.position(t).z - resting_height
  if not (clearance > clearance_margin * incoming.covariance(t, up, up).sqrt()) {
    fail Doubt.maybe_struck
  }
}

// The net's cord can turn a ball too slightly for the fit to notice, and still bend the fit. So if
// the ball crossed low enough to touch it, this keeps just the pairs from after that, unless
// they're too few. The pairs run back in time.
fn since_the_cord(falling: [Pair], rough: Flight) -> [Pair] {
  places = falling.map(pair => rough.position(rough.seconds(pair.time())))
  crossing = places.find_where(place => place.y * places[0].y <= 0.0) else return falling
  if crossing >= fewest_before and places[crossing - 1].z < highest_clip {
    falling[..crossing]
  } else {
    falling
  }
}

// Triangulating needs the ball's velocity, so this fits the flight once to learn it, and then again
// until the velocity has settled. That takes more rounds if the gap within a pair keeps changing,
// as it does between cameras with different frame rates.
fn smooth_flight(rig: Rig, pairs: [Pair], origin: Duration) -> Flight {
  var latest = flight.follow(pairs.filter_map(pair => rig.triangulate(pair, Vec3.zero())), origin)
    else fail Doubt.scattered
  for _ in 0..most_rounds {
    fixes =
      pairs.filter_map(pair => rig.triangulate(pair, latest.velocity(latest.seconds(pair.time()))))
    next = flight.follow(fixes, origin) else fail Doubt.scattered
    is_settled = next.fixes.all(fix => {
      t = next.seconds(fix.pair.time())
      (next.velocity(t) - latest.velocity(t)).length() * fix.pair.lag() < settled_travel
    })

    latest = next
    if is_settled { break }
  }

  if not (latest.scatter() <= calibration.max_scatter) { fail Doubt.scattered }
  latest
}

// Returns when the falling ball first touches the ground, by Newton's method.
fn touchdown_time(incoming: Flight) -> F64 {
  var t = 0.0
  for _ in 0..30 {
    descent = -incoming.velocity(t).z
    step = (incoming.position(t).z - resting_height) / descent
    t += step
    if not (descent > 0.0 and t.abs() <= fit_reach.float_seconds()) { break }
    if step.abs() < 1e-9 { return t }
  }

  if incoming.position(0.0).z > resting_height { fail StayedUp {} }
  fail Doubt.no_rebound
}

const up = vec3(0.0, 0.0, 1.0)

fn time_deviation(incoming: Flight, t: F64) -> F64 {
  incoming.covariance(t, up, up).sqrt() / -incoming.velocity(t).z
}

// A camera that has moved, or a clock that's off, makes the rays miss each other on the same side
// in every frame. That leaves the path smooth, so nothing else would show it.
fn check_rays_meet(incoming: Flight) {
  count = F64(incoming.fixes.size)
  var mean = triangulation.Uncertain(0.0), noise = 0.0
  for fix in incoming.fixes {
    mean = mean + fix.miss / count
    noise += pixel_variance(fix.miss) * (incoming.scatter() / count).powi(2)
  }

  if not (mean.v.abs() <= miss_allowance * (noise + shared_variance(mean)).sqrt()) {
    fail Doubt.cameras_disagree(mean.v.abs())
  }
}

// A stray frame makes a dip in the path of a ball that's only rolling, and noise can tilt that path
// down to a touchdown. A ball that really fell was seen clear of the ground, in more than one fix.
fn check_fall(incoming: Flight) {
  airborne = incoming.fixes.count(fix => {
    height = fix.position.z
    deviation = (pixel_variance(height) + shared_variance(height)).sqrt()
    height.v - resting_height > airborne_margin * deviation
  })

  if airborne < fewest_airborne { fail Doubt.no_fall }
}

// Returns the flight after a turn. Fails unless it shows the ball coming up from the court.
fn departure(rig: Rig, incoming: Flight, after: [Pair], origin: Duration, t: F64) -> Flight {
  outgoing = smooth_flight(rig, after, origin)
  check_rebound(incoming, outgoing, t)
  if may_be_struck(incoming, outgoing, t) { fail Doubt.maybe_struck }

  // If the ball was turned just before it landed, the incoming flight is one that it had left.
  if flight.meeting_time(incoming, outgoing, t, fit_reach.float_seconds()) is none {
    fail Doubt.paths_apart
  }

  outgoing
}

// Traced back to the touchdown, the rising ball has to be on the ground, or below it by what it
// would have climbed while it was squashed. After a volley it's well above.
fn check_rebound(incoming: Flight, outgoing: Flight, t: F64) {
  (height, climb) = (outgoing.position(t).z - resting_height, outgoing.velocity(t).z)
  deviation = outgoing.covariance(t, up, up).sqrt() + climb.abs() * time_deviation(incoming, t)
  slack = rebound_allowance * deviation
  if height > slack { fail StayedUp {} }
  if not (climb > 0.0 and height >= -climb * longest_contact - slack) { fail Doubt.no_rebound }

  // A stray frame can make a dip while the ball is still falling. The frames after that one aren't
  // a rebound, however their path bends once it's carried on past them.
  later = outgoing.fixes.count(fix => outgoing.seconds(fix.pair.time()) > t)
  if later < fewest_after { fail Doubt.no_rebound }
}

fn along_ground(vector: Vec3<F64>) -> Vec3<F64> { vec3(vector.x, vector.y, 0.0) }

// Height can't tell a bounce from a volley that's lower than the errors, but a racket sends the
// ball back and a court can't. Frames that leave that open get no call either.
fn may_be_struck(incoming: Flight, outgoing: Flight, t: F64) -> Bool {
  arrival = along_ground(incoming.velocity(t))
  change = along_ground(outgoing.velocity(t)) - arrival
  heading = arrival.normalize_or_zero()
  deviation = incoming.velocity_deviation(t, heading).hypot(outgoing.velocity_deviation(t, heading))
  not (change.length() + struck_margin * deviation <= most_slowing * arrival.length() + most_kick)
}

// Returns none if the ellipse is too large or too far away to mean anything.
fn ground_ellipse(incoming: Flight, t: F64) -> Ellipse? {
  // An error in height moves the touchdown along the ground, the more so for a flatter shot.
  velocity = incoming.velocity(t)
  along_x = vec3(1.0, 0.0, -velocity.x / velocity.z)
  along_y = vec3(0.0, 1.0, -velocity.y / velocity.z)

  // This is in square micrometres to the square metre.
  scale = incoming.quantile(1.0 - F64(confidence_percent) / 100.0) * 1e12
  centre = incoming.position(t) * 1e6
  x = try Micrometres.of(try centre.x.round().to_int())
  y = try Micrometres.of(try centre.y.round().to_int())
  xx = try Spread.of(try (scale * incoming.covariance(t, along_x, along_x)).ceil().to_int())
  xy = try Spread.of(try (scale * incoming.covariance(t, along_x, along_y)).round().to_int())
  yy = try Spread.of(try (scale * incoming.covariance(t, along_y, along_y)).ceil().to_int())
  if xx > 0 and yy > 0 and i128(xy) * xy < i128(xx) * yy {
    Ellipse { x, y, xx, xy, yy }
  } else {
    none
  }
}
