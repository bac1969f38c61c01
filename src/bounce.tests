import random
import ./calibration { Calibration }
import ./formats
import ./listing { Event }
import ./pairing { Track }
import ./scene
import ./setup { ClockError, Setup }
import ./shots { Shot }

const drive = vec3(4.0, -22.0, -6.0)

// The pixel error is stated as 0.5, and the clocks as exact unless `clock_error` says otherwise.
fn setup_of(
  first: Calibration = scene.exact(scene.left),
  second: Calibration = scene.exact(scene.right),
  clock_error: Duration = 0s,
) -> Setup {
  Setup { first, second, pixel_error: 0.5, clock_error: ClockError { given: clock_error } }
}

fn events_of(
  tracks: (Track, Track),
  setup: Setup = setup_of(),
  tolerance: Duration = 5ms,
) -> List<Event> {
  (first, second) = (tracks.0.map(frame => frame.time), tracks.1.map(frame => frame.time))
  period = pairing.period_filmed(first, second, 0s) else panic("there are frames")
  listing.find_events(setup, pairing.pair_frames(tracks.0, tracks.1, tolerance), period)
}

fn filmed(path: fn(F64) -> Vec3<F64>, noise: F64 = 0.5, per_second: Int = 120) -> (Track, Track) {
  var rng = random.new(1)
  shots.film(path, edit rng, noise, per_second)
}

fn filmed_drive(noise: F64 = 0.5, per_second: Int = 120) -> (Track, Track) {
  shot = Shot(1.0, -11.0, drive)
  filmed(t => shot.at(t), noise, per_second)
}

fn only_ellipse(events: [Event]) -> Ellipse {
  [Event { outcome: :landed(landing), .. }] = events else panic("expected one bounce: {events}")
  landing.ellipse
}

fn covers(ellipse: Ellipse, x: F64, y: F64) -> Bool { radii(ellipse, x, y) <= 1.0 }

// How far out a point in metres is, where the ellipse's edge is at 1.
fn radii(ellipse: Ellipse, x: F64, y: F64) -> F64 {
  axes = ellipse.axes()
  angle = -axes.degrees.to_radians()
  offset = vectors.vec2(x * 1e6 - F64(ellipse.x), y * 1e6 - F64(ellipse.y))
    .rotate(vectors.vec2(angle.cos(), angle.sin()))
  (offset.x / axes.long).hypot(offset.y / axes.short)
}

// An event, without its details.
type Kind = called | in_the_air | unseen | doubtful(Doubt)

fn kinds(events: [Event]) -> List<Kind> {
  events.map(event => match event.outcome {
    :landed(_) => Kind.called
    :in_the_air => :in_the_air
    :no_call(:unseen(_)) => :unseen
    :no_call(:doubtful(doubt, _)) => :doubtful(doubt)
  })
}

test "exact pixels give the touchdown's place and time, at any frame rate" {
  events = events_of(filmed_drive(0.0, each(30, 60, 120, 1000)))
  ellipse = only_ellipse(events)
  expect F64(ellipse.x - 1_000_000).hypot(F64(ellipse.y + 11_000_000)) < 3000.0
  expect (events[0].time - 300ms).abs() < 200us
}

test "exact pixels give the touchdown's place, even if the gap within a pair keeps changing" {
  var rng = random.new(1)
  (shot, start) = (Shot(1.0, -11.0, drive), each(0..8) * 5ms)
  first = scene.film(scene.left, scene.frame_times(13, 25, start), 0.0, edit rng, t => shot.at(t))
  second = scene.film(scene.right, scene.frame_times(17, 30), 0.0, edit rng, t => shot.at(t))
  ellipse = only_ellipse(events_of((first, second), tolerance: 20ms))

  // Even frames that are in step leave 2% at this rate, since so few can't show how the path bends.
  expect F64(ellipse.x - 1_000_000).hypot(F64(ellipse.y + 11_000_000)) < 0.05 * ellipse.axes().long
}

test "a stray frame doesn't move the bounce, or make another" {
  (stray, error) = (each(28..44), each(-0.15, 0.15))
  shot = Shot(1.0, -11.0, drive)
  tracks =
    filmed(t => shot.at(t) + up * if (t * 120.0).floor() == F64(stray) { error } else { 0.0 })
  expect covers(only_ellipse(events_of(tracks)), 1.0, -11.0)
}

// Has the second camera take something at `pixel` for the ball, in `count` frames from `first`.
fn with_strays(first: Int, count: Int, pixel: vectors.Vec2<F64>) -> (Track, Track) {
  (a, b) = filmed_drive()
  (
    a,
    List.filled_by(b.size, i => pairing.Frame {
      ..b[i],
      pixel: if first <= i < first + count { pixel } else { b[i].pixel },
    }),
  )
}

test "strays that are anywhere in the picture don't lose the bounce, or add anything to the report" {
  pixel = each(vectors.vec2(100.0, 1000.0), vectors.vec2(1500.0, 950.0), vectors.vec2(900.0, 60.0))
  tracks = with_strays(each(0, 2, 33, 36, 61, 65), each(1, 4), pixel)
  expect covers(only_ellipse(events_of(tracks)), 1.0, -11.0)
}

test "a bounce isn't lost while one camera follows something else" {
  (a, b) = filmed_drive()
  distracted = b.map(frame => if 175ms < frame.time < 450ms {
    pairing.Frame { ..frame, pixel: vectors.vec2(900.0 + frame.time.float_seconds() * 50.0, 60.0) }
  } else {
    frame
  })

  expect kinds(events_of((a, distracted))) == [Kind.unseen]
}

test "a bounce isn't taken for a volley because the tracker jumps to a ball on the ground" {
  (shot, start) = (Shot(1.0, -11.0, drive), each(0.27, 0.28, 0.29, 0.3, 0.31))
  (length, spare) = (each(0.03, 0.06, 0.09), vec3(-2.0, each(-7.0, -12.0), resting_height))
  events = events_of(filmed(t => if start < t < start + length { spare } else { shot.at(t) }))
  expect events.any(event => event.outcome is not :in_the_air)
}

test "a racket just before or just after the bounce doesn't move it" {
  shot = Shot(1.0, -11.0, drive)
  smashed = filmed(t => shot.at(t) + vec3(0.0, 30.0, 4.0) * min(t - 0.22, 0.0))
  half_volleyed = filmed(t => shot.at(t) + vec3(0.0, 35.0, 2.0) * max(t - 0.35, 0.0))
  expect covers(only_ellipse(events_of(smashed)), 1.0, -11.0)
  expect covers(only_ellipse(events_of(half_volleyed)), 1.0, -11.0)
}

// It was heading for a spot about 0.13 m short of where it lands, which was in.
test "a ball that's grazed just before it lands isn't placed where it was heading" {
  shot = Shot(1.0, -11.95, drive)
  tracks = filmed(t => shot.at(t) + vec3(-3.0, 1.0, -2.0) * min(t - 0.28, 0.0))
  expect kinds(events_of(tracks)) == [Kind.doubtful(:paths_apart)]
}

// A turn too slight to be told from spin or noise still bends the fit, so this allows 2 radii.
test "a ball that's turned aside on its way down is never called far from where it landed" {
  (turned, aside) = (each(0.2, 0.24, 0.26, 0.27, 0.28, 0.29), each(-0.3, -0.06, 0.06, 0.3))
  (shot, kick) = (Shot(1.0, -11.0, drive), vec3(aside / (shots.touchdown - turned), 0.0, 0.0))
  tracks = filmed(t => shot.at(t) + kick * min(t - turned, 0.0), 0.5, each(30, 60, 120))
  [event] = events_of(tracks) else panic("there's one bounce")
  match event.outcome {
    :landed(landing) => expect radii(landing.ellipse, 1.0, -11.0) < 2.0
    else => expect event.outcome is :no_call(_)
  }
}

test "a volley isn't a bounce" {
  shot = Shot(1.0, -11.0, drive)
  height = each(0.05, 0.2, 0.4)
  expect kinds(events_of(filmed(t => shot.at(t) + up * height))) == [Kind.in_the_air]
  expect events_of(filmed(t => shot.at(t) + up)).is_empty()
}

// The first shot crosses at about 1.0 m, 15 frames before it lands, and the second at about 1.4 m.
test "the frames from before the net are left out only if the ball could have clipped it" {
  (y, expected) = each((-3.0, 15), (-4.2, 24))
  shot = Shot(1.0, y, vec3(1.0, -24.0, -9.0))
  [Event { outcome: :landed(landing), .. }] =
    events_of(filmed(t => shot.at(t), 0.0)) else panic("it lands")
  expect landing.pair_count == expected
}

// A drive that's sent back by a racket, this many metres above the ground.
fn volley(seconds: F64, height: F64) -> Vec3<F64> {
  t = seconds - shots.touchdown
  velocity = if t < 0.0 { drive } else { vec3(-2.0, 15.0, 4.0) }
  vec3(1.0, -11.0, resting_height + height) + velocity * t - up * (4.9 * t * t)
}

test "a smash that's volleyed over 0.5 m up isn't listed, though it could have landed unseen" {
  shot = Shot(1.0, -9.0, vec3(2.0, -15.0, -18.0))
  expect events_of(filmed(t => shot.at(t) + up * 0.5, 0.5, each(25, 30, 120))).is_empty()
}

test "a volley isn't called, even if it's too low for its height to tell" {
  height = each(0.0005, 0.002, 0.005)
  expect kinds(events_of(filmed(t => volley(t, height), 0.5, each(30, 120))))
    == [Kind.doubtful(:maybe_struck)]
}

test "a half volley is called if two frames show the bounce before it" {
  (shot, struck) = (Shot(1.0, -11.0, drive), each(0.325, 0.33, 0.335))
  tracks = filmed(t => shot.at(t) + vec3(0.0, 35.0, 0.5) * max(t - struck, 0.0))
  expect covers(only_ellipse(events_of(tracks)), 1.0, -11.0)
}

// A racket stops the shot at 0.327 s. The ball leaves it level, and lands again 0.14 s later.
fn blocked(shot: Shot, seconds: F64) -> Vec3<F64> {
  (from, t) = (shot.at(0.327), seconds - 0.327)
  if t < 0.0 { return shot.at(seconds) }
  drop = ((from.z - resting_height) / 4.9).sqrt()
  from + vec3(0.0, 5.0 * t, 1.75 * 9.8 * drop * max(t - drop, 0.0) - 4.9 * t * t)
}

test "a later bounce doesn't hide an earlier call or NO CALL" {
  (shot, (per_second, is_called)) = (Shot(1.0, -12.2, drive), each((60, false), (240, true)))
  [first, second] =
    events_of(filmed(t => blocked(shot, t), 0.5, per_second)) else panic("there are two")
  expect (first.time - 300ms).abs() < 10ms and first.outcome is not :in_the_air
  expect (first.outcome is :landed(_)) == is_called
  expect (second.time - 467ms).abs() < 10ms and second.outcome is :landed(_)
}

test "a later bounce doesn't hide the NO CALL for a gap" {
  shot = Shot(1.0, -12.2, drive)
  (a, b) = filmed(t => blocked(shot, t))
  hidden = a.filter(frame => not (280ms < frame.time < 350ms))
  expect kinds(events_of((hidden, b))) is [:unseen | :doubtful(_), :called]
}

test "a rolling ball isn't called, even if a stray frame dips below it" {
  stray = each(5..60)
  found = kinds(events_of(filmed(t => {
    dip = if (t * 120.0).floor() == F64(stray) { 0.1 } else { 0.0 }
    vec3(1.0, -11.0 - 2.0 * t, resting_height - dip)
  })))

  expect found.size == 1 and not found.has(:called)
}

const net_track_a: Str = embed "samples/into-the-net-a.csv"
const net_track_b: Str = embed "samples/into-the-net-b.csv"

// test/no_bounce.py drew this one. One stray makes a dip, and a second bends the next frames
// upward.
test "a ball on its way into the net isn't called, whatever two strays make of it" {
  a = scene.exact([
    -6.97864, -18.93706, 5.96184, 26.62399, 21.27418, 0.16945, 1445.95458, 946.73429, 557.68637,
    -0.16112, 0.09263,
  ])
  b = scene.exact([
    7.00276, -19.02926, 6.01888, -26.38239, 21.24951, 1.4805, 1449.52954, 971.7753, 557.99491,
    -0.03357, -0.00226,
  ])
  tracks = (formats.read_track(net_track_a, a).track, formats.read_track(net_track_b, b).track)
  found = kinds(events_of(tracks, setup_of(a, b)))
  expect found.size == 1 and not found.has(:called)
}

test "a ball that turns below the ground isn't called" {
  shot = Shot(1.0, -11.0, drive)
  expect kinds(events_of(filmed(t => shot.at(t) - up * 0.1))) == [Kind.doubtful(:no_rebound)]
}

test "the frames have to show both sides of the bounce" {
  (first, second) = filmed_drive()
  expect kinds(events_of((first.filter(frame => frame.time < 300ms), second)))
    == [Kind.doubtful(:too_few_after)]
  expect kinds(events_of((first.filter(frame => frame.time > 280ms), second)))
    == [Kind.doubtful(:too_few_before)]
  late = first.filter(frame => frame.time > 310ms)
  expect kinds(events_of((late, second))) == [Kind.unseen]
  expect events_of((late, second.filter(frame => frame.time > 310ms))).is_empty()
}

test "a short gap doesn't stop a bounce in it from being called" {
  (first, second) = filmed_drive()
  events = events_of((first.filter(frame => not (260ms < frame.time < 340ms)), second))
  expect covers(only_ellipse(events), 1.0, -11.0)
}

test "pixels that are far noisier than was said get no call" {
  events = events_of(filmed_drive(3.0))
  expect kinds(events).has(Kind.doubtful(:scattered)) and not kinds(events).has(:called)
}

test "noise isn't mistaken for a volley" {
  found = kinds(events_of(filmed(_ => vec3(0.0, -10.0, 0.1), 30.0)))
  expect found.has(Kind.doubtful(:scattered))
  expect not found.has(:called) and not found.has(Kind.in_the_air)
}

test "a camera that was knocked after its calibration is noticed" {
  var knocked = scene.right
  knocked[4] += 0.2
  setup = setup_of(scene.calibrated(scene.left, 0.5, 1), scene.calibrated(knocked, 0.5, 2))
  expect kinds(events_of(filmed_drive(), setup)) is [:doubtful(:cameras_disagree(_))]
}

test "a clock that's off is noticed, or covered if its error was stated" {
  (first, second) = filmed_drive()
  tracks = (first, second.map(frame => pairing.Frame { ..frame, time: frame.time + 2ms }))
  expect kinds(events_of(tracks)) is [:doubtful(:cameras_disagree(_))]
  expect covers(only_ellipse(events_of(tracks, setup_of(clock_error: 1ms))), 1.0, -11.0)
}
