// Splits one camera's track into arcs, which are runs of frames in which the ball moves smoothly.
//
// An arc ends at a bounce, a stroke or a long gap. Strays are in no arc, and nor is a still ball.
import vectors { Vec2, vec2 }
import ./calibration { PixelError, max_scatter }
import ./curve { Curve, Point }
import ./pairing { Frame, Track }

// A frame with its noise smoothed away. `velocity` is in pixels a second.
pub data Step { time: Duration, pixel: Vec2<F64>, velocity: Vec2<F64> }

// `noise` is the stated pixel error, or the one that the frames show if that's larger.
pub data Arcs { steps: List<List<Step>>, noise: F64 }

// These can be checked, since a cubic through them has to have a likely jerk.
const seed_frames = 4

const shortest_arc = 50ms
const longest_arc = 350ms
const longest_gap = 130ms

// In pixels and seconds. With much more, the cubic through a slow camera's frames could hide a
// bounce.
const jerk_deviation = 20_000.0

const least_travel = 10.0  // In pixel errors.

// A good frame adds more than this to an arc's cost once in 3,000 times.
const most_added_cost = 16.0

// This many frames in a row that don't fit are the end of an arc, and not strays.
const strays_at_a_break = 3

pub fn find(track: Track, pixel_error: PixelError) -> Arcs {
  // The first look allows for all the scatter that's tolerated. Its arcs cut corners, which look
  // like more noise, so each look after it is stricter.
  var noise = max_scatter * pixel_error
  for _ in 0..3 {
    misfits = split(track, noise).flat_map(arc => arc.misfits()).sorted_by(it => it)
    median = misfits.get(misfits.size / 2) else break
    noise = max(pixel_error, median / 0.6745)  // That's the median of a standard normal's size.
    if noise == pixel_error { break }
  }

  moving = split(track, noise).filter(arc => arc.travel() >= least_travel * noise)
  Arcs { steps: moving.map(arc => arc.steps()), noise }
}

type Arc { frames: List<Frame>, x: Curve, y: Curve }

fn Arc.of(take frames: List<Frame>, noise: F64) -> Arc? {
  [x, y] = [0, 1].filter_map(
    axis => curve.fit(
      frames.map(frame => Point {
        seconds: (frame.time - frames[0].time).float_seconds(),
        value: frame.pixel.component(axis),
        weight: noise.powi(-2),
      }),
      3,
      jerk_deviation,
    )
  ) else return none
  Arc { frames, x, y }
}

fn Arc.cost(self) -> F64 { @x.cost + @y.cost }

fn Arc.step(self, time: Duration) -> Step {
  t = (time - @frames[0].time).float_seconds()
  Step { time, pixel: vec2(@x.value(t), @y.value(t)), velocity: vec2(@x.rate(t), @y.rate(t)) }
}

fn Arc.last_time(self) -> Duration { @frames[@frames.size - 1].time }

fn Arc.travel(self) -> F64 {
  (@step(@last_time()).pixel - @step(@frames[0].time).pixel).length()
}

fn Arc.steps(self) -> List<Step> { @frames.map(frame => @step(frame.time)) }

// How far each x and y is from the arc, scaled up for what the fit has taken out of the noise.
fn Arc.misfits(self) -> List<F64> {
  scale = (F64(@frames.size) / F64(@frames.size - 3)).sqrt()
  @frames.flat_map(frame => {
    misfit = (frame.pixel - @step(frame.time).pixel).abs() * scale
    [misfit.x, misfit.y]
  })
}

fn split(track: [Frame], noise: F64) -> List<Arc> {
  var arcs = List<Arc>(), next = 0
  while next < track.size {
    if first_arc(track[next..], noise) is some(arc) {
      last = arc.last_time()
      next = track.partition_point(frame => frame.time <= last)
      if last - arc.frames[0].time >= shortest_arc { arcs.push(arc) }
    } else {
      next += 1
    }
  }

  arcs
}

// Returns the arc that starts with the first frame. One of the next few may be a stray.
fn first_arc(frames: [Frame], noise: F64) -> Arc? {
  if frames.size <= seed_frames { return grow(frames, [], noise) }
  if grow(frames[..seed_frames], frames[seed_frames..], noise) is some(arc) { return arc }
  (start, rest) = (frames[..seed_frames + 1], frames[seed_frames + 1..])
  List
    .filled_by(seed_frames - 1, i => i + 1)
    .filter_map(stray => grow(start[..stray] + start[stray + 1..], rest, noise))
    .first_where(arc => arc.frames.size > seed_frames)
}

// Returns none unless the seed is smooth. It passes over later strays, and stops at a break.
fn grow(seed: [Frame], rest: [Frame], noise: F64) -> Arc? {
  if seed.size < seed_frames or not (every i in 1..seed.size { is_in_reach(seed[..i], seed[i]) }) {
    return none
  }

  var arc = try Arc.of(copy seed, noise), strays = 0
  if not (arc.cost() <= most_added_cost) { return none }
  for frame in rest {
    if strays == strays_at_a_break or not is_in_reach(arc.frames, frame) { break }
    longer = try Arc.of((copy arc.frames) + [frame], noise)
    if longer.cost() - arc.cost() <= most_added_cost {
      arc = longer
      strays = 0
    } else {
      // An arc's end can bend to a stray, and then it's the good frame after it that doesn't fit.
      swapped = try Arc.of(arc.frames[..arc.frames.size - 1] + [frame], noise)
      if swapped.cost() < arc.cost() { arc = swapped }
      strays += 1
    }
  }

  arc
}

fn is_in_reach(frames: [Frame], next: Frame) -> Bool {
  next.time - frames[0].time <= longest_arc
    and next.time - frames[frames.size - 1].time <= longest_gap
}
