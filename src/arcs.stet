// Splits one camera's track into arcs, which are runs of frames in which the ball moves smoothly.
//
// An arc ends at a bounce, a stroke or a long gap. Strays are in no arc, and nor is a still ball.
import vectors { Vec2, vec2 }
import ./calibration { PixelError, max_scatter }
import ./curve { Curve, Point }
import ./pairing { Frame, Track }

// A frame with its noise smoothed away. `velocity` is in pixels a second.
pub data Step { time: Duration, pixel: Vec2<F64>, velocity: Vec2<F64> }

// `noise` is the stated pixel error, or the one that the frames show if that's larger.
pub data Arcs { steps: List<List<Step>>, noise: F64 }

// A cubic takes 4 frames, and a fifth checks it.
const fewest_frames = 5
const shortest_arc = 50ms
const longest_arc = 350ms
const longest_gap = 130ms

// In pixels and seconds. With much more, the cubic through a slow camera's frames could hide a
// bounce.
const jerk_deviation = 20_000.0

const least_travel = 10.0  // In pixel errors.

// A good frame adds more than this to an arc's cost once in 3,000 times.
const most_added_cost = 16.0

pub fn find(track: Track, pixel_error: PixelError) -> Arcs {
  // A first look allows for all the scatter that's tolerated, to learn how much there is.
  misfits =
    split(track, max_scatter * pixel_error).flat_map(arc => arc.misfits()).sorted_by(it => it)
  noise = if misfits.is_empty() {
    pixel_error
  } else {
    max(pixel_error, misfits[misfits.size / 2] / 0.6745)  // That's the median of a normal's size.
  }

  Arcs { steps: split(track, noise).map(arc => arc.steps()), noise }
}

type Arc { frames: List<Frame>, x: Curve, y: Curve }

fn Arc.of(take frames: List<Frame>, noise: F64) -> Arc? {
  [x, y] = [0, 1].filter_map(
    axis => curve.fit(
      frames.map(frame => Point {
        seconds: (frame.time - frames[0].time).float_seconds(),
        value: frame.pixel.component(axis),
        weight: noise.powi(-2),
      }),
      3,
      jerk_deviation,
    )
  ) else return none
  Arc { frames, x, y }
}

fn Arc.cost(self) -> F64 { @x.cost + @y.cost }

fn Arc.step(self, time: Duration) -> Step {
  t = (time - @frames[0].time).float_seconds()
  Step { time, pixel: vec2(@x.value(t), @y.value(t)), velocity: vec2(@x.rate(t), @y.rate(t)) }
}

fn Arc.steps(self) -> List<Step> { @frames.map(frame => @step(frame.time)) }

// How far each x and y is from the arc, scaled up for what the fit has taken out of the noise.
fn Arc.misfits(self) -> List<F64> {
  scale = (F64(@frames.size) / F64(@frames.size - 3)).sqrt()
  @frames.flat_map(frame => {
    misfit = (frame.pixel - @step(frame.time).pixel).abs() * scale
    [misfit.x, misfit.y]
  })
}

fn split(track: [Frame], noise: F64) -> List<Arc> {
  var arcs = List<Arc>(), next = 0
  while next < track.size {
    if grow(track[next..], noise) is some(arc) {
      (first, last) = (arc.frames[0], arc.frames[arc.frames.size - 1])
      next = track.partition_point(frame => frame.time <= last.time)
      travel = (arc.step(last.time).pixel - arc.step(first.time).pixel).length()
      if last.time - first.time >= shortest_arc and travel >= least_travel * noise {
        arcs.push(arc)
      }
    } else {
      next += 1
    }
  }

  arcs
}

// Returns the arc that starts with the first frames, if they're smooth. It passes over strays, and
// stops at the third in a row.
fn grow(frames: [Frame], noise: F64) -> Arc? {
  seed = frames.first_items(fewest_frames)
  if seed.size < fewest_frames
      or not (every i in 1..seed.size { is_in_reach(seed[..i], seed[i]) }) {
    return none
  }

  var arc = try Arc.of(copy seed, noise), strays = 0
  if not (arc.cost() <= most_added_cost) { return none }
  for frame in frames[seed.size..] {
    if strays == 3 or not is_in_reach(arc.frames, frame) { break }
    longer = try Arc.of((copy arc.frames) + [frame], noise)
    if longer.cost() - arc.cost() <= most_added_cost {
      arc = longer
      strays = 0
    } else {
      // An arc's end can bend to a stray, and then it's the good frame after it that doesn't fit.
      swapped = try Arc.of(arc.frames[..arc.frames.size - 1] + [frame], noise)
      if swapped.cost() < arc.cost() { arc = swapped }
      strays += 1
    }
  }

  arc
}

fn is_in_reach(frames: [Frame], next: Frame) -> Bool {
  next.time - frames[0].time <= longest_arc
    and next.time - frames[frames.size - 1].time <= longest_gap
}
