// Proposes offsets between two clocks, roughly and however large they are.
//
// Wherever B's angle crosses one of A's, the two times give an offset. Each is followed on through
// A's sweep for as long as the angles keep agreeing, and the longest runs win.
import ./pairing { Period }
import ./sweep { Bearing, Sweep, Swing }

// `period` is when the angles agreed, by A's clock.
pub data Lead { offset: Duration, period: Period, score: F64 }

// Offsets that are closer than this are the same lead.
pub const reach = 20ms
const most_leads = 24

// A's sweep is sampled this often.
const probe_spacing = 40ms

// An angle is too slow to give an offset if it takes longer than this to outrun its pixel error.
const slowest_change = 0.05  // In seconds.

// In standard deviations. Two angles that differ by less than this add to a run's score.
const furthest_agreeing = 3.0

// Each probe adds from -1 to 1 to a run's score, and the run ends once it has lost this much.
const most_lost = 3.0

// Returns the best leads first.
pub fn leads(a: Sweep, b: Sweep) -> List<Lead> {
  probes = probes_of(a)
  ranges = b.swings.map(swing => angle_range(swing))

  // A run that's been followed at some offset needn't be followed again from partway along.
  var found = List<Lead>(), followed = Map<Int, Duration>()
  for i, probe in probes {
    if not is_moving(probe) { continue }
    for k, (low, high) in ranges {
      if not (low <= probe.angle <= high) { continue }
      offset = (crossing(b.swings[k], probe) else continue) - probe.time
      if followed.get(offset.ms()) is some(until) and probe.time <= until { continue }
      lead = follow(probes[i..], b, offset)
      if lead.period.end > probe.time {
        followed[offset.ms()] = lead.period.end
        found.push(lead)
      }
    }
  }

  var best = List<Lead>()
  for lead in found.sorted_by(each => -each.score) {
    if best.size == most_leads { break }
    if best.all(other => (other.offset - lead.offset).abs() > reach) { best.push(lead) }
  }

  best
}

pub fn is_moving(bearing: Bearing) -> Bool {
  bearing.rate.abs() * slowest_change >= bearing.variance.sqrt()
}

fn probes_of(a: Sweep) -> List<Bearing> {
  var probes = List<Bearing>()
  for swing in a.swings {
    for bearing in swing {
      if probes.last() is some(last) and bearing.time - last.time < probe_spacing { continue }
      probes.push(bearing)
    }
  }

  probes
}

fn angle_range(swing: Swing) -> (F64, F64) {
  var low = swing[0].angle, high = swing[0].angle
  for bearing in swing {
    low = min(low, bearing.angle)
    high = max(high, bearing.angle)
  }

  (low, high)
}

// Returns when a swing passes a probe's angle, going the same way.
fn crossing(swing: Swing, probe: Bearing) -> Duration? {
  for i in 1..swing.size {
    (before, after) = (swing[i - 1], swing[i])
    part = (probe.angle - before.angle) / (after.angle - before.angle)
    if 0.0 <= part <= 1.0 and (after.angle > before.angle) == (probe.rate > 0.0) {
      seconds = part * (after.time - before.time).float_seconds()
      return before.time + try Duration.from_float_seconds(seconds)
    }
  }

  none
}

fn follow(probes: [Bearing], b: Sweep, offset: Duration) -> Lead {
  start = probes[0].time
  var best = Lead { offset, period: Period { start, end: start }, score: 0.0 }, score = 0.0
  for probe in probes {
    time = probe.time + offset
    if score < best.score - most_lost or time > sweep.end(b.swings[b.swings.size - 1]) { break }
    other = sweep.bearing_at(b.swings[b.swing_at(time) else continue], time)
    travel = probe.rate * reach.float_seconds() / 2.0
    allowed = furthest_agreeing * furthest_agreeing * sweep.difference_variance(probe, other)
      + travel * travel
    score += max(1.0 - (probe.angle - other.angle).powi(2) / allowed, -1.0)
    if score > best.score {
      best.score = score
      best.period.end = probe.time
    }
  }

  best
}
