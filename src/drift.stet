// Looks for signs that an alignment's offset doesn't serve the whole of both tracks.
part of alignment

// A smaller change in the offset is within what a call allows for.
pub const most_change = 3ms

// In standard deviations. It's high, since a jump is looked for between every two stretches.
const plain_change = 5.0

// Less than this on one side of a jump may only be an arc that's bent by a stray.
const shortest_side = 150ms

// The normal equations for one more unknown: a delay that applies to only some of the frames, or by
// degrees. `overlap` is its row against the other unknowns.
data Change { overlap: [F64; unknowns] = [0.0; unknowns], curvature: F64 = 0.0, pull: F64 = 0.0 }

// `share` is how much of the delay applies to this frame.
fn Change.add(edit self, sample: Sample, share: F64, fitted: Fit) {
  slope = share * sample.rate()
  for i, other in sample.slopes() { @overlap[i] += sample.weight * slope * other }
  @curvature += sample.weight * slope * slope
  @pull += sample.weight * slope * fitted.misfit(sample)
}

fn Change.is_plain(self, fitted: Fit, freedom: F64) -> Bool {
  information = @curvature - math.dot(@overlap, fitted.curvature.solve(@overlap))
  delay = @pull / information
  gain = delay * @pull
  delay.abs() > most_change.float_seconds()
    and gain > plain_change.powi(2) * max((fitted.cost - gain) / freedom, 1.0)
}

// Whether the offset plainly changes, steadily or at one moment, while the angles agree.
pub fn Alignment.drifts(self) -> Bool {
  // Shutters that roll would look like a change, however slightly the tracks show them.
  fitted = fit(@agreed, true) else panic("it was fitted before")
  ways = freedom(@agreed)
  (first, last) = (@agreed[0], @agreed[@agreed.size - 1])
  span = (last.start() + last.length() - first.start()).float_seconds()
  var steady = Change {}, sudden = Change {}
  var before = 0s, after = @length()
  for stretch in @agreed {
    if min(before, after) >= shortest_side and sudden.is_plain(fitted, ways) { return true }
    before += stretch.length()
    after -= stretch.length()
    for sample in stretch.samples {
      steady.add(sample, (sample.a.time - first.start()).float_seconds() / span, fitted)
      sudden.add(sample, 1.0, fitted)
    }
  }

  steady.is_plain(fitted, ways)
}

// Returns what's left of each sweep, without the swings that agree. After a large jump, those fit
// another offset.
pub fn Alignment.leftovers(self, a: Sweep, b: Sweep) -> (Sweep, Sweep) {
  (without(a, @agreed.map(each => each.swing_a)), without(b, @agreed.map(each => each.swing_b)))
}

fn without(whole: Sweep, indexes: [Int]) -> Sweep {
  used = Set.of(indexes)
  kept = List.filled_by(whole.swings.size, i => i).filter(i => not used.has(i))
  Sweep { swings: kept.map(i => whole.swings[i]) }
}
