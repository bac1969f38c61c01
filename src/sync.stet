// Finds how far camera B's clock is ahead of camera A's, from the ball's flight. It never guesses.
import ./alignment { Alignment }
import ./calibration { PixelError }
import ./footage { Footage }
import ./search
import ./sweep { Sweep }

pub const vaguest_ms = 10

// Both are in whole milliseconds, as they're printed.
pub type Offset { pub readonly ahead_ms: Int, pub readonly give_or_take_ms: Int }
  claim 1 <= @give_or_take_ms <= 10

pub type Problem = no_fit | ambiguous(Duration, Duration) | vague | unsteady

// In pixel errors. The right offset leaves about 0.3, since the frames have been smoothed.
const most_misfit = 1.2

// How much evidence an offset needs, beyond what's used up by all the ways to line two tracks up.
const least_evidence = 4.5

// In standard deviations. Two offsets that are closer than this may be the same one.
const least_apart = 3.0

// What's left after several jumps fits no one offset, so an offset for part of it may be disputed
// for this many times as long as it's agreed.
const most_disputed_after_jumps = 4

// A jump of up to this much, as from dropped frames, is believed on less evidence.
const nearby = 500ms

pub fn find(a: Footage, b: Footage, pixel_error: PixelError) -> Offset {
  (first, second) = sweep.sweeps(a, b, pixel_error)
  for each in [first, second] {
    if not each.swings.any(swing => swing.any(search.is_moving)) { fail Problem.vague }
  }

  candidates = alignments(first, second)
  convincing = candidates.filter(each => is_convincing(each, first, second))
  best = convincing
      .filter(each => is_close(each) and is_undisputed(each))
      .max_by(each => each.length()) else {
    longest = convincing.max_by(each => each.length()) else fail Problem.no_fit
    fail if is_unsteady(longest, first, second) { Problem.unsteady } else { Problem.no_fit }
  }

  found = rounded(best.offset, best.deviation()) else fail Problem.vague
  if is_unsteady(best, first, second) { fail Problem.unsteady }

  // The other showing of a shot may be disputed, by whatever else the tracks hold at those times.
  for other in convincing + candidates.filter(is_undisputed) {
    if is_close(other)
        and are_apart(other, best, search.reach)
        and other.length() * 2 >= best.length() {
      fail Problem.ambiguous(best.offset, other.offset)
    }
  }

  found
}

fn alignments(a: Sweep, b: Sweep) -> List<Alignment> {
  search.leads(a, b).filter_map(lead => alignment.refine(a, b, lead.offset))
}

fn is_close(candidate: Alignment) -> Bool { candidate.misfit() <= most_misfit }

// A tracker may follow something else for a while, but not for more than a third of the time.
fn is_undisputed(candidate: Alignment) -> Bool { candidate.disputed * 2 <= candidate.length() }

fn is_convincing(candidate: Alignment, a: Sweep, b: Sweep) -> Bool {
  candidate.has_turn()
    and candidate.evidence() >= least_evidence + F64(a.swings.size * b.swings.size).ln()
}

fn are_apart(other: Alignment, best: Alignment, least: Duration) -> Bool {
  apart = (other.offset - best.offset).abs()
  apart > least and apart.float_seconds() > least_apart * best.deviation().hypot(other.deviation())
}

fn is_unsteady(best: Alignment, a: Sweep, b: Sweep) -> Bool {
  // After a large jump, another offset fits what the best one leaves, or a fair share of it if
  // there were several.
  (rest_a, rest_b) = best.leftovers(a, b)
  best.drifts() or alignments(rest_a, rest_b).any(other => {
    is_close(other)
      and other.disputed <= other.length() * most_disputed_after_jumps
      and are_apart(other, best, alignment.most_change)
      and (is_convincing(other, rest_a, rest_b) or settles_dispute(other, best))
  })
}

// A nearby offset that fits where the best one is disputed is unlikely to do so by chance.
fn settles_dispute(other: Alignment, best: Alignment) -> Bool {
  (other.offset - best.offset).abs() <= nearby
    and other.length() <= best.disputed * 2
    and is_undisputed(other)
    and other.evidence() >= least_evidence / 2.0
}

// `deviation` is in seconds. Returns none if the offset is too vague.
fn rounded(offset: Duration, deviation: F64) -> Offset? {
  claim if result is some(found) { (found.ahead_ms * 1000 - offset.micros()).abs() <= 500 }

  // Rounding to a whole number adds a variance of a twelfth.
  give_or_take_ms =
    try ((1000.0 * deviation).powi(2) + 1.0 / 12.0).sqrt().ceil().to_int(1, vaguest_ms)
  Offset { ahead_ms: (offset.micros() + 500).floor_div(1000), give_or_take_ms }
}
