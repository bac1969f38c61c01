// Finds the gaps between pairs of frames in which the ball may have bounced unseen.
import ./altitude { Height }
import ./flight { gravity }
import ./pairing { Period }

// A bounce in a shorter gap is found as a turn in the ball's path. This is a frame at 20 a second.
pub const shortest_gap = 50ms

// At an end of the tracks, nothing shows whether a stroke sent the ball down in the gap. So a
// longer one than this may always hide a bounce.
const longest_at_an_end = 200ms

// The ball's climb at a gap's edge is measured over at least this long.
const shortest_baseline = 30ms

// In metres a second. A lob comes down at about the first. The second allows for drag, spin and
// the error in a measured climb.
const steep_descent = 12.0
const climb_error = 1.5

// `filmed` is the period that either camera filmed, so there can be a gap at each end.
// `ground` is the height of a ball that touches it.
pub fn hiding_bounces(heights: [Height], filmed: Period, ground: F64) -> List<Period> {
  // Whatever the ball was doing, nothing is taken for granted about over 0.2 s at either end.
  spec opening = Period { start: filmed.start, end: heights.first()?.time else filmed.end }
  spec closing = Period { start: heights.last()?.time else filmed.start, end: filmed.end }
  claim if opening.end - opening.start > 200ms { result.has(opening) }
  claim if closing.end - closing.start > 200ms { result.has(closing) }

  var found = List<Period>()
  for i in 0..=heights.size {
    (before, after) = (heights[..i], heights[i..])
    gap = Period {
      start: before.last()?.time else filmed.start,
      end: after.first()?.time else filmed.end,
    }

    length = gap.end - gap.start
    if length <= shortest_gap { continue }
    is_long_end = (i == 0 or i == heights.size) and length > longest_at_an_end
    (entry, exit, seconds) = (entry_edge(before), exit_edge(after), length.float_seconds())
    is_suspect = can_reach_ground(entry, exit, seconds, ground)
      and not is_same_fall(entry, exit, seconds, ground)
    if is_long_end or is_suspect { found.push(gap) }
  }

  found
}

// Whether the ball may have got down to the ground between a height and the one before or after it.
// That's leaving out gaps, which are judged by themselves.
pub fn can_reach_ground_beside(heights: [Height], index: Int, ground: F64) -> Bool {
  [index, index + 1].any(i => {
    if i == 0 or i == heights.size { return false }
    step = heights[i].time - heights[i - 1].time
    step <= shortest_gap
      and can_reach_ground(
        entry_edge(heights[..i]),
        exit_edge(heights[i..]),
        step.float_seconds(),
        ground,
      )
  })
}

// The ball at one edge of a gap. `climb` is toward the gap, so at its end time runs backward.
// Gravity bends a path the same way in either direction.
data Edge { metres: F64, climb: F64? }

fn entry_edge(before: [Height]) -> Edge? {
  before.last().map(at => edge(at, before.last_where(other => is_baseline(other, at))))
}

fn exit_edge(after: [Height]) -> Edge? {
  after.first().map(at => edge(at, after.first_where(other => is_baseline(other, at))))
}

fn is_baseline(other: Height, at: Height) -> Bool {
  (other.time - at.time).abs() >= shortest_baseline
}

fn edge(at: Height, other: Height?) -> Edge {
  climb = other.map(from => {
    seconds = (at.time - from.time).abs().float_seconds()
    (at.metres - from.metres) / seconds - gravity * seconds / 2.0
  })

  Edge { metres: at.metres, climb }
}

// A bounce pushes the ball upward, so there was none if gravity explains its change of climb, to
// within the error at each edge. But a racket can undo that push, so the ball also needs room to
// have kept on falling.
fn is_same_fall(entry: Edge?, exit: Edge?, seconds: F64, ground: F64) -> Bool {
  side = entry else return false
  (some(first), some(last)) = (side.climb, exit?.climb) else return false
  has_room = side.height_after(seconds, first + climb_error) > ground
  has_room and gravity * seconds - first - last < 2.0 * climb_error
}

// A stroke may be hidden too, so the ball is followed into the gap from each side that allows it.
fn can_reach_ground(entry: Edge?, exit: Edge?, seconds: F64, ground: F64) -> Bool {
  edges = [entry, exit].filter_map(side => side)
  if edges.all(side => side.climb is none) {
    return edges.any(side => side.height_after(seconds, -steep_descent) <= ground)
  }

  edges.any(
    side => side.climb is some(climb) and side.height_after(seconds, climb - climb_error) <= ground
  )
}

fn Edge.height_after(self, seconds: F64, climb: F64) -> F64 {
  @metres + (climb - gravity * seconds / 2.0) * seconds
}
