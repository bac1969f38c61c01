// Matches up the frames that the two cameras took at about the same time.
import vectors { Vec2 }

// Where one camera saw the ball's centre. The time is by that camera's clock until it's corrected.
pub data Frame { time: Duration, pixel: Vec2<F64> }

pub type Track = List<Frame> where every i in 1..it.size { it[i - 1].time < it[i].time }

// Takes `offset` off each frame's time. Returns none if that leaves the range of a Duration.
pub fn corrected(track: Track, offset: Duration) -> Track? {
  claim if result is some(moved) { is_corrected(moved, track, offset) }

  if track.any(frame => (frame.time - offset).micros() != frame.time.micros() - offset.micros()) {
    return none
  }

  track.map(frame => Frame { ..frame, time: frame.time - offset })
}

pub spec fn is_corrected(moved: [Frame], track: [Frame], offset: Duration) -> Bool {
  moved.size == track.size and every i in 0..track.size {
    moved[i].time.micros() == track[i].time.micros() - offset.micros()
      and identical(moved[i].pixel, track[i].pixel)
  }
}

pub data Period { start: Duration, end: Duration }

pub fn Period.middle(self) -> Duration { @start + (@end - @start) / 2 }

// From the first time that either camera filmed to the last, once `offset` is taken off the
// second's. Returns none if there are no times.
pub fn period_filmed(first: [Duration], second: [Duration], offset: Duration) -> Period? {
  claim if result is some(period) {
    (every time in first { period.start <= time <= period.end })
      and every time in second { period.start <= time - offset <= period.end }
  }

  times = first + second.map(time => time - offset)
  Period { start: try times.min(), end: try times.max() }
}

// Only this module can make a Pair, and triangulation takes nothing else.
pub type Pair {
  pub readonly first: Frame,
  pub readonly second: Frame,
  pub readonly tolerance: Duration,
}
  claim are_in_sync(@first, @second, @tolerance)

pub spec fn are_in_sync(a: Frame, b: Frame, tolerance: Duration) -> Bool {
  -tolerance.micros() <= a.time.micros() - b.time.micros() <= tolerance.micros()
}

// The time that the pair stands for, which is midway between its frames.
pub fn Pair.time(self) -> Duration { @first.time + (@second.time - @first.time) / 2 }

pub fn Pair.start(self) -> Duration { min(@first.time, @second.time) }
pub fn Pair.end(self) -> Duration { max(@first.time, @second.time) }

// The seconds between the two frames.
pub fn Pair.lag(self) -> F64 { (@end() - @start()).float_seconds() }

// Pairs each frame with the other camera's nearest free frame, if that's within the tolerance.
pub fn pair_frames(first: Track, second: Track, tolerance: Duration) -> List<Pair> {
  claim every pair in result { are_in_sync(pair.first, pair.second, tolerance) }

  // No frame is used twice, and the pairs are in order.
  claim every k in 1..result.size { is_before(result[k - 1], result[k]) }
  claim result.is_empty() == not any_in_sync(first, second, tolerance)

  // A frame can be passed over because its track's later frames are all later still.
  proof stays_in_order(first)
  var pairs = List<Pair>(), i = 0, j = 0
  while i < first.size and j < second.size {
    invariant if pairs.last() is some(last) {
      (i == first.size or last.first.time < first[i].time)
        and (j == second.size or last.second.time < second[j].time)
    }

    invariant if pairs.is_empty() and any_in_sync(first, second, tolerance) {
      any m in i..first.size, n in j..second.size { are_in_sync(first[m], second[n], tolerance) }
    }

    (a, b) = (first[i], second[j])
    apart = gap(a, b)
    if first.get(i + 1) is some(next) and gap(next, b) < apart {
      i += 1
    } else if second.get(j + 1) is some(next) and gap(a, next) < apart {
      j += 1
    } else if apart <= tolerance.micros() {
      pairs.push(Pair { first: a, second: b, tolerance })
      i += 1
      j += 1
    } else if a.time < b.time {
      i += 1
    } else {
      j += 1
    }
  }

  pairs
}

// Returns the microseconds between the two tracks' nearest frames, or none if either has no frames.
pub fn nearest_gap(first: Track, second: Track) -> Int? {
  first
    .filter_map(frame => {
      next = second.partition_point(other => other.time < frame.time)
      (second[..next].last_items(1) + second[next..].first_items(1))
        .map(other => gap(frame, other))
        .min()
    })
    .min()
}

spec fn is_before(a: Pair, b: Pair) -> Bool {
  a.first.time < b.first.time and a.second.time < b.second.time
}

spec fn any_in_sync(first: [Frame], second: [Frame], tolerance: Duration) -> Bool {
  any m in 0..first.size, n in 0..second.size { are_in_sync(first[m], second[n], tolerance) }
}

fn gap(a: Frame, b: Frame) -> Int { (a.time.micros() - b.time.micros()).abs() }

proof fn stays_in_order(track: Track) {
  claim every m in 0..track.size, n in m..track.size { track[m].time <= track[n].time }
}
