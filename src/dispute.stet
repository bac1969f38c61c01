// Picks out what happened near the time that's in dispute.
import ./listing { Event }
import ./pairing { Period }

const reach = 500ms

// Returns the events that may have happened within reach of `at`, or all of them if that's none.
pub fn shown(events: [Event], at: Duration?) -> List<Event> {
  // The events are unchanged, and in the same order.
  claim match at {
    none => identical(result, events)
    some(time) => identical(result, events.filter(event => is_within_half_a_second(event, time)))
  }

  // Whenever the disputed bounce really was, an event that may be it isn't left out.
  claim every event in events, moment: Duration {
    if at is some(time) and micros_apart(moment, time) <= 500_000 and may_be_at(event, moment) {
      any kept in result { identical(kept, event) }
    }
  }

  time = at else return events
  events.filter(event => is_near(event, time))
}

fn is_near(event: Event, time: Duration) -> Bool {
  (event.time - time).abs() <= reach
    or event.gaps().any(gap => gap.start - time <= reach and time - gap.end <= reach)
}

spec fn is_within_half_a_second(event: Event, time: Duration) -> Bool {
  micros_apart(event.time, time) <= 500_000 or any gap in gaps_of(event) {
    gap.start.micros() - 500_000 <= time.micros() <= gap.end.micros() + 500_000
  }
}

spec fn may_be_at(event: Event, moment: Duration) -> Bool {
  moment == event.time or any gap in gaps_of(event) { gap.start <= moment <= gap.end }
}

spec fn gaps_of(event: Event) -> [Period] {
  match event.outcome {
    :no_call(:unseen(gap)) => [gap]
    :no_call(:doubtful(_, beside)) => beside
    else => []
  }
}

spec fn micros_apart(a: Duration, b: Duration) -> Int { (a.micros() - b.micros()).abs() }
