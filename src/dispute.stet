// Picks out what happened near the time that's in dispute.
import ./bounce { Event }
import ./pairing { Period }

const reach = 500ms

// Returns the events that may have happened within reach of `at`, or all of them if that's none.
pub fn shown(events: [Event], at: Duration?) -> List<Event> {
  time = at else return events
  events.filter(event => is_near(event, time))
}

// A bounce that wasn't seen may be anywhere in its gap, however far that is from the gap's middle.
fn is_near(event: Event, time: Duration) -> Bool {
  period = match event.outcome {
    :doubtful(:unseen(gap)) => gap
    else => Period { start: event.time, end: event.time }
  }

  period.start - time <= reach and time - period.end <= reach
}
