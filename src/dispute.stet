// Picks out what happened near the time that's in dispute.
import ./bounce { Event }

const reach = 500ms

// Returns the events that may have happened within reach of `at`, or all of them if that's none.
pub fn shown(events: [Event], at: Duration?) -> List<Event> {
  time = at else return events
  events.filter(event => is_near(event, time))
}

fn is_near(event: Event, time: Duration) -> Bool {
  (event.time - time).abs() <= reach
    or event.gaps.any(gap => gap.start - time <= reach and time - gap.end <= reach)
}
