fn turn(time: Duration) -> Event { Event { time, outcome: :no_call(:doubtful(:scattered, [])) } }

fn hidden(start: Duration, end: Duration) -> Event {
  gap = Period { start, end }
  Event { time: gap.middle(), outcome: :no_call(:unseen(gap)) }
}

fn times_shown(events: [Event], at: Duration?) -> List<Duration> {
  shown(events, at).map(event => event.time)
}

test "exactly half a second away is kept, and a microsecond more isn't" {
  at = each(0s, 12.3s, -200ms, 1799330000.317s)
  events = [-500_001us, -500ms, 0s, 500ms, 500_001us].map(offset => turn(at + offset))
  expect times_shown(events, at) == [at - 500ms, at, at + 500ms]
  expect shown(events, none) == events
}

test "a gap is kept if any part of it is near" {
  events = [hidden(2s, 6s)]
  expect shown(events, each(1.5s, 2s, 3s, 4s, 6s, 6.5s)) == events
  expect shown(events, each(1.499999s, 6.500001s)) == []
}

test "times at the ends of the range are near only each other" {
  last = (1 << 60) * 1us
  events = [turn(-last), turn(0s), turn(last)]
  at = each(-last, last)
  expect times_shown(events, at) == [at]
  expect shown([], at) == []
}
