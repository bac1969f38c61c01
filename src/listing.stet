// Decides what's listed, out of the turns in the ball's path and the gaps that may hide one.
import ./bounce { Doubt, Landing, Turn, resting_height }
import ./gaps
import ./pairing { Pair, Period }
import ./setup { Setup }
import ./sightings
import ./turns

// Turns and gaps that are this close together may be signs of the same bounce.
const merge_reach = 200ms

pub data Event { time: Duration, outcome: Outcome }

pub type Outcome = landed(Landing) | in_the_air | no_call(NoCall)

// A doubtful turn also stands for the gaps that are beside it, which aren't listed.
pub type NoCall = doubtful(Doubt, beside: List<Period>) | unseen(Period)

// The gaps that an event stands for. Its bounce may be anywhere in them.
pub fn Event.gaps(self) -> List<Period> {
  match @outcome {
    :landed(_) | :in_the_air => []
    :no_call(:doubtful(_, beside)) => beside
    :no_call(:unseen(gap)) => [gap]
  }
}

// Returns what happened at each turn, and each gap that may hide one, in order. `filmed` is the
// period that either camera filmed, whether it saw the ball or not.
pub fn find_events(setup: Setup, pairs: [Pair], filmed: Period) -> List<Event> {
  spec given = setup.clock_error.given
  spec give_or_take = setup.clock_error.give_or_take

  // Only a bounce whose rows are far apart is called with a larger clock error.
  claim before sightings.find(rig, _) { rig.clock_error == max(given else 2ms, give_or_take) }
  claim before bounce.examine(rig, nearby, lowest) {
    nearby.get(lowest) is some(pair)
      and rig.clock_error
        == max(given else (if setup.are_rows_apart(pair) { 5ms } else { 2ms }), give_or_take)
  }

  seen = sightings.find(setup.rig(), pairs)
  hiding = gaps.hiding_bounces(sightings.trusted_heights(seen), filmed, resting_height)
  merged(turns.find(setup, seen), hiding)
}

// Every turn and gap is listed, unless one that's listed stands for it.
fn merged(take found: List<Turn>, hiding: [Period]) -> List<Event> {
  listed = distinct_turns(found)
  unseen = joined(hiding.filter(gap => not listed.any(turn => stands_for_gap(turn, gap))))
  events = listed.map(turn => turn_event(turn, hiding)) + unseen.map(gap_event)
  events.sorted_by(event => event.time)
}

fn turn_event(turn: Turn, hiding: [Period]) -> Event {
  Event {
    time: turn.time,
    outcome: match turn.finding {
      :landed(landing) => :landed(landing)
      :in_the_air => :in_the_air
      :doubtful(doubt) =>
        :no_call(:doubtful(doubt, hiding.filter(gap => stands_for_gap(turn, gap))))
    },
  }
}

fn gap_event(gap: Period) -> Event {
  Event { time: gap.middle(), outcome: :no_call(:unseen(gap)) }
}

fn distinct_turns(take found: List<Turn>) -> List<Turn> {
  var listed = List<Turn>()
  for turn in take found {
    while listed.last() is some(last) and which_to_list(last, turn) == :second { _ = listed.pop() }
    if listed.last() is some(last) and which_to_list(last, turn) == :first { continue }
    listed.push(turn)
  }

  listed
}

type Choice = first | second | both

// A stray frame near a bounce makes a second turn, which isn't an event of its own. But a ball can
// also bounce twice in that time, so a call is never dropped for a later turn, and it stands only
// for a turn that it explains.
fn which_to_list(first: Turn, second: Turn) -> Choice {
  if second.time - first.time > merge_reach { return :both }
  match (first.finding, second.finding) {
    (_, :in_the_air) => :first
    (:in_the_air, _) => :second
    (:doubtful(_), :doubtful(_)) => :first
    (:landed(landing), _) if explains(landing, first.time, second) => :first
    (:doubtful(_), :landed(landing)) if explains(landing, second.time, first) => :second
    else => :both
  }
}

// Whether a landing at `time` says all that there is to say about another turn.
fn explains(landing: Landing, time: Duration, other: Turn) -> Bool {
  // The frames stop while the ball is on its way down again.
  if other.finding is :doubtful(:too_few_after) and time < other.time { return true }

  // Its flight runs straight through the turn. That takes 2 pairs beforehand, since a flight can
  // bend to suit its first pair, even if that's from before an earlier bounce.
  landing.fitted_times.count(fitted => fitted < other.time) >= 2
    and landing.fitted_times.any(fitted => fitted > other.time)
}

// A gap that's before a call may hide an earlier bounce, unless the call's flight runs across it.
// One NO CALL is enough for a bounce at a short gap's edge.
fn stands_for_gap(turn: Turn, gap: Period) -> Bool {
  match turn.finding {
    :landed(landing) => turn.time - merge_reach <= gap.start
      and gap.end <= turn.time + merge_reach
      and landing.fitted_times.any(fitted => fitted <= gap.start)
    :in_the_air => false
    :doubtful(_) =>
      (turn.time - gap.middle()).abs() <= merge_reach and turn.time - gap.end <= gaps.shortest_gap
  }
}

// Gaps with only a glimpse of the ball between them are listed as one.
fn joined(periods: [Period]) -> List<Period> {
  var result = List<Period>()
  for period in periods {
    if edit result.last() is some(last) and period.start - last.end <= merge_reach {
      last.end = period.end
    } else {
      result.push(period)
    }
  }

  result
}
