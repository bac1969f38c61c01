// Puts results into words.
import ./bounce { Doubt, Landing }
import ./calibration { Calibrated }
import ./camera { Camera }
import ./court { Lines }
import ./ellipse { Axes }
import ./listing { Event, NoCall, Outcome }
import ./margin { Margin }
import ./placement { Placement }
import ./sync { Offset }
import ./verdict { Radius, Verdict, is_in }

pub fn calibration_summary(found: Calibrated) -> Text {
  Camera { pose, lens } = Camera.of(found.calibration.parameters)
  "The camera is at x = {pose.at.x.to_fixed(2)} m, y = {pose.at.y.to_fixed(2)} m, "
    + "{pose.at.z.to_fixed(2)} m up, with a focal length of {lens.focal.to_fixed(0)} px.\n"
    + "The marks fit it to {found.rms_pixels.to_fixed(2)} px (root mean square)."
}

pub fn calibration_problem(problem: calibration.Problem) -> Text {
  match problem {
    :too_few_marks =>
      "it takes at least 6 marks, with 2 or more on each of two lines across the court"
    :no_camera_fits => "the marks don't determine a camera"
    :mirrored =>
      "the marks show the court's mirror image; left and right are as seen from the near end"
    :marks_disagree(worst, pixels) => "the marks disagree by far more than --pixel-error; the worst is {worst.label()}, by {pixels.to_fixed(1)} px"
  }
}

pub fn describe_placement(found: Placement) -> Text {
  claim result.starts_with("IN PLACE: ") == found.is_in_place
  claim result.starts_with("MOVED: ") == not found.is_in_place

  "{if found.is_in_place { "IN PLACE" } else { "MOVED" }}: {found.mark_count} marks are "
    + "{found.rms_pixels.to_fixed(2)} px from where the camera expects them (root mean square).\n"
}

pub fn placement_problem(problem: placement.Problem) -> Text {
  match problem {
    :too_few_marks => "it takes at least {placement.fewest_marks} marks"
    :behind(mark) => "{mark.label()} would be behind the camera"
  }
}

pub fn lines_problem(problem: court.Problem) -> Text {
  match problem {
    :unknown_name => "--lines takes these names: {court.names()}"
    :two_areas => "--lines takes only one area, since the ball has to be inside all that it names"
    :no_room(a, b) => "--lines leaves no room between {a.label} and {b.label}"
  }
}

pub fn describe_offset(found: Offset) -> Text {
  size = found.ahead_ms.abs()
  "Camera B's clock is {size / 1000}.{(size % 1000).zero_pad(3)} s "
    + "{if found.ahead_ms < 0 { "behind" } else { "ahead of" }} camera A's, "
    + "give or take {found.give_or_take_ms} ms.\n"
}

pub fn sync_problem(problem: sync.Problem) -> Text {
  "no clock offset: " + match problem {
    :no_fit => "none clearly fits; check that both tracks show the same bounce or point, and that neither camera has moved"
    :ambiguous(one, other) => "{seconds(one)} and {seconds(other)} fit about equally well; a track may show the same shot twice"
    :unsteady => "the clocks drift or jump; check the frame rates and that neither camera has moved, or try a shorter clip"
    :vague => "the tracks don't show enough of the ball's flight to give it to {sync.vaguest_ms} ms"
  }
}

// `nearest` is the microseconds between the nearest two frames, if both tracks have any.
pub fn pairing_problem(tolerance: Duration, nearest: Int?) -> Text {
  problem = "no two frames are within the sync tolerance of {tolerance}"
  micros = nearest else return problem
  tenths = micros.ceil_div(100)
  "{problem}; the nearest are {tenths / 10}.{tenths % 10} ms apart. "
    + "Clocks that differ need --clock-offset auto, and slow cameras a larger --sync-tolerance"
}

pub fn pairing_summary(pairs: Int, frames_a: Int, frames_b: Int) -> Text {
  "Paired {pairs} of camera A's {frames_a} frames and camera B's {frames_b}.\n"
}

// `at` is the time that was asked about, if there was one.
pub fn no_bounce(at: Duration?) -> Text {
  if at is some(time) { return "found no bounce near {seconds(time)}" }
  "found no bounce; check that each track follows its own camera, and shows the ball land"
}

// Each event gets a paragraph, in order.
pub fn describe_events(events: [Event], lines: Lines, radius: Radius) -> Text {
  claim result == events.flat_map(
    event => "\n{timestamp(event)}{describe_outcome(event.outcome, lines, radius)}".bytes
  )

  var text = ""
  for event in events {
    text.add("\n{timestamp(event)}{describe_outcome(event.outcome, lines, radius)}")
  }

  text
}

fn timestamp(event: Event) -> Text { "At {seconds(event.time)}: " }

fn seconds(time: Duration) -> Text { "{time.float_seconds().to_fixed(3)} s" }

fn describe_outcome(outcome: Outcome, lines: Lines, radius: Radius) -> Text {
  // Nobody reads IN for a ball that may have been out, or OUT for one that may have been in.
  claim if result.starts_with("IN") {
    outcome is :landed(landing) and every x: Int, y: Int {
      if landing.ellipse.holds(x, y) { is_in(lines, radius, x, y) }
    }
  }

  claim if result.starts_with("OUT") {
    outcome is :landed(landing) and every x: Int, y: Int {
      if landing.ellipse.holds(x, y) { not is_in(lines, radius, x, y) }
    }
  }

  claim match outcome {
    :landed(landing) => result == describe_call(landing, lines, radius)
    :in_the_air => result.starts_with("not a bounce\n")
    :no_call(_) => result.starts_with("NO CALL\n")
  }

  match outcome {
    :landed(landing) => describe_call(landing, lines, radius)
    :in_the_air =>
      "not a bounce\n  The ball turned upward above the ground, as it does off a racket.\n"
    :no_call(reason) => "NO CALL\n  {describe_no_call(reason)}\n"
  }
}

fn describe_call(landing: Landing, lines: Lines, radius: Radius) -> Text {
  spec judged = verdict.judge(landing.ellipse, lines, radius)
  spec measured = margin.margin(lines, radius, landing.ellipse.x, landing.ellipse.y)
  spec by = measured.micrometres

  claim result.starts_with(match judged {
    :inside => "IN by ".bytes + in_millimetres(by)
    :outside => "OUT by ".bytes + in_millimetres(-by)
    :too_close => "TOO CLOSE to call (margin ".bytes
      + (if by >= 0 { "+" } else { "" }).bytes
      + in_millimetres(by)
  })

  // Every call gives the line that was measured from, and the ellipse that was judged.
  claim result.ends_with("{describe_line(measured)}{describe_place(landing)}")

  // The first letter tells the verdicts apart.
  claim result.size > 0
    and (result[0] == 'I') == (judged == :inside)
    and (result[0] == 'O') == (judged == :outside)

  ellipse = landing.ellipse
  nearest = margin.margin(lines, radius, ellipse.x, ellipse.y)
  distance = millimetres(nearest.micrometres.abs())
  headline = match verdict.judge(ellipse, lines, radius) {
    :inside => "IN by {distance}"
    :outside => "OUT by {distance}"
    :too_close =>
      "TOO CLOSE to call (margin {if nearest.micrometres < 0 { "-" } else { "+" }}{distance})"
  }

  "{headline}\n{describe_line(nearest)}{describe_place(landing)}"
}

fn describe_line(nearest: Margin) -> Text {
  corner = if nearest.corner is some(side) { ", at its corner with {side.label}" } else { "" }
  "  Line:     {nearest.line.label}{corner}\n"
}

fn describe_place(landing: Landing) -> Text {
  claim result.starts_with(
    "  Bounce:   x = ".bytes
      + in_millimetres(landing.ellipse.x)
      + ", y = ".bytes
      + in_millimetres(landing.ellipse.y)
  )
  claim result.ends_with(describe_axes(landing.ellipse.axes()))

  ellipse = landing.ellipse
  "  Bounce:   x = {millimetres(ellipse.x)}, y = {millimetres(ellipse.y)}, "
    + "from {landing.pair_count} pairs of frames\n{describe_axes(ellipse.axes())}"
}

fn describe_axes(axes: Axes) -> Text {
  (long, short) = ((axes.long / 1000.0).to_fixed(1), (axes.short / 1000.0).to_fixed(1))
  "  Ellipse:  ±{long} mm by ±{short} mm, "
    + "long axis at {axes.degrees.to_fixed(1)}° ({bounce.confidence_percent}% confidence)\n"
}

// A length to the nearest tenth of a millimetre. It keeps its sign even if it rounds to 0.
spec fn in_millimetres(micrometres: Int) -> [u8] {
  tenths = (micrometres.abs() + 50) / 100
  (if micrometres < 0 { "-" } else { "" }).bytes
    + signed_decimal(tenths / 10)
    + ".".bytes
    + signed_decimal(tenths % 10)
    + " mm".bytes
}

fn millimetres(micrometres: Int) -> Text {
  claim result == in_millimetres(micrometres)

  tenths = (micrometres.abs() + 50) / 100
  "{if micrometres < 0 { "-" } else { "" }}{tenths / 10}.{tenths % 10} mm"
}

fn describe_no_call(reason: NoCall) -> Text {
  match reason {
    :doubtful(doubt, _) => describe_doubt(doubt)
    :unseen(gap) => "The ball may have bounced between {seconds(gap.start)} and {seconds(gap.end)}, when no pair of frames shows it."
  }
}

fn describe_doubt(doubt: Doubt) -> Text {
  match doubt {
    :too_few_before => "It takes {bounce.fewest_before} good pairs of frames in the {bounce.fit_reach} before a bounce."
    :too_few_after =>
      "It takes {bounce.fewest_after} pairs of frames in the {bounce.fit_reach} after a bounce."
    :scattered =>
      "The frames don't fit a smooth flight. Check the pixels, the times and --pixel-error."
    :cameras_disagree(metres) => "The cameras' rays miss by {(metres * 1000.0).to_fixed(1)} mm. A camera may have moved, or a clock may be off."
    :no_fall => "The ball wasn't seen above the ground before this, so it may have been rolling."
    :no_rebound => "The paths down and up don't meet on the ground. Check the calibration."
    :maybe_struck => "The ball may have come off a racket or the net, without touching the ground."
    :paths_apart => "The ball doesn't leave from where it was heading. It may have been touched, or mistaken for something else."
  }
}
