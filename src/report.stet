// Puts results into words.
import ./bounce { Doubt, Event, Landing }
import ./calibration { Calibrated }
import ./camera { Camera }
import ./court { Lines }
import ./margin
import ./verdict { Radius }

pub fn calibration_summary(found: Calibrated) -> Text {
  Camera { pose, lens } = Camera.of(found.calibration.parameters)
  "The camera is at x = {pose.at.x.to_fixed(2)} m, y = {pose.at.y.to_fixed(2)} m, "
    + "{pose.at.z.to_fixed(2)} m up, with a focal length of {lens.focal.to_fixed(0)} px.\n"
    + "The marks fit it to {found.rms_pixels.to_fixed(2)} px (root mean square)."
}

pub fn calibration_problem(problem: calibration.Problem) -> Text {
  match problem {
    :too_few_marks =>
      "it takes at least 6 marks, with 2 or more on each of two lines across the court"
    :no_camera_fits => "the marks don't determine a camera"
    :mirrored =>
      "the marks show the court's mirror image; left and right are as seen from the near end"
    :marks_disagree(worst, pixels) => "the marks disagree by far more than --pixel-error; the worst is {worst.label()}, by {pixels.to_fixed(1)} px"
  }
}

pub fn describe_event(event: Event, lines: Lines, radius: Radius) -> Text {
  time = "At {event.time.float_seconds().to_fixed(3)} s"
  match event.outcome {
    :landed(landing) => "{time}: {describe_call(landing, lines, radius)}"
    :doubtful(:in_the_air) => "{time}: not a bounce\n  {describe_doubt(:in_the_air)}\n"
    :doubtful(doubt) => "{time}: NO CALL\n  {describe_doubt(doubt)}\n"
  }
}

fn describe_call(landing: Landing, lines: Lines, radius: Radius) -> Text {
  ellipse = landing.ellipse
  nearest = margin.margin(lines, radius, ellipse.x, ellipse.y)
  distance = millimetres(F64(nearest.micrometres.abs()))
  headline = match verdict.judge(ellipse, lines, radius) {
    :inside => "IN by {distance}"
    :outside => "OUT by {distance}"
    :too_close =>
      "TOO CLOSE to call (margin {if nearest.micrometres < 0 { "-" } else { "+" }}{distance})"
  }

  corner = if nearest.corner is some(side) { ", at its corner with {side.label}" } else { "" }
  axes = ellipse.axes()
  """
    {headline}
      Line:     {nearest.line.label}{corner}
      Bounce:   x = {millimetres(F64(ellipse.x))}, y = {millimetres(F64(ellipse.y))}, from {landing.pair_count} pairs of frames
      Ellipse:  ±{millimetres(axes.long)} by ±{millimetres(axes.short)}, long axis at {axes.degrees.to_fixed(1)}° ({bounce.confidence_percent}% confidence)

    """
}

fn millimetres(micrometres: F64) -> Text { "{(micrometres / 1000.0).to_fixed(1)} mm" }

fn describe_doubt(doubt: Doubt) -> Text {
  match doubt {
    :in_the_air => "The ball turned upward above the ground, as it does off a racket."
    :too_few_before =>
      "It takes {bounce.fewest_before} good pairs of frames in the {bounce.window} before a bounce."
    :too_few_after =>
      "It takes {bounce.fewest_after} pairs of frames in the {bounce.window} after a bounce."
    :scattered =>
      "The frames don't fit a smooth flight. Check the pixels, the times and --pixel-error."
    :cameras_disagree(metres) => "The cameras' rays miss by {millimetres(metres * 1e6)}. A camera may have moved, or a clock may be off."
    :no_rebound => "The paths down and up don't meet on the ground. Check the calibration."
  }
}
