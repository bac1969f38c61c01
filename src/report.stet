// Puts results into words.
import ./calibration { Calibrated }
import ./camera { Camera }

pub fn calibration_summary(found: Calibrated) -> Text {
  Camera { pose, lens } = Camera.of(found.calibration.parameters)
  "The camera is at x = {pose.at.x.to_fixed(2)} m, y = {pose.at.y.to_fixed(2)} m, "
    + "{pose.at.z.to_fixed(2)} m up, with a focal length of {lens.focal.to_fixed(0)} px.\n"
    + "The marks fit it to {found.rms_pixels.to_fixed(2)} px (root mean square)."
}

pub fn calibration_problem(problem: calibration.Problem) -> Text {
  match problem {
    :too_few_marks =>
      "it takes at least 6 marks, with 2 or more on each of two lines across the court"
    :no_camera_fits => "the marks don't determine a camera"
    :mirrored =>
      "the marks show the court's mirror image; left and right are as seen from the near end"
    :marks_disagree(worst, pixels) => "the marks disagree by far more than --pixel-error; the worst is {worst.label()}, by {pixels.to_fixed(1)} px"
  }
}
