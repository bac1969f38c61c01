import vectors { vec2 }
import ./calibration { Picture }
import ./pairing { Frame }
import ./scene

// The second picture is twice as tall as the first, which has 1,080 rows.
fn clock_error_for(
  first_y: Int,
  second_y: Int,
  clock_error: ClockError = ClockError { given: none },
) -> Duration {
  tall = Calibration { ..scene.exact(scene.right), picture: Picture { width: 1920, height: 2160 } }
  setup = Setup { first: scene.exact(scene.left), second: tall, pixel_error: 0.5, clock_error }
  a = Frame { time: 0s, pixel: vec2(9.0, F64(first_y)) }
  b = Frame { time: 0s, pixel: vec2(9.0, F64(second_y)) }
  setup.rig_for_bounce(pairing.pair_frames([a], [b], 0s)[0]).clock_error
}

test "the clock error is raised if the ball's shares of the pictures' heights differ by over 0.4" {
  y = each(0, 162, 333, 600)
  expect clock_error_for(y, 2 * y) == 2ms
  expect clock_error_for(y + 432, 2 * y) == 2ms and clock_error_for(y, 2 * y + 864) == 2ms
  expect clock_error_for(y + 433, 2 * y) == 5ms and clock_error_for(y, 2 * y + 865) == 5ms
  expect clock_error_for(y + 433, 2 * y, ClockError { given: none, give_or_take: 7ms }) == 7ms
}

test "a clock error that's given is used for every bounce, unless the give or take is larger" {
  y = each(0, 433)
  expect clock_error_for(y, 0, ClockError { given: 0s }) == 0s
  expect clock_error_for(y, 0, ClockError { given: 3ms, give_or_take: 1ms }) == 3ms
  expect clock_error_for(y, 0, ClockError { given: 0s, give_or_take: 1ms }) == 1ms
}
