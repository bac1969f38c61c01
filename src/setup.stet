// Holds the cameras and errors that a call is made with, and picks each bounce's clock error.
import ./calibration { Calibration, PixelError }
import ./pairing { Pair }
import ./triangulation { Rig }

// The standard deviation of the offset between the cameras' clocks. `given` is what was asked for,
// if anything. `give_or_take` is that of an offset that was found from the tracks.
pub data ClockError { given: Duration?, give_or_take: Duration = 0s }

// These apply unless a clock error is given.
const usual_default = 2ms
const rows_apart_default = 5ms

fn ClockError.or_default(self, fallback: Duration) -> Duration {
  max(@given else fallback, @give_or_take)
}

pub data Setup {
  first: Calibration,
  second: Calibration,
  pixel_error: PixelError,
  clock_error: ClockError,
}

// Returns the rig with which to look for bounces.
pub fn Setup.rig(self) -> Rig {
  Rig(@first, @second, @pixel_error, @clock_error.or_default(usual_default))
}

// Returns the rig with which to call a bounce, given the pair in which the ball is lowest.
pub fn Setup.rig_for_bounce(self, lowest: Pair) -> Rig {
  fallback = if @are_rows_apart(lowest) { rows_apart_default } else { usual_default }
  Rig(@first, @second, @pixel_error, @clock_error.or_default(fallback))
}

// A rolling shutter takes a picture's rows one after another. So a ball that's high in one picture
// and low in the other was seen at different times, as if the clocks were apart. This is whether
// its shares of their heights differ by more than 0.4. It doesn't divide, so whole pixels aren't
// rounded.
pub fn Setup.are_rows_apart(self, pair: Pair) -> Bool {
  (first, second) = (F64(@first.picture.height), F64(@second.picture.height))
  5.0 * (pair.first.pixel.y * second - pair.second.pixel.y * first).abs() > 2.0 * first * second
}
