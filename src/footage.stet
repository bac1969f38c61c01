// What one camera filmed.
import ./calibration { Calibration }
import ./pairing { Track }

// `track` has the frames that show the ball, and `blank_times` has the times of those that don't.
pub data Footage { camera: Calibration, track: Track, blank_times: List<Duration> = [] }

// The times of all the frames, in no order.
pub fn Footage.times(self) -> List<Duration> { @track.map(frame => frame.time) + @blank_times }
