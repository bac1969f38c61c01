// The commands: reads their files, and prints their results.
import cli
import io
import system
import time
import ./calibration { Picture, PixelError, Pixels }
import ./court
import ./dispute
import ./footage { Footage }
import ./formats
import ./listing { Event }
import ./pairing { Pair }
import ./placement
import ./report
import ./setup { ClockError, Setup }
import ./sync { Offset }
import ./verdict { Radius }

// Calls a tennis ball in or out from the pictures of two calibrated cameras.
type Command =
  | marks                                         // print a marks file to fill in
  | calibrate(marks: cli.File, CalibrateOptions)  // work out a camera from the court's marks
  // tell from fresh marks whether a camera has moved
  | check(camera: cli.File, marks: cli.File, CheckOptions)
  // find how far camera B's clock is ahead of camera A's
  | sync(camera_a: cli.File, track_a: cli.File, camera_b: cli.File, track_b: cli.File, SyncOptions)
  // call each bounce in the two cameras' tracks
  | call(camera_a: cli.File, track_a: cli.File, camera_b: cli.File, track_b: cli.File, CallOptions)

data CalibrateOptions {
  width: Pixels,                  // of the camera's picture, in pixels
  height: Pixels,                 // of the camera's picture, in pixels
  pixel_error: PixelError = 1.0,  // the standard deviation of a mark's x or y
  out: cli.File?,                 // where to save the camera, in place of printing it
}

data CheckOptions {
  pixel_error: PixelError = 1.0,  // the standard deviation of a mark's x or y
}

data SyncOptions {
  pixel_error: PixelError = 1.0,  // the standard deviation of the ball's x or y
}

data CallOptions {
  // an area or lines, with commas between, such as singles, far-deuce or near-baseline
  lines: Text,
  // show only what's within half a second of this time on A's clock, such as 12.3s or 998ms
  at: ClockTime?,
  sync_tolerance: Span = 5ms,     // the most that two paired frames' timestamps may differ by
  pixel_error: PixelError = 1.0,  // the standard deviation of the ball's x or y
  // how far B's clock is ahead of A's, such as 1.234s or -250ms, or auto to find that as sync does
  clock_offset: ClockOffset = :given(0s),
  // the standard deviation of the offset between the cameras' clocks. If it isn't given, it's 2ms,
  // or 5ms for a bounce that's high in one picture and low in the other
  clock_error: Span?,
  contact_radius: ContactRadius = 33.5,  // the radius of the ball's footprint, in millimetres
}

type Span = Duration where it >= 0s, "can't be negative"
type ContactRadius = F64 where 0.0 <= it <= 100.0, "must be from 0 to 100"

type ClockOffset = auto | given(Duration)

ClockOffset is Shown {
  fn text(self) -> Text {
    if self is :given(offset) { "{offset}" } else { "auto" }
  }
}

ClockOffset is FromText {
  misfit = "must be auto, or a length of time such as 1.234s or -250ms"

  fn read(text: Str) -> ClockOffset? {
    if text == "auto" { :auto } else { :given(try time.parse_duration(text)) }
  }
}

data ClockTime { time: Duration }

ClockTime is Shown {
  fn text(self) -> Text { "{@time}" }
}

ClockTime is FromText {
  misfit = "must be a time with its unit, such as 12.3s or 998ms"

  fn read(text: Str) -> ClockTime? {
    if text.to_int() is not none { return none }  // parse_duration would take a bare 0.
    ClockTime { time: try time.parse_duration(text) }
  }
}

Command is cli.Cli

CallOptions is cli.Cli {
  lines as "--lines NAMES", at as "--at TIME", clock_offset as "--clock-offset TIME"
}

CalibrateOptions is cli.Cli { out as "-o --out FILE" }

// Why a run stopped early.
data Stop { exit_code: u8, message: Text }

const no_result: u8 = 1
const bad_input: u8 = 2
const output_lost: u8 = 3

fn load<T: Owned>(file: cli.File, parse: fn(Str) -> T fails formats.Invalid) -> T {
  text = io.read_text(file.path()) catch e {
    fail Stop { exit_code: bad_input, message: "{e.unquoted()}" }
  }

  parse(text) catch e {
    fail Stop { exit_code: bad_input, message: "{file.text()}: {e.message}" }
  }
}

fn write_result(out: Path?, text: Str) {
  claim if succeeds and out is none { io.printed() == text.bytes }

  io.save_or_print(out, add => add(text)) catch e {
    fail Stop { exit_code: output_lost, message: "{e.unquoted()}" }
  }
}

fn calibrate(marks_file: cli.File, options: CalibrateOptions) {
  picture = Picture { width: options.width, height: options.height }
  seen_marks = load(marks_file, text => formats.read_marks(text, picture))
  if options.out is some(out) {
    is_input = io.is_same_file(out.path(), marks_file.path()) catch e {
      fail Stop { exit_code: output_lost, message: "{e.unquoted()}" }
    }

    if is_input {
      fail Stop { exit_code: bad_input, message: "--out would overwrite the marks" }
    }
  }

  found = calibration.calibrate(picture, seen_marks, options.pixel_error) catch problem {
    fail Stop { exit_code: no_result, message: report.calibration_problem(problem) }
  }

  write_result(options.out?.path(), formats.write_camera(found.calibration))
  io.print_error(report.calibration_summary(found))
}

fn check(camera_file: cli.File, marks_file: cli.File, options: CheckOptions) {
  // It prints once: what was found with the pixel error that was asked for. It saves nothing.
  claim never uses Stdout except [write_result]
  claim never uses files except [files.read, write_result]
  claim write_result.calls.size <= 1
  claim before write_result(out, text) {
    out is none and any placement.check(_, _, pixel_error) returned found {
      pixel_error == options.pixel_error and text == report.describe_placement(found)
    }
  }

  // It succeeds only if that was printed, and the camera is in place.
  claim if succeeds {
    write_result returned _ and every placement.check(_, _, _) returned found { found.is_in_place }
  }

  saved = load(camera_file, formats.read_camera)
  seen_marks = load(marks_file, text => formats.read_marks(text, saved.picture))
  found = placement.check(saved, seen_marks, options.pixel_error) catch problem {
    fail Stop { exit_code: bad_input, message: report.placement_problem(problem) }
  }

  write_result(none, report.describe_placement(found))
  if not found.is_in_place {
    fail Stop { exit_code: no_result, message: "calibrate the camera again, since it has moved" }
  }
}

data Source { camera: cli.File, track: cli.File }

fn Source.load(self) -> Footage {
  camera = load(@camera, formats.read_camera)
  load(@track, text => formats.read_track(text, camera))
}

fn print_offset(a: Footage, b: Footage, pixel_error: PixelError) -> Offset {
  claim if succeeds {
    write_result(none, report.describe_offset(result)) returned _
  }

  found = sync.find(a, b, pixel_error) catch problem {
    fail Stop { exit_code: no_result, message: report.sync_problem(problem) }
  }

  write_result(none, report.describe_offset(found))
  found
}

fn synchronize(a: Source, b: Source, options: SyncOptions) {
  // It prints once: what was found with the pixel error that was asked for. It saves nothing.
  claim never uses Stdout except [write_result]
  claim never uses files except [files.read, write_result]
  claim write_result.calls.size <= 1
  claim before write_result(out, text) {
    out is none and any sync.find(_, _, pixel_error) returned found {
      pixel_error == options.pixel_error and text == report.describe_offset(found)
    }
  }

  claim if succeeds { write_result returned _ }

  _ = print_offset(a.load(), b.load(), options.pixel_error)
}

fn CallOptions.radius(self) -> Radius {
  (@contact_radius * 1000.0).round().to_int() else panic("it's in range")
}

fn call(a: Source, b: Source, options: CallOptions) {
  // Only frames that are within the tolerance that was asked for are triangulated.
  claim before pairing.pair_frames(_, _, tolerance) { tolerance == options.sync_tolerance }
  claim before listing.find_events(_, pairs, _) {
    every pair in pairs {
      pairing.are_in_sync(pair.first, pair.second, options.sync_tolerance)
    }
  }

  // Those frames' times are corrected ones. With auto, the offset and the clock error are from what
  // was printed, and there's no call without that.
  claim before pairing.pair_frames(_, track_b, _) {
    any pairing.corrected(_, _) returned moved { identical(moved, track_b) }
  }

  claim before pairing.corrected(_, offset) {
    match options.clock_offset {
      :given(given) => offset == given
      :auto => any print_offset(_, _, _) returned found { offset == found.ahead_ms * 1ms }
    }
  }

  claim before listing.find_events(_, pairs, _) {
    any pairing.pair_frames(_, _, _) returned paired { identical(paired, pairs) }
  }

  claim before listing.find_events(setup, _, _) {
    setup.clock_error.given == options.clock_error and match options.clock_offset {
      :given(_) => setup.clock_error.give_or_take == 0s
      :auto => any print_offset(_, _, _) returned found {
        setup.clock_error.give_or_take == found.give_or_take_ms * 1ms
      }
    }
  }

  // What's shown is picked from all that was found, by the time that was asked for.
  claim before dispute.shown(events, at) {
    at == options.at?.time
      and any listing.find_events(_, _, _) returned found { identical(found, events) }
  }

  // It prints once, after the offset if that's auto: what was picked, as judged by the lines and
  // the footprint that were asked for.
  claim never uses Stdout except [write_result]
  claim write_result.calls.size <= if options.clock_offset is :auto { 2 } else { 1 }
  claim before write_result(out, text) {
    out is none
      and if listing.find_events never called {
        options.clock_offset is :auto and any sync.find(_, _, pixel_error) returned found {
          pixel_error == options.pixel_error and text == report.describe_offset(found)
        }
      } else {
        any court.parse_lines(names) returned lines {
          names == options.lines and any dispute.shown(_, _) returned events {
            any report.pairing_summary(_, _, _) returned summary {
              text == summary + report.describe_events(events, lines, options.radius())
            }
          }
        }
      }
  }

  // It succeeds only if that was printed, and has a call, and no bounce in it went without one.
  claim if succeeds {
    write_result.calls.size == (if options.clock_offset is :auto { 2 } else { 1 })
      and last write_result returned _
      and every dispute.shown(_, _) returned events {
        events.any(event => event.outcome is :landed(_))
          and every event in events { event.outcome is :landed(_) | :in_the_air }
      }
  }

  lines = court.parse_lines(options.lines) catch problem {
    fail Stop { exit_code: bad_input, message: report.lines_problem(problem) }
  }

  (first, second) = (a.load(), b.load())
  clocks = compare_clocks(first, second, options)
  pairs = pair_up(first, second, clocks.offset, options.sync_tolerance)
  filmed =
    pairing.period_filmed(first.times(), second.times(), clocks.offset) else panic("there's a pair")
  setup = Setup {
    first: first.camera,
    second: second.camera,
    pixel_error: options.pixel_error,
    clock_error: clocks.error,
  }

  events = dispute.shown(listing.find_events(setup, pairs, filmed), options.at?.time)
  summary = report.pairing_summary(pairs.size, first.track.size, second.track.size)
  write_result(none, summary + report.describe_events(events, lines, options.radius()))
  check_all_called(events, options.at?.time)
}

// `offset` is how far camera B's clock is ahead of camera A's.
data Clocks { offset: Duration, error: ClockError }

// With auto, this finds the offset and prints it.
fn compare_clocks(a: Footage, b: Footage, options: CallOptions) -> Clocks {
  match options.clock_offset {
    :given(offset) => Clocks { offset, error: ClockError { given: options.clock_error } }
    :auto => {
      found = print_offset(a, b, options.pixel_error)
      Clocks {
        offset: found.ahead_ms * 1ms,
        error: ClockError { given: options.clock_error, give_or_take: found.give_or_take_ms * 1ms },
      }
    }
  }
}

// Puts B's frames on A's clock, and pairs them. Fails if there are no pairs.
fn pair_up(a: Footage, b: Footage, offset: Duration, tolerance: Duration) -> List<Pair> {
  track_b = pairing.corrected(b.track, offset) else fail Stop {
    exit_code: bad_input,
    message: "the clock offset puts camera B's times out of range",
  }

  pairs = pairing.pair_frames(a.track, track_b, tolerance)
  if pairs.is_empty() {
    nearest = pairing.nearest_gap(a.track, track_b)
    fail Stop { exit_code: no_result, message: report.pairing_problem(tolerance, nearest) }
  }

  pairs
}

// Fails unless what was shown has a call, and no NO CALL.
fn check_all_called(events: [Event], at: Duration?) {
  if events.any(event => event.outcome is :no_call(_)) {
    fail Stop { exit_code: no_result, message: "a bounce couldn't be called" }
  }

  if not events.any(event => event.outcome is :landed(_)) {
    fail Stop { exit_code: no_result, message: report.no_bounce(at) }
  }
}

fn run(command: Command) {
  match command {
    :marks => write_result(none, formats.blank_marks())
    :calibrate(marks_file, options) => calibrate(marks_file, options)
    :check(camera_file, marks_file, options) => check(camera_file, marks_file, options)
    :sync(camera_a, track_a, camera_b, track_b, options) => synchronize(
      Source { camera: camera_a, track: track_a },
      Source { camera: camera_b, track: track_b },
      options,
    )
    :call(camera_a, track_a, camera_b, track_b, options) => call(
      Source { camera: camera_a, track: track_a },
      Source { camera: camera_b, track: track_b },
      options,
    )
  }
}

fn main() -> u8 {
  command = cli.read<Command>("linecall") catch e { return cli.report(e) }
  run(command) catch stop {
    return io.report(stop.exit_code, "linecall: {system.unquoted_line(stop.message)}")
  }

  0
}
