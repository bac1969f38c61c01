// The commands: reads their files, and prints their results.
import cli
import io
import system
import ./calibration { Picture, PixelError, Pixels }
import ./formats
import ./report

// Calls a tennis ball in or out from the pictures of two calibrated cameras.
type Command =
  | marks                                         // print a marks file to fill in
  | calibrate(marks: cli.File, CalibrateOptions)  // work out a camera from the court's marks

data CalibrateOptions {
  width: Pixels,                  // of the camera's picture, in pixels
  height: Pixels,                 // of the camera's picture, in pixels
  pixel_error: PixelError = 1.0,  // the standard deviation of a mark's x or y
  out: cli.File?,                 // where to save the camera, in place of printing it
}

Command is cli.Cli
CalibrateOptions is cli.Cli { out as "-o --out FILE" }

// Why a run stopped early.
data Stop { exit_code: u8, message: Text }

const no_result: u8 = 1
const bad_input: u8 = 2
const output_lost: u8 = 3

fn load<T: Owned>(file: cli.File, parse: fn(Str) -> T fails formats.Invalid) -> T {
  text = io.read_text(file.path()) catch e {
    fail Stop { exit_code: bad_input, message: "{e.unquoted()}" }
  }

  parse(text) catch e {
    fail Stop { exit_code: bad_input, message: "{file.text()}: {e.message}" }
  }
}

fn write_result(out: Path?, text: Str) {
  io.save_or_print(out, add => add(text)) catch e {
    fail Stop { exit_code: output_lost, message: "{e.unquoted()}" }
  }
}

fn calibrate(marks_file: cli.File, options: CalibrateOptions) {
  picture = Picture { width: options.width, height: options.height }
  sightings = load(marks_file, text => formats.read_marks(text, picture))
  if options.out is some(out) {
    is_input = io.is_same_file(out.path(), marks_file.path()) catch e {
      fail Stop { exit_code: output_lost, message: "{e.unquoted()}" }
    }

    if is_input {
      fail Stop { exit_code: bad_input, message: "--out would overwrite the marks" }
    }
  }

  found = calibration.calibrate(picture, sightings, options.pixel_error) catch problem {
    fail Stop { exit_code: no_result, message: report.calibration_problem(problem) }
  }

  write_result(options.out?.path(), formats.write_camera(found.calibration))
  io.print_error(report.calibration_summary(found))
}

fn run(command: Command) {
  match command {
    :marks => write_result(none, formats.blank_marks())
    :calibrate(marks_file, options) => calibrate(marks_file, options)
  }
}

fn main() -> u8 {
  command = cli.read<Command>("linecall") catch e { return cli.report(e) }
  run(command) catch stop {
    return io.report(stop.exit_code, "linecall: {system.unquoted_line(stop.message)}")
  }

  0
}
