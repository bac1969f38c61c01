// These tests run the real main on a simulated machine.
import random
import vectors { Vec3, vec3 }
import server/scenarios { CommandResult, read_file, run_command, write_file }
import ./camera { Camera }
import ./pairing { Track }
import ./scene
import ./shots { Shot }

fn marks_file(truth: [F64; 11]) -> Text {
  var rng = random.new(1)
  "mark,x,y\n"
    + scene.sight_marks(Camera.of(truth), 0.3, edit rng)
      .map(seen => "{seen.mark.label()},{seen.pixel.x.to_fixed(1)},{seen.pixel.y.to_fixed(1)}\n")
      .join("")
}

fn with_tool(steps: fn()) {
  scenarios.run(main, autostart: false, () => {
    write_file("marks.csv", marks_file(scene.left))
    steps()
  })
}

fn refusal(exit_code: u8, message: Str) -> CommandResult {
  CommandResult { exit_code, stderr: "linecall: {message}\n" }
}

const calibrate_marks = "calibrate marks.csv --width 1920 --height 1080"

test "calibrate prints a camera, or saves it" with scenarios {
  with_tool(() => {
    printed = run_command(calibrate_marks)
    expect printed.exit_code == 0
    expect printed.stderr
      == "The camera is at x = -6.99 m, y = -18.98 m, 5.99 m up, with a focal length of 1447 px.\n"
        + "The marks fit it to 0.33 px (root mean square).\n"
    expect run_command("{calibrate_marks} -o left.json") == CommandResult { stderr: printed.stderr }
    expect read_file("left.json") == printed.stdout
  })
}

test "the blank marks file is well formed, but isn't enough to calibrate from" with scenarios {
  with_tool(() => {
    blank = run_command("marks").stdout
    expect blank.starts_with("mark,x,y\nfar-baseline/centre,,\n") and blank.lines().size == 17
    write_file("marks.csv", blank)
    expect run_command("{calibrate_marks} -o left.json") == refusal(
      1,
      "it takes at least 6 marks, with 2 or more on each of two lines across the court",
    )
    expect read_file("left.json") is none
  })
}

test "calibrate refuses bad input, and never overwrites its marks" with scenarios {
  with_tool(() => {
    expect run_command("{calibrate_marks} -o ./marks.csv")
      == refusal(2, "--out would overwrite the marks")
    expect run_command("calibrate none.csv --width 9 --height 9")
      == refusal(2, "none.csv: no such file or folder")
    expect run_command("calibrate marks.csv --width 9 --height 9")
      == refusal(2, "marks.csv: line 2: the pixel is outside the 9 x 9 picture")
    expect run_command("{calibrate_marks} --pixel-error 0").exit_code == 2
    expect run_command("{calibrate_marks} -o none/left.json").exit_code == 3
  })
}

fn track_file(track: Track) -> Text {
  rows = track.map(
    frame => "{frame.time.float_seconds()},{frame.pixel.x.to_fixed(2)},{frame.pixel.y.to_fixed(2)}\n"
  )
  "time,x,y\n" + rows.join("")
}

fn write_cameras_and_tracks(a: Track, b: Track) {
  write_file("a.json", formats.write_camera(scene.calibrated(scene.left, 0.3, 1)))
  write_file("b.json", formats.write_camera(scene.calibrated(scene.right, 0.3, 2)))
  write_file("a.csv", track_file(a))
  write_file("b.csv", track_file(b))
}

// Writes both cameras' files for a drive that touches down at (x, y), or turns that far above it.
fn write_drive(x: F64, y: F64, height: F64 = 0.0, until: Duration = 1s) {
  shot = Shot(x, y, vec3(4.0, -22.0, -6.0))
  var rng = random.new(1)
  (a, b) = shots.film(t => shot.at(t) + vec3(0.0, 0.0, height), edit rng)
  write_cameras_and_tracks(a.filter(frame => frame.time < until), b)
}

fn run_call(options: Str) -> CommandResult {
  run_command("call a.json a.csv b.json b.csv --pixel-error 0.5 {options}")
}

fn headline(options: Str) -> Text { run_call(options).stdout.lines()[2] }

// The scene's cameras keep perfect time.
const locked = "--clock-error 0ms"

// The footprint's edge is really 1.5 mm outside the line.
test "a close call is flagged, with its ellipse" with scenarios {
  with_tool(() => {
    write_drive(1.0, -11.92)
    stdout = """
      Paired 66 of camera A's 66 frames and camera B's 66.

      At 0.300 s: TOO CLOSE to call (margin -5.0 mm)
        Line:     near-baseline
        Bounce:   x = 1004.0 mm, y = -11923.5 mm, from 24 pairs of frames
        Ellipse:  ±38.2 mm by ±9.0 mm, long axis at -80.5° (99% confidence)

      """
    expect run_call("--lines singles {locked}") == CommandResult { stdout }
  })
}

// The true margins are 118.5, -181.5, -5,366.5 and -201.5 mm, and the ellipse is ±38 mm long.
test "a clear call is in or out, by the lines and the footprint that were chosen" with scenarios {
  with_tool(() => {
    write_drive(4.33, -11.8)
    expect headline("--lines doubles {locked}") == "At 0.301 s: IN by 100.2 mm"
    expect headline("--lines singles {locked}") == "At 0.301 s: OUT by 188.0 mm"
    expect headline("--lines near-service {locked}") == "At 0.301 s: OUT by 5384.8 mm"
    expect headline("--lines singles --contact-radius 13.5 {locked}")
      == "At 0.301 s: OUT by 208.0 mm"
  })
}

test "the clock error is 2 ms unless it's given" with scenarios {
  with_tool(() => {
    write_drive(4.33, -11.8)
    expect run_call("--lines doubles") == run_call("--lines doubles --clock-error 2ms")
    expect headline("--lines doubles") == "At 0.301 s: TOO CLOSE to call (margin +88.4 mm)"
  })
}

test "frames that are out of sync get no call, whatever the clock error" with scenarios {
  with_tool(() => {
    write_drive(1.0, -11.0)
    option = each("", locked, "--clock-error 5ms")
    expect run_call("--lines singles --sync-tolerance 1ms {option}").exit_code == 0
    expect run_call("--lines singles --sync-tolerance 999us {option}")
      == refusal(1, "no two frames are within the sync tolerance of 0.999ms")
  })
}

test "a volley, a track that's cut short, or tracks that are swapped get no call" with scenarios {
  with_tool(() => {
    write_drive(1.0, -11.0, height: 0.2)
    expect headline("--lines singles") == "At 0.306 s: not a bounce"
    expect run_call("--lines singles").exit_code == 1

    write_drive(1.0, -11.0, until: 300ms)
    expect run_call("--lines singles") == CommandResult {
      exit_code: 1,
      stdout: "Paired 36 of camera A's 36 frames and camera B's 66.\n\nAt 0.298 s: NO CALL\n"
        + "  It takes 2 pairs of frames in the 200ms after a bounce.\n",
      stderr: "linecall: a bounce couldn't be called\n",
    }

    write_drive(1.0, -11.0)
    swapped = run_command("call a.json b.csv b.json a.csv --lines singles")
    expect swapped.exit_code == 1 and not swapped.stdout.contains("Bounce:")
  })
}

// A winner that lands well in at 0.3 s, and bounces again behind the baseline at 1.22 s.
fn winner(seconds: F64) -> Vec3<F64> {
  (from, y, speed, climb) = if seconds < 0.3 {
    (0.3, -8.0, 8.0, -6.0)
  } else if seconds < 1.22 {
    (0.3, -8.0, 5.5, 4.508)
  } else {
    (1.22, -13.06, 4.0, 3.4)
  }

  t = seconds - from
  vec3(1.0, y - speed * t, 0.0335 + (climb - 4.9 * t) * t)
}

test "a bounce that one camera missed isn't passed over for the next one" with scenarios {
  with_tool(() => {
    var rng = random.new(1)
    times = scene.frame_times(180, 120)
    a = scene.film(scene.left, times, 0.5, edit rng, winner)
    b = scene.film(scene.right, times, 0.5, edit rng, winner)

    // The tracker leaves the frames out, or writes 0,0 for them.
    stand_in: vectors.Vec2<F64>? = each(none, vectors.vec2(0.0, 0.0))
    blocked = a.filter_map(frame => if 175ms < frame.time < 450ms {
      pairing.Frame { ..frame, pixel: try stand_in }
    } else {
      frame
    })

    write_cameras_and_tracks(blocked, b)
    (option, second_bounce) = each((locked, "1.221"), ("", "1.220"))
    result = run_call("--lines singles {option}")
    expect result.exit_code == 1
    expect result.stdout.lines()[2..4].join("\n")
      == "At 0.313 s: NO CALL\n"
        + "  The ball may have bounced between 0.175 s and 0.450 s, when no pair of frames shows it."
    expect result.stdout.lines()[5].starts_with("At {second_bounce} s: OUT by ")
  })
}

test "a serve into one of two boxes that were both named isn't called out" with scenarios {
  with_tool(() => {
    write_drive(2.0, -4.0)
    expect headline("--lines near-deuce").contains("IN by")
    expect run_call("--lines near-deuce,near-ad") == refusal(
      2,
      "--lines takes only one area, since the ball has to be inside all that it names",
    )
  })
}

test "call refuses bad options and files" with scenarios {
  with_tool(() => {
    write_drive(1.0, -11.0)
    expect run_call("--lines tramline").stderr
      .starts_with("linecall: --lines takes these names: singles, doubles,")
    for options in [
      "",
      "--lines tramline",
      "--lines singles --sync-tolerance -1ms",
      "--lines singles --contact-radius 101",
    ] {
      expect run_call(options) is CommandResult { exit_code: 2, stdout: "", .. }
    }

    expect run_command("call a.csv a.json b.json b.csv --lines singles").stderr
      .starts_with("linecall: a.csv: not a camera file: ")
    write_file("b.csv", "time,x,y\n1,2\n")
    expect run_call("--lines singles")
      == refusal(2, "b.csv: a row has a different number of cells than the header, on line 2")
  })
}
