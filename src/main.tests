// These tests run the real main on a simulated machine.
import random
import vectors { Vec3, vec3 }
import server/scenarios { CommandResult, read_file, run_command, write_file }
import ./camera { Camera }
import ./pairing { Frame, Track }
import ./points { later }
import ./scene
import ./shots { Shot }

fn marks_file(truth: [F64; 11]) -> Text {
  var rng = random.new(1)
  "mark,x,y\n"
    + scene.sight_marks(Camera.of(truth), 0.3, edit rng)
      .map(seen => "{seen.mark.label()},{seen.pixel.x.to_fixed(1)},{seen.pixel.y.to_fixed(1)}\n")
      .join("")
}

fn with_tool(steps: fn()) {
  scenarios.run(main, autostart: false, () => {
    write_file("marks.csv", marks_file(scene.left))
    steps()
  })
}

fn refusal(exit_code: u8, message: Str) -> CommandResult {
  CommandResult { exit_code, stderr: "linecall: {message}\n" }
}

const calibrate_marks = "calibrate marks.csv --width 1920 --height 1080"

test "calibrate prints a camera, or saves it" with scenarios {
  with_tool(() => {
    printed = run_command(calibrate_marks)
    expect printed.exit_code == 0
    expect printed.stderr
      == "The camera is at x = -6.99 m, y = -18.98 m, 5.99 m up, with a focal length of 1447 px.\n"
        + "The marks fit it to 0.33 px (root mean square).\n"
    expect run_command("{calibrate_marks} -o left.json") == CommandResult { stderr: printed.stderr }
    expect read_file("left.json") == printed.stdout
  })
}

test "the blank marks file is well formed, but isn't enough to calibrate from" with scenarios {
  with_tool(() => {
    blank = run_command("marks").stdout
    expect blank.starts_with("mark,x,y\nfar-baseline/centre,,\n") and blank.lines().size == 17
    write_file("marks.csv", blank)
    expect run_command("{calibrate_marks} -o left.json") == refusal(
      1,
      "it takes at least 6 marks, with 2 or more on each of two lines across the court",
    )
    expect read_file("left.json") is none
  })
}

test "calibrate refuses bad input, and never overwrites its marks" with scenarios {
  with_tool(() => {
    expect run_command("{calibrate_marks} -o ./marks.csv")
      == refusal(2, "--out would overwrite the marks")
    expect run_command("calibrate none.csv --width 9 --height 9")
      == refusal(2, "none.csv: no such file or folder")
    expect run_command("calibrate marks.csv --width 9 --height 9")
      == refusal(2, "marks.csv: line 2: the pixel is outside the 9 x 9 picture")
    expect run_command("{calibrate_marks} --pixel-error 0").exit_code == 2
    expect run_command("{calibrate_marks} -o none/left.json").exit_code == 3
  })
}

// The example's left camera, as it's calibrated.
const example_left = [
  -7.025420101247677, -19.02599999005174, 6.024008489226607, 41.190971385828966, 29.10822212417715,
  0.25221423253351355, 1454.661756984659, 970.2203890899145, 526.7182826183795,
  -0.06645526492732909, 0.01804480449280747,
]

const example_left_marks: Str = embed "../example/left-marks.csv"

fn run_check(marks: [Str], options: Str = "", camera: [F64; 11] = example_left) -> CommandResult {
  write_file("camera.json", formats.write_camera(scene.exact(camera)))
  write_file("marks.csv", "mark,x,y\n" + marks.join("\n"))
  run_command("check camera.json marks.csv {options}")
}

const from_expected = "px from where the camera expects them (root mean square).\n"

fn in_place(count: Int, pixels: Str) -> CommandResult {
  CommandResult { stdout: "IN PLACE: {count} marks are {pixels} {from_expected}" }
}

fn moved(count: Int, pixels: Str) -> CommandResult {
  CommandResult {
    ..refusal(1, "calibrate the camera again, since it has moved"),
    stdout: "MOVED: {count} marks are {pixels} {from_expected}",
  }
}

test "check says whether the camera has moved" with scenarios {
  with_tool(() => {
    expect run_check(example_left_marks.lines()[1..], "--pixel-error 0.5") == in_place(14, "0.52")
    expect run_check([
      "near-service/centre,689.05,368.31",
      "near-baseline/left-singles,584.97,786.82",
      "near-baseline/centre,1048.34,571.95",
      "near-baseline/right-singles,1356.27,429.33",
    ]) == moved(4, "7.41")
  })
}

const slightly_low: [Str; 4] = [
  "near-baseline/left-doubles,372.26,889.57",
  "near-baseline/left-singles,578.97,793.52",
  "near-baseline/centre,1042.34,578.65",
  "near-baseline/right-singles,1350.27,436.03",
]

test "check's limit follows the pixel error, which is 1 unless it's given" with scenarios {
  with_tool(() => {
    expect run_check(slightly_low) == in_place(4, "2.26")
    expect run_check(slightly_low, "--pixel-error 0.5") == moved(4, "2.26")
  })
}

test "check decides before it rounds" with scenarios {
  with_tool(() => {
    var rng = random.new(1)
    exact = scene.sight_marks(Camera.of(example_left), 0.0, edit rng)
    (offset, expected) = each((2.499, in_place(14, "2.50")), (2.501, moved(14, "2.50")))
    rows = exact.map(seen => "{seen.mark.label()},{seen.pixel.x + offset},{seen.pixel.y}")
    expect run_check(rows.map(row => row[..])) == expected
  })
}

test "check refuses too few marks, and one that's behind the camera" with scenarios {
  with_tool(() => {
    expect run_check([
      "near-service/centre,683.05,372.81",
      "near-baseline/left-singles,578.97,791.32",
      "near-baseline/centre,1042.34,576.45",
      "near-baseline/right-singles,,",
    ]) == refusal(2, "it takes at least 4 marks")

    by_the_net_post = [
      -6.967484427362511, -0.023706470959324225, 2.4950834310676586, -217.71584707539307,
      12.9596664045515, -0.100279158308751, 1192.9439507352167, 978.0954221688437,
      539.7613476233304, -0.015986020754175632, 0.006033484103601317,
    ]
    marks = [
      "near-service/centre,778.69,582.95",
      "near-service/left-singles,1251.41,690.20",
      "near-service/right-singles,498.74,518.76",
      "near-baseline/centre,1128.13,484.94",
      "near-baseline/left-singles,1499.58,532.54",
      "near-baseline/right-singles,867.50,452.71",
      "near-baseline/left-doubles,1660.41,552.30",
      "near-baseline/right-doubles,797.29,444.18",
      "far-baseline/left-singles,900.00,100.00",
    ]
    expect run_check(marks, camera: by_the_net_post)
      == refusal(2, "far-baseline/left-singles would be behind the camera")
    expect run_check(marks[..8], camera: by_the_net_post).exit_code == 0
  })
}

test "check refuses bad options and files" with scenarios {
  with_tool(() => {
    expect run_check(slightly_low, "--pixel-error 0")
      is CommandResult { exit_code: 2, stdout: "", .. }
    expect run_check(["near-service/centre,1921,500"])
      == refusal(2, "marks.csv: line 2: the pixel is outside the 1920 x 1080 picture")
    expect run_check([slightly_low[0]; 4])
      == refusal(2, "marks.csv: line 3: near-baseline/left-doubles is given twice")
    expect run_command("check camera.json none.csv")
      == refusal(2, "none.csv: no such file or folder")
    expect run_command("check marks.csv camera.json").stderr
      .starts_with("linecall: marks.csv: not a camera file: ")
  })
}

fn track_file(track: Track) -> Text {
  rows = track.map(
    frame => "{frame.time.float_seconds()},{frame.pixel.x.to_fixed(2)},{frame.pixel.y.to_fixed(2)}\n"
  )
  "time,x,y\n" + rows.join("")
}

fn write_cameras_and_tracks(a: Track, b: Track) {
  write_file("a.json", formats.write_camera(scene.calibrated(scene.left, 0.3, 1)))
  write_file("b.json", formats.write_camera(scene.calibrated(scene.right, 0.3, 2)))
  write_file("a.csv", track_file(a))
  write_file("b.csv", track_file(b))
}

// Writes both cameras' files for a drive that touches down at (x, y), or turns that far above it.
fn write_drive(x: F64, y: F64, height: F64 = 0.0, until: Duration = 1s) {
  shot = Shot(x, y, vec3(4.0, -22.0, -6.0))
  var rng = random.new(1)
  (a, b) = shots.film(t => shot.at(t) + vec3(0.0, 0.0, height), edit rng)
  write_cameras_and_tracks(a.filter(frame => frame.time < until), b)
}

fn run_call(options: Str) -> CommandResult {
  run_command("call a.json a.csv b.json b.csv --pixel-error 0.5 {options}")
}

fn headline(options: Str) -> Text { run_call(options).stdout.lines()[2] }

// The scene's cameras keep perfect time.
const locked = "--clock-error 0ms"

// The footprint's edge is really 1.5 mm outside the line.
test "a close call is flagged, with its ellipse" with scenarios {
  with_tool(() => {
    write_drive(1.0, -11.92)
    stdout = """
      Paired 66 of camera A's 66 frames and camera B's 66.

      At 0.300 s: TOO CLOSE to call (margin -5.0 mm)
        Line:     near-baseline
        Bounce:   x = 1004.0 mm, y = -11923.5 mm, from 24 pairs of frames
        Ellipse:  ±38.2 mm by ±9.0 mm, long axis at -80.5° (99% confidence)

      """
    expect run_call("--lines singles {locked}") == CommandResult { stdout }
  })
}

// The true margins are 118.5, -181.5, -5,366.5 and -201.5 mm, and the ellipse is ±38 mm long.
test "a clear call is in or out, by the lines and the footprint that were chosen" with scenarios {
  with_tool(() => {
    write_drive(4.33, -11.8)
    expect headline("--lines doubles {locked}") == "At 0.301 s: IN by 100.2 mm"
    expect headline("--lines singles {locked}") == "At 0.301 s: OUT by 188.0 mm"
    expect headline("--lines near-service {locked}") == "At 0.301 s: OUT by 5384.8 mm"
    expect headline("--lines singles --contact-radius 13.5 {locked}")
      == "At 0.301 s: OUT by 208.0 mm"
  })
}

test "the clock error is 2 ms unless it's given" with scenarios {
  with_tool(() => {
    write_drive(4.33, -11.8)
    expect run_call("--lines doubles") == run_call("--lines doubles --clock-error 2ms")
    expect headline("--lines doubles") == "At 0.301 s: TOO CLOSE to call (margin +88.4 mm)"
  })
}

// These face each other from opposite ends, and each is zoomed so that the court fills its picture.
const near_end = [0.0, -22.0, 9.0, 0.0, 28.0, 0.0, 1900.0, 960.0, 540.0, -0.1, 0.03]
const far_end = [3.0, 22.0, 9.0, 186.0, 28.0, 0.0, 1900.0, 960.0, 540.0, -0.1, 0.03]

test "only a bounce whose rows are far apart gets 5 ms, and only if no clock error is given"
    with scenarios {
  with_tool(() => {
    (y, error) = each((-11.0, "5ms"), (-2.0, "2ms"))
    shot = Shot(1.0, y, vec3(9.0, -12.0, -8.0))
    var rng = random.new(1)
    for (name, camera) in [("a", near_end), ("b", far_end)] {
      track = scene.film(camera, scene.frame_times(66, 120), 0.5, edit rng, t => shot.at(t))
      write_file("{name}.json", formats.write_camera(scene.exact(camera)))
      write_file("{name}.csv", track_file(track))
    }

    options = "--lines singles --clock-offset {each("0s", "auto")}"
    expect run_call(options).exit_code == 0
    expect run_call(options) == run_call("{options} --clock-error {error}")
    expect run_call("{options} --clock-error 2ms") != run_call("{options} --clock-error 5ms")
  })
}

fn unpaired(tolerance: Str, nearest: Str) -> CommandResult {
  refusal(
    1,
    "no two frames are within the sync tolerance of {tolerance}; the nearest are {nearest} ms apart. "
      + "Clocks that differ need --clock-offset auto, and slow cameras a larger --sync-tolerance",
  )
}

test "frames that are out of sync get no call, whatever the clock error" with scenarios {
  with_tool(() => {
    write_drive(1.0, -11.0)
    option = each("", locked, "--clock-error 5ms")
    expect run_call("--lines singles --sync-tolerance 1ms {option}").exit_code == 0
    expect run_call("--lines singles --sync-tolerance 999us {option}") == unpaired("0.999ms", "1.0")
  })
}

test "the nearest two frames' gap is rounded up, and isn't given for an empty track"
    with scenarios {
  with_tool(() => {
    write_drive(1.0, -11.0)
    expect run_call("--lines singles --sync-tolerance 2ms --clock-offset -2ms")
      == unpaired("2ms", "3.0")
    expect run_call("--lines singles --sync-tolerance 2ms --clock-offset 4.001ms")
      == unpaired("2ms", "3.1")

    write_file(each("a.csv", "b.csv"), "time,x,y\n0.1,,\n")
    expect run_call("--lines singles")
      == refusal(1, "no two frames are within the sync tolerance of 5ms")
  })
}

test "a volley, a track that's cut short, or tracks that are swapped get no call" with scenarios {
  with_tool(() => {
    write_drive(1.0, -11.0, height: 0.2)
    expect headline("--lines singles") == "At 0.306 s: not a bounce"
    expect run_call("--lines singles").exit_code == 1

    write_drive(1.0, -11.0, until: 300ms)
    expect run_call("--lines singles") == CommandResult {
      exit_code: 1,
      stdout: "Paired 36 of camera A's 36 frames and camera B's 66.\n\nAt 0.298 s: NO CALL\n"
        + "  It takes 2 pairs of frames in the 200ms after a bounce.\n",
      stderr: "linecall: a bounce couldn't be called\n",
    }

    write_drive(1.0, -11.0)
    swapped = run_command("call a.json b.csv b.json a.csv --lines singles")
    expect swapped.exit_code == 1 and not swapped.stdout.contains("Bounce:")
  })
}

// A winner that lands well in at 0.3 s, and bounces again behind the baseline at 1.22 s.
fn winner(seconds: F64) -> Vec3<F64> {
  (from, y, speed, climb) = if seconds < 0.3 {
    (0.3, -8.0, 8.0, -6.0)
  } else if seconds < 1.22 {
    (0.3, -8.0, 5.5, 4.508)
  } else {
    (1.22, -13.06, 4.0, 3.4)
  }

  t = seconds - from
  vec3(1.0, y - speed * t, 0.0335 + (climb - 4.9 * t) * t)
}

test "a bounce that one camera missed isn't passed over for the next one" with scenarios {
  with_tool(() => {
    var rng = random.new(1)
    times = scene.frame_times(180, 120)
    a = scene.film(scene.left, times, 0.5, edit rng, winner)
    b = scene.film(scene.right, times, 0.5, edit rng, winner)

    // The tracker leaves the frames out, or writes 0,0 for them.
    stand_in: vectors.Vec2<F64>? = each(none, vectors.vec2(0.0, 0.0))
    blocked = a.filter_map(frame => if 175ms < frame.time < 450ms {
      Frame { ..frame, pixel: try stand_in }
    } else {
      frame
    })

    write_cameras_and_tracks(blocked, b)
    (option, second_bounce) = each((locked, "1.221"), ("", "1.220"))
    result = run_call("--lines singles {option}")
    expect result.exit_code == 1
    expect result.stdout.lines()[2..4].join("\n")
      == "At 0.313 s: NO CALL\n"
        + "  The ball may have bounced between 0.175 s and 0.450 s, when no pair of frames shows it."
    expect result.stdout.lines()[5].starts_with("At {second_bounce} s: OUT by ")
  })
}

test "a blank row of either track is time that was filmed, on camera A's clock" with scenarios {
  with_tool(() => {
    var rng = random.new(1)
    times = scene.frame_times(48, 120, 500ms)
    a = scene.film(scene.left, times, 0.5, edit rng, winner)
    b = later(scene.film(scene.right, times, 0.5, edit rng, winner), 10s)
    write_cameras_and_tracks(a, b)
    options = "--lines singles --clock-offset 10s"
    [head] = paragraphs(run_call(options)) else panic("it shows neither bounce")

    (name, track, blanks) = each(("a.csv", a, "1.4,,\n0.1,,\n"), ("b.csv", b, "11.4,,\n10.1,,\n"))
    write_file(name, track_file(track) + blanks)
    [same_head, first, second] = paragraphs(run_call(options)) else panic("there are two gaps")
    expect same_head == head
    expect first.contains("between 0.100 s and 0.500 s")
    expect second.contains("between 0.892 s and 1.400 s")
  })
}

test "a serve into one of two boxes that were both named isn't called out" with scenarios {
  with_tool(() => {
    write_drive(2.0, -4.0)
    expect headline("--lines near-deuce").contains("IN by")
    expect run_call("--lines near-deuce,near-ad") == refusal(
      2,
      "--lines takes only one area, since the ball has to be inside all that it names",
    )
  })
}

test "call refuses bad options and files" with scenarios {
  with_tool(() => {
    write_drive(1.0, -11.0)
    expect run_call("--lines tramline").stderr
      .starts_with("linecall: --lines takes these names: singles, doubles,")
    for options in [
      "",
      "--lines tramline",
      "--lines singles --sync-tolerance -1ms",
      "--lines singles --contact-radius 101",
      "--lines singles --clock-offset 1.5",
      "--lines singles --clock-offset soon",
      "--lines singles --clock-offset Auto",
      "--lines singles --clock-offset -1152921504606.8s",
    ] {
      expect run_call(options) is CommandResult { exit_code: 2, stdout: "", .. }
    }

    expect run_command("call a.csv a.json b.json b.csv --lines singles").stderr
      .starts_with("linecall: a.csv: not a camera file: ")
    write_file("b.csv", "time,x,y\n1,2\n")
    expect run_call("--lines singles")
      == refusal(2, "b.csv: a row has a different number of cells than the header, on line 2")
  })
}

test "a call with a clock offset is that of a track that was rewritten by hand" with scenarios {
  with_tool(() => {
    shot = Shot(4.33, -11.8, vec3(4.0, -22.0, -6.0))
    var rng = random.new(1)
    (a, b) = shots.film(t => shot.at(t), edit rng)
    write_cameras_and_tracks(a, b)
    by_hand = run_call("--lines singles")
    expect by_hand.exit_code == 0 and run_call("--lines singles --clock-offset 0s") == by_hand

    offset = each(1us, 1.234s, -250ms, 1799330000.317s)
    write_cameras_and_tracks(a, later(b, offset))
    expect run_call("--lines singles --clock-offset {offset}") == by_hand
    expect run_call("--lines singles --clock-offset {offset} --sync-tolerance 1ms").exit_code == 0
    expect run_call("--lines singles --clock-offset {offset} --sync-tolerance 999us").exit_code == 1
  })
}

fn write_point(offset: Duration, seed_b: u64 = 1) {
  write_cameras_and_tracks(
    points.film(scene.left, 1, 0s, 2600ms),
    later(points.film(scene.right, seed_b, 2ms, 2600ms), offset),
  )
}

fn run_sync(options: Str = "--pixel-error 0.5") -> CommandResult {
  run_command("sync a.json a.csv b.json b.csv {options}")
}

fn offset_line(offset: Str) -> Text {
  "Camera B's clock is {offset} camera A's, give or take 1 ms.\n"
}

test "sync prints the offset" with scenarios {
  with_tool(() => {
    (offset, words) = each(
      (1.034s, "1.034 s ahead of"),
      (-1799330000.317s, "1799330000.317 s behind"),
      (-200us, "0.000 s ahead of"),
    )
    write_point(offset)
    expect run_sync() == CommandResult { stdout: offset_line(words) }
  })
}

test "sync says why there's no offset, and refuses bad options and files" with scenarios {
  with_tool(() => {
    write_point(1s, seed_b: 2)
    expect run_sync() == refusal(
      1,
      "no clock offset: none clearly fits; check that both tracks show the same bounce or point, "
        + "and that neither camera has moved",
    )
    expect run_sync("--pixel-error 0") is CommandResult { exit_code: 2, stdout: "", .. }
    write_file("b.csv", "time,x,y\n1,1921,5\n")
    expect run_sync() == refusal(2, "b.csv: line 2: the pixel is outside the 1920 x 1080 picture")
  })
}

test "auto prints the offset, and calls with it and the larger clock error" with scenarios {
  with_tool(() => {
    write_point(-7.0892s)
    (option, error) = each(("", "2ms"), (locked, "1ms"), ("--clock-error 1.5ms", "1.5ms"))
    given = run_call("--lines singles --clock-offset -7.089s --clock-error {error}")
    expect given.stdout.count("Bounce:") == 2
    expect run_call("--lines singles --clock-offset auto {option}")
      == CommandResult { ..given, stdout: offset_line("7.089 s behind") + given.stdout }
  })
}

test "auto refuses as sync does, and keeps to the sync tolerance" with scenarios {
  with_tool(() => {
    write_point(1s, seed_b: 2)
    expect run_call("--lines singles --clock-offset auto") == run_sync()

    write_point(1s)
    expect run_call("--lines singles --clock-offset auto --sync-tolerance 1999us")
      == CommandResult { ..unpaired("1.999ms", "2.0"), stdout: offset_line("1.000 s ahead of") }
    expect run_call("--lines tramline --clock-offset auto")
      is CommandResult { exit_code: 2, stdout: "", .. }
  })
}

// The lines that come first, and then each event's paragraph.
fn paragraphs(result: CommandResult) -> List<Text> {
  result.stdout.trim_end().split_text("\n\n").map(paragraph => "{paragraph}\n")
}

test "--at shows what's near a time on A's clock, just as it reads without it" with scenarios {
  with_tool(() => {
    write_point(-7.089s)
    options = "--lines singles --clock-offset {each("-7.089s", "auto")}"
    [head, first, second] = paragraphs(run_call(options)) else panic("there are two bounces")
    expect run_call("{options} --at 998ms") == CommandResult { stdout: "{head}\n{first}" }
    expect run_call("{options} --at 2s") == CommandResult { stdout: "{head}\n{second}" }
    expect run_call("{options} --at 1.55s")
      == CommandResult { ..refusal(1, "found no bounce near 1.550 s"), stdout: head }
  })
}

// The winner is filmed from 2 s before the clocks' zero, and camera A misses its first bounce.
fn write_half_hidden_winner(from: Duration = 175ms, until: Duration = 450ms) {
  var rng = random.new(1)
  times = scene.frame_times(180, 120)
  a = scene.film(scene.left, times, 0.5, edit rng, winner)
  b = scene.film(scene.right, times, 0.5, edit rng, winner)
  blocked = a.filter(frame => not (from < frame.time < until))
  write_cameras_and_tracks(later(blocked, -2s), later(b, -2s))
}

test "with --at, the exit code goes by what's shown" with scenarios {
  with_tool(() => {
    write_half_hidden_winner()
    whole = run_call("--lines singles")
    [head, no_call, out] = paragraphs(whole) else panic("there are two bounces")
    expect whole.exit_code == 1 and no_call.contains("between -1.825 s and -1.550 s")

    expect run_call("--lines singles --at -800ms") == CommandResult { stdout: "{head}\n{out}" }
    expect run_call("--lines singles --at -1.7s")
      == CommandResult { ..whole, stdout: "{head}\n{no_call}" }
    expect run_call("--lines singles --at -3s")
      == CommandResult { ..refusal(1, "found no bounce near -3.000 s"), stdout: head }

    // Only the end of the gap is near this time, but the disputed bounce may have been there.
    expect run_call("--lines singles --at -1.05s") == whole
  })
}

test "a volley that's near --at is shown, and is still no bounce" with scenarios {
  with_tool(() => {
    write_drive(1.0, -11.0, height: 0.2)
    whole = run_call("--lines singles")
    expect whole.stderr.starts_with("linecall: found no bounce; check that each track follows")
    expect run_call("--lines singles --at 0s")
      == CommandResult { ..refusal(1, "found no bounce near 0.000 s"), stdout: whole.stdout }
  })
}

test "--at takes only a time with its unit" with scenarios {
  with_tool(() => {
    write_drive(1.0, -11.0)
    for value in ["0.3", "3", "0", "-0", "+0", "s", "auto", "0:03", "NaNs", "99999999999999s", ""] {
      expect run_call("--lines singles --at={value}")
        == refusal(2, "--at must be a time with its unit, such as 12.3s or 998ms (see --help)")
    }
  })
}

test "a NO CALL at the edge of a short gap is shown if the gap is near --at" with scenarios {
  with_tool(() => {
    write_half_hidden_winner(from: 250ms, until: 520ms)
    whole = run_call("--lines singles")
    [head, no_call, out] = paragraphs(whole) else panic("there are two bounces")
    expect no_call.starts_with("At -1.750 s: NO CALL\n  It takes 2 pairs of frames")

    // The hidden bounce was at -1.7 s, and the gap ends at -1.475 s.
    expect run_call("--lines singles --at {each(-1.22s, -975ms)}") == whole
    expect run_call("--lines singles --at -974ms") == CommandResult { stdout: "{head}\n{out}" }
  })
}
