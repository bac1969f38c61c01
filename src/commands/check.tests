// The check command.
import random
import server/scenarios { CommandResult, run_command, write_file }
import ../camera { Camera }
import ../formats
import ../main { refusal, with_tool }
import ../scene

// The example's left camera, as it's calibrated.
const example_left = [
  -7.025420101247677, -19.02599999005174, 6.024008489226607, 41.190971385828966, 29.10822212417715,
  0.25221423253351355, 1454.661756984659, 970.2203890899145, 526.7182826183795,
  -0.06645526492732909, 0.01804480449280747,
]

const example_left_marks: Str = embed "../../example/left-marks.csv"

const slightly_low: [Str; 4] = [
  "near-baseline/left-doubles,372.26,889.57",
  "near-baseline/left-singles,578.97,793.52",
  "near-baseline/centre,1042.34,578.65",
  "near-baseline/right-singles,1350.27,436.03",
]

fn run_check(marks: [Str], options: Str = "", camera: [F64; 11] = example_left) -> CommandResult {
  write_file("camera.json", formats.write_camera(scene.exact(camera)))
  write_file("marks.csv", "mark,x,y\n" + marks.join("\n"))
  run_command("check camera.json marks.csv {options}")
}

const from_expected = "px from where the camera expects them (root mean square).\n"

fn in_place(count: Int, pixels: Str) -> CommandResult {
  CommandResult { stdout: "IN PLACE: {count} marks are {pixels} {from_expected}" }
}

fn moved(count: Int, pixels: Str) -> CommandResult {
  CommandResult {
    ..refusal(1, "calibrate the camera again, since it has moved"),
    stdout: "MOVED: {count} marks are {pixels} {from_expected}",
  }
}

test "check says whether the camera has moved" with scenarios {
  with_tool(() => {
    expect run_check(example_left_marks.lines()[1..], "--pixel-error 0.5") == in_place(14, "0.52")
    expect run_check([
      "near-service/centre,689.05,368.31",
      "near-baseline/left-singles,584.97,786.82",
      "near-baseline/centre,1048.34,571.95",
      "near-baseline/right-singles,1356.27,429.33",
    ]) == moved(4, "7.41")
  })
}

test "check's limit follows the pixel error, which is 1 unless it's given" with scenarios {
  with_tool(() => {
    expect run_check(slightly_low) == in_place(4, "2.26")
    expect run_check(slightly_low, "--pixel-error 0.5") == moved(4, "2.26")
  })
}

test "check decides before it rounds" with scenarios {
  with_tool(() => {
    var rng = random.new(1)
    exact = scene.sight_marks(Camera.of(example_left), 0.0, edit rng)
    (offset, expected) = each((2.499, in_place(14, "2.50")), (2.501, moved(14, "2.50")))
    rows = exact.map(seen => "{seen.mark.label()},{seen.pixel.x + offset},{seen.pixel.y}")
    expect run_check(rows.map(row => row[..])) == expected
  })
}

test "check refuses too few marks, and one that's behind the camera" with scenarios {
  with_tool(() => {
    expect run_check([
      "near-service/centre,683.05,372.81",
      "near-baseline/left-singles,578.97,791.32",
      "near-baseline/centre,1042.34,576.45",
      "near-baseline/right-singles,,",
    ]) == refusal(2, "it takes at least 4 marks")

    by_the_net_post = [
      -6.967484427362511, -0.023706470959324225, 2.4950834310676586, -217.71584707539307,
      12.9596664045515, -0.100279158308751, 1192.9439507352167, 978.0954221688437,
      539.7613476233304, -0.015986020754175632, 0.006033484103601317,
    ]
    marks = [
      "near-service/centre,778.69,582.95",
      "near-service/left-singles,1251.41,690.20",
      "near-service/right-singles,498.74,518.76",
      "near-baseline/centre,1128.13,484.94",
      "near-baseline/left-singles,1499.58,532.54",
      "near-baseline/right-singles,867.50,452.71",
      "near-baseline/left-doubles,1660.41,552.30",
      "near-baseline/right-doubles,797.29,444.18",
      "far-baseline/left-singles,900.00,100.00",
    ]
    expect run_check(marks, camera: by_the_net_post)
      == refusal(2, "far-baseline/left-singles would be behind the camera")
    expect run_check(marks[..8], camera: by_the_net_post).exit_code == 0
  })
}

test "check refuses bad options and files" with scenarios {
  with_tool(() => {
    expect run_check(slightly_low, "--pixel-error 0")
      is CommandResult { exit_code: 2, stdout: "", .. }
    expect run_check(["near-service/centre,1921,500"])
      == refusal(2, "marks.csv: line 2: the pixel is outside the 1920 x 1080 picture")
    expect run_check([slightly_low[0]; 4])
      == refusal(2, "marks.csv: line 3: near-baseline/left-doubles is given twice")
    expect run_command("check camera.json none.csv")
      == refusal(2, "none.csv: no such file or folder")
    expect run_command("check marks.csv camera.json").stderr
      .starts_with("linecall: marks.csv: not a camera file: ")
  })
}
