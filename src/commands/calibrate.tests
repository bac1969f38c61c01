// The marks and calibrate commands.
import random
import server/scenarios { CommandResult, read_file, run_command, write_file }
import ../camera { Camera }
import ../main { refusal, with_tool }
import ../scene

const calibrate_marks = "calibrate marks.csv --width 1920 --height 1080"

fn write_marks() {
  var rng = random.new(1)
  rows = scene.sight_marks(Camera.of(scene.left), 0.3, edit rng)
    .map(seen => "{seen.mark.label()},{seen.pixel.x.to_fixed(1)},{seen.pixel.y.to_fixed(1)}\n")
  write_file("marks.csv", "mark,x,y\n" + rows.join(""))
}

test "calibrate prints a camera, or saves it" with scenarios {
  with_tool(() => {
    write_marks()
    printed = run_command(calibrate_marks)
    expect printed.exit_code == 0
    expect printed.stderr
      == "The camera is at x = -6.99 m, y = -18.98 m, 5.99 m up, with a focal length of 1447 px.\n"
        + "The marks fit it to 0.33 px (root mean square).\n"
    expect run_command("{calibrate_marks} -o left.json") == CommandResult { stderr: printed.stderr }
    expect read_file("left.json") == printed.stdout
  })
}

test "the blank marks file is well formed, but isn't enough to calibrate from" with scenarios {
  with_tool(() => {
    blank = run_command("marks").stdout
    expect blank.starts_with("mark,x,y\nfar-baseline/centre,,\n") and blank.lines().size == 17
    write_file("marks.csv", blank)
    expect run_command("{calibrate_marks} -o left.json") == refusal(
      1,
      "it takes at least 6 marks, with 2 or more on each of two lines across the court",
    )
    expect read_file("left.json") is none
  })
}

test "calibrate refuses bad input, and never overwrites its marks" with scenarios {
  with_tool(() => {
    write_marks()
    expect run_command("{calibrate_marks} -o ./marks.csv")
      == refusal(2, "--out would overwrite the marks")
    expect run_command("calibrate none.csv --width 9 --height 9")
      == refusal(2, "none.csv: no such file or folder")
    expect run_command("calibrate marks.csv --width 9 --height 9")
      == refusal(2, "marks.csv: line 2: the pixel is outside the 9 x 9 picture")
    expect run_command("{calibrate_marks} --pixel-error 0").exit_code == 2
    expect run_command("{calibrate_marks} -o none/left.json").exit_code == 3
  })
}
