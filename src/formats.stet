// Reads and writes the files that the commands take.
import csv
import json { Json }
import vectors { Vec2, Vec3, vec2, vec3 }
import ./calibration { Calibration, Picture, Pixels, SeenMark }
import ./footage { Footage }
import ./marks { Mark }
import ./pairing { Frame }

// What's wrong with a file. The caller adds the file's name.
pub data Invalid { message: Text }

// Passes each row's line number and cells to `handle`. The header has to name these three columns,
// in any order, and it may have others. A row in which all three are blank is skipped.
fn each_row(text: Str, columns: [Str; 3], handle: fn(Int, [Str; 3]) fails Invalid) {
  {
    // A reader that's given the names would refuse two spare columns that have the same one.
    var reader = csv.reader(text, ',')
    names = if reader.next() { reader.row.map(name => name.trim().lower_ascii()) } else { [] }
    [a, b, c] = columns.filter_map(column => names.find_where(name => name == column))
      else fail Invalid { message: "the first line must name the columns {columns.join(",")}" }
    if columns.first_where(column => names.count(name => name == column) > 1) is some(column) {
      fail Invalid { message: "two columns are named {column}" }
    }

    while reader.next() {
      if reader.row.size != names.size {
        fail Invalid {
          message: "a row has a different number of cells than the header, on line {reader.line}",
        }
      }

      cells = [reader.row[a].trim(), reader.row[b].trim(), reader.row[c].trim()]
      if cells.any(cell => cell != "") { handle(reader.line, cells) }
    }
  } catch csv.ParseError(e) {
    fail Invalid { message: "{e}" }
  }
}

fn invalid_row(line: Int, message: Str) -> Invalid { Invalid { message: "line {line}: {message}" } }

fn read_pixel(line: Int, x: Str, y: Str, picture: Picture) -> Vec2<F64> {
  (some(across), some(down)) =
    (x.to_float(), y.to_float()) else fail invalid_row(line, "x and y must be numbers")
  pixel = vec2(across, down)
  if not picture.contains(pixel) {
    fail invalid_row(line, "the pixel is outside the {picture.width} x {picture.height} picture")
  }

  pixel
}

pub fn blank_marks() -> Text {
  "mark,x,y\n" + Mark.all().map(mark => "{mark.label()},,\n").join("")
}

// Skips the marks whose x and y are blank, which the camera can't see.
pub fn read_marks(text: Str, picture: Picture) -> List<SeenMark> {
  var seen_marks = List<SeenMark>()
  each_row(text, ["mark", "x", "y"], (line, [label, x, y]) => {
    mark = Mark.named(label)
      else fail invalid_row(line, "no mark is called \"{label}\"; `linecall marks` lists them")
    if x == "" and y == "" { return }
    if seen_marks.any(earlier => earlier.mark == mark) {
      fail invalid_row(line, "{label} is given twice")
    }

    seen_marks.push(SeenMark { mark, pixel: read_pixel(line, x, y, picture) })
  })

  seen_marks
}

// The rows may be in any order. One whose x and y are blank is a frame that doesn't show the ball.
pub fn read_track(text: Str, camera: Calibration) -> Footage {
  var rows = List<(Int, Frame)>(), blank_times = List<Duration>()
  each_row(text, ["time", "x", "y"], (line, [seconds, x, y]) => {
    time = read_time(seconds) else fail invalid_row(line, "the time must be a number of seconds")
    if x == "" and y == "" {
      blank_times.push(time)
    } else {
      rows.push((line, Frame { time, pixel: read_pixel(line, x, y, camera.picture) }))
    }
  })

  rows.sort_by(((_, frame)) => frame.time)
  for i in 1..rows.size {
    ((earlier_line, earlier), (line, frame)) = (rows[i - 1], rows[i])
    if frame.time == earlier.time {
      fail invalid_row(line, "the time is the same as on line {earlier_line}")
    }
  }

  Footage { camera, track: rows.map(((_, frame)) => frame), blank_times }
}

fn read_time(seconds: Str) -> Duration? { Duration.from_float_seconds(try seconds.to_float()) }

type Focal = F64 where it > 0.0, "must be above 0"

data CameraFile {
  width: Pixels,
  height: Pixels,
  position: Vec3<F64>,
  pan: F64,
  tilt: F64,
  roll: F64,
  focal: Focal,
  centre: Vec2<F64>,
  k1: F64,
  k2: F64,
  covariance: List<List<F64>>,
}

CameraFile is Json { is_saved = true }

pub fn write_camera(camera: Calibration) -> Text {
  [x, y, z, pan, tilt, roll, focal, centre_x, centre_y, k1, k2] = camera.parameters
  file = CameraFile {
    width: camera.picture.width,
    height: camera.picture.height,
    position: vec3(x, y, z),
    pan,
    tilt,
    roll,
    focal,
    centre: vec2(centre_x, centre_y),
    k1,
    k2,
    covariance: camera.covariance,
  }

  json.pretty(json.encode(file)) + "\n"
}

pub fn read_camera(text: Str) -> Calibration {
  file = json.decode_strict<CameraFile>(text) catch e {
    fail Invalid { message: "not a camera file: {e}" }
  }

  CameraFile { width, height, position: at, pan, tilt, roll, focal, centre, k1, k2, covariance } =
    file
  if not calibration.is_covariance(covariance) {
    fail Invalid { message: "the covariance must be 11 by 11, symmetric and positive definite" }
  }

  Calibration {
    picture: Picture { width, height },
    parameters: [at.x, at.y, at.z, pan, tilt, roll, focal, centre.x, centre.y, k1, k2],
    covariance,
  }
}
