import ./scene { picture }

const camera = scene.exact(scene.left)

fn marks_error(rows: Str) -> Text {
  _ = read_marks("mark,x,y\n{rows}", picture) catch e { return e.message }
  "accepted"
}

test "columns are found by name, whatever their order, case and spacing" {
  seen_marks =
    read_marks("\u{feff}Y, note, Mark, x\r\n20.5, blurred, far-service/centre, 10\r\n", picture)
  expect seen_marks.map(seen => (seen.mark.label(), seen.pixel))
    == [("far-service/centre", vec2(10.0, 20.5))]
}

test marks_error {
  "net,1,2"                                        => "line 2: no mark is called \"net\"; `linecall marks` lists them"
  "far-service/centre,1,2\nfar-service/centre,3,4" => "line 3: far-service/centre is given twice"
  "far-service/centre,nan,2"                       => "line 2: x and y must be numbers"
  "far-service/centre,1,1081"                      => "line 2: the pixel is outside the 1920 x 1080 picture"
  "far-service/centre,-1,2"                        => "line 2: the pixel is outside the 1920 x 1080 picture"
}

test "a file without its header is refused" {
  expect read_marks(each("", "far-service/centre,1,2\n"), picture) fails Invalid {
    message: "the first line must name the columns mark,x,y",
  }
}

test "a camera file reads back exactly" {
  calibrated = scene.calibrated(scene.left, 0.5, 1)
  expect read_camera(write_camera(calibrated)) == calibrated
}

test "a camera that claims to be exact, or has no covariance, is refused" {
  file = json.decode<CameraFile>(write_camera(scene.calibrated(scene.left, 0.5, 1)))
  size = each(0, 3, 11)
  expect read_camera(json.encode(CameraFile {
    ..file,
    covariance: List.filled(size, List.filled(size, 0.0)),
  })) fails Invalid { message: "the covariance must be 11 by 11, symmetric and positive definite" }
}

test "a track is put in order, without the frames that don't show the ball" {
  footage =
    read_track("time,x,y\n1799999999.000001,5,6\n0.02,,\n0.008333333333,3,4\n-1,1,2\n", camera)
  expect footage.track.map(frame => (frame.time.micros(), frame.pixel.x))
    == [(-1_000_000, 1.0), (8333, 3.0), (1_799_999_999_000_001, 5.0)]
  expect footage.times().size == 4 and footage.times().has(20ms)
}

fn track_error(rows: Str) -> Text {
  _ = read_track("time,x,y\n{rows}", camera) catch e { return e.message }
  "accepted"
}

test track_error {
  "0.5,1,2\n0.6,1,2\n0.50,3,4"   => "line 4: the time is the same as on line 2"
  "0.5,1,2\n0.5,,\n0.6,,\n0.6,," => "accepted"
  "0:01,1,2"                     => "line 2: the time must be a number of seconds"
  "1e300,1,2"                    => "line 2: the time must be a number of seconds"
  "1,,2"                         => "line 2: x and y must be numbers"
  "1,1921,2"                     => "line 2: the pixel is outside the 1920 x 1080 picture"
}

test "a spreadsheet's empty row, or its spare columns with one name, don't spoil a track" {
  text = each("time,x,y\n1,2,3\n,,\n", "time,x,y,note,note\n1,2,3,a,b\n")
  expect read_track(text, camera) == read_track("time,x,y\n1,2,3\n", camera)
}

test "empty rows and spare columns change nothing, wherever they are" {
  (at, empty) = (each(1, 2, 3), each(",,,,", " , , , , ", ""))
  spare = each("a,b", "a,a", "a,A", ",")
  var track: List<Text> = ["{spare},time,x,y", "7,8,1,2,3", "7,8,4,5,6"]
  var marks: List<Text> = [
    "{spare},mark,x,y",
    "7,8,far-service/centre,2,3",
    "7,8,near-service/centre,5,6",
  ]
  track.insert(at, empty)
  marks.insert(at, empty)
  expect read_track(track.join("\n"), camera) == read_track("time,x,y\n1,2,3\n4,5,6", camera)
  expect read_marks(marks.join("\n"), picture)
    == read_marks("mark,x,y\nfar-service/centre,2,3\nnear-service/centre,5,6", picture)
}

test "a column that's needed can't be given twice" {
  expect read_track("time,x,y,X\n1,2,3,4\n", camera) fails Invalid {
    message: "two columns are named x",
  }
}
