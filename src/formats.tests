import ./scene { picture }

fn marks_error(rows: Str) -> Text {
  _ = read_marks("mark,x,y\n{rows}", picture) catch e { return e.message }
  "accepted"
}

test "columns are found by name, whatever their order, case and spacing" {
  sightings =
    read_marks("\u{feff}Y, note, Mark, x\r\n20.5, blurred, far-service/centre, 10\r\n", picture)
  expect sightings.map(seen => (seen.mark.label(), seen.pixel))
    == [("far-service/centre", vec2(10.0, 20.5))]
}

test marks_error {
  "net,1,2"                                        => "line 2: no mark is called \"net\"; `linecall marks` lists them"
  "far-service/centre,1,2\nfar-service/centre,3,4" => "line 3: far-service/centre is given twice"
  "far-service/centre,nan,2"                       => "line 2: x and y must be numbers"
  "far-service/centre,1,1081"                      => "line 2: the pixel is outside the 1920 x 1080 picture"
  "far-service/centre,-1,2"                        => "line 2: the pixel is outside the 1920 x 1080 picture"
}

test "a file without its header is refused" {
  expect read_marks(each("", "far-service/centre,1,2\n"), picture) fails Invalid {
    message: "the first line must name the columns mark,x,y",
  }
}

test "a camera file reads back exactly" {
  calibrated = scene.calibrated(scene.left, 0.5, 1)
  expect read_camera(write_camera(calibrated)) == calibrated
}

test "a camera that claims to be exact, or has no covariance, is refused" {
  file = json.decode<CameraFile>(write_camera(scene.calibrated(scene.left, 0.5, 1)))
  size = each(0, 3, 11)
  expect read_camera(json.encode(CameraFile {
    ..file,
    covariance: List.filled(size, List.filled(size, 0.0)),
  })) fails Invalid { message: "the covariance must be 11 by 11, symmetric and positive definite" }
}
