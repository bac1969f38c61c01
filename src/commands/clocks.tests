// The call command's clock error, sync tolerance and given clock offset.
import random
import vectors { vec3 }
import server/scenarios { write_file }
import ../formats
import ../main { headline, locked, refusal, run_call, unpaired, with_tool }
import ../points { later }
import ../scene
import ../shots { Shot }
import ./clips { film_drive, track_file, write_cameras_and_tracks, write_drive }

// These face each other from opposite ends, and each is zoomed so that the court fills its picture.
const near_end = [0.0, -22.0, 9.0, 0.0, 28.0, 0.0, 1900.0, 960.0, 540.0, -0.1, 0.03]
const far_end = [3.0, 22.0, 9.0, 186.0, 28.0, 0.0, 1900.0, 960.0, 540.0, -0.1, 0.03]

test "the clock error is 2 ms unless it's given" with scenarios {
  with_tool(() => {
    write_drive(4.33, -11.8)
    expect run_call("--lines doubles") == run_call("--lines doubles --clock-error 2ms")
    expect headline("--lines doubles") == "At 0.301 s: TOO CLOSE to call (margin +88.4 mm)"
  })
}

test "only a bounce whose rows are far apart gets 5 ms, and only if no clock error is given"
    with scenarios {
  with_tool(() => {
    (y, error) = each((-11.0, "5ms"), (-2.0, "2ms"))
    shot = Shot(1.0, y, vec3(9.0, -12.0, -8.0))
    var rng = random.new(1)
    for (name, camera) in [("a", near_end), ("b", far_end)] {
      track = scene.film(camera, scene.frame_times(66, 120), 0.5, edit rng, t => shot.at(t))
      write_file("{name}.json", formats.write_camera(scene.exact(camera)))
      write_file("{name}.csv", track_file(track))
    }

    options = "--lines singles --clock-offset {each("0s", "auto")}"
    expect run_call(options).exit_code == 0
    expect run_call(options) == run_call("{options} --clock-error {error}")
    expect run_call("{options} --clock-error 2ms") != run_call("{options} --clock-error 5ms")
  })
}

test "frames that are out of sync get no call, whatever the clock error" with scenarios {
  with_tool(() => {
    write_drive(1.0, -11.0)
    option = each("", locked, "--clock-error 5ms")
    expect run_call("--lines singles --sync-tolerance 1ms {option}").exit_code == 0
    expect run_call("--lines singles --sync-tolerance 999us {option}") == unpaired("0.999ms", "1.0")
  })
}

test "the nearest two frames' gap is rounded up, and isn't given for an empty track"
    with scenarios {
  with_tool(() => {
    write_drive(1.0, -11.0)
    expect run_call("--lines singles --sync-tolerance 2ms --clock-offset -2ms")
      == unpaired("2ms", "3.0")
    expect run_call("--lines singles --sync-tolerance 2ms --clock-offset 4.001ms")
      == unpaired("2ms", "3.1")

    write_file(each("a.csv", "b.csv"), "time,x,y\n0.1,,\n")
    expect run_call("--lines singles")
      == refusal(1, "no two frames are within the sync tolerance of 5ms")
  })
}

test "a call with a clock offset is that of a track that was rewritten by hand" with scenarios {
  with_tool(() => {
    (a, b) = film_drive(4.33, -11.8)
    write_cameras_and_tracks(a, b)
    by_hand = run_call("--lines singles")
    expect by_hand.exit_code == 0 and run_call("--lines singles --clock-offset 0s") == by_hand

    offset = each(1us, 1.234s, -250ms, 1799330000.317s)
    write_cameras_and_tracks(a, later(b, offset))
    expect run_call("--lines singles --clock-offset {offset}") == by_hand
    expect run_call("--lines singles --clock-offset {offset} --sync-tolerance 1ms").exit_code == 0
    expect run_call("--lines singles --clock-offset {offset} --sync-tolerance 999us").exit_code == 1
  })
}
