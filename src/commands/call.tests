// The call command's verdicts, its NO CALLs and its refusals.
import vectors
import server/scenarios { CommandResult, run_command, write_file }
import ../main { headline, locked, paragraphs, refusal, run_call, with_tool }
import ../pairing { Frame }
import ../points { later }
import ./clips { film_winner, track_file, write_cameras_and_tracks, write_drive }

// The footprint's edge is really 1.5 mm outside the line.
test "a close call is flagged, with its ellipse" with scenarios {
  with_tool(() => {
    write_drive(1.0, -11.92)
    stdout = """
      Paired 66 of camera A's 66 frames and camera B's 66.

      At 0.300 s: TOO CLOSE to call (margin -5.0 mm)
        Line:     near-baseline
        Bounce:   x = 1004.0 mm, y = -11923.5 mm, from 24 pairs of frames
        Ellipse:  ±38.2 mm by ±9.0 mm, long axis at -80.5° (99% confidence)

      """
    expect run_call("--lines singles {locked}") == CommandResult { stdout }
  })
}

// The true margins are 118.5, -181.5, -5,366.5 and -201.5 mm, and the ellipse is ±38 mm long.
test "a clear call is in or out, by the lines and the footprint that were chosen" with scenarios {
  with_tool(() => {
    write_drive(4.33, -11.8)
    expect headline("--lines doubles {locked}") == "At 0.301 s: IN by 100.2 mm"
    expect headline("--lines singles {locked}") == "At 0.301 s: OUT by 188.0 mm"
    expect headline("--lines near-service {locked}") == "At 0.301 s: OUT by 5384.8 mm"
    expect headline("--lines singles --contact-radius 13.5 {locked}")
      == "At 0.301 s: OUT by 208.0 mm"
  })
}

test "a serve into one of two boxes that were both named isn't called out" with scenarios {
  with_tool(() => {
    write_drive(2.0, -4.0)
    expect headline("--lines near-deuce").contains("IN by")
    expect run_call("--lines near-deuce,near-ad") == refusal(
      2,
      "--lines takes only one area, since the ball has to be inside all that it names",
    )
  })
}

test "a volley, a track that's cut short, or tracks that are swapped get no call" with scenarios {
  with_tool(() => {
    write_drive(1.0, -11.0, height: 0.2)
    expect headline("--lines singles") == "At 0.306 s: not a bounce"
    expect run_call("--lines singles").exit_code == 1

    write_drive(1.0, -11.0, until: 300ms)
    expect run_call("--lines singles") == CommandResult {
      exit_code: 1,
      stdout: "Paired 36 of camera A's 36 frames and camera B's 66.\n\nAt 0.298 s: NO CALL\n"
        + "  It takes 2 pairs of frames in the 200ms after a bounce.\n",
      stderr: "linecall: a bounce couldn't be called\n",
    }

    write_drive(1.0, -11.0)
    swapped = run_command("call a.json b.csv b.json a.csv --lines singles")
    expect swapped.exit_code == 1 and not swapped.stdout.contains("Bounce:")
  })
}

test "a bounce that one camera missed isn't passed over for the next one" with scenarios {
  with_tool(() => {
    (a, b) = film_winner()

    // The tracker leaves the frames out, or writes 0,0 for them.
    stand_in: vectors.Vec2<F64>? = each(none, vectors.vec2(0.0, 0.0))
    blocked = a.filter_map(frame => if 175ms < frame.time < 450ms {
      Frame { ..frame, pixel: try stand_in }
    } else {
      frame
    })

    write_cameras_and_tracks(blocked, b)
    (option, second_bounce) = each((locked, "1.221"), ("", "1.220"))
    result = run_call("--lines singles {option}")
    expect result.exit_code == 1
    expect result.stdout.lines()[2..4].join("\n")
      == "At 0.313 s: NO CALL\n"
        + "  The ball may have bounced between 0.175 s and 0.450 s, when no pair of frames shows it."
    expect result.stdout.lines()[5].starts_with("At {second_bounce} s: OUT by ")
  })
}

test "a blank row of either track is time that was filmed, on camera A's clock" with scenarios {
  with_tool(() => {
    (a, on_time) = film_winner(48, 500ms)
    b = later(on_time, 10s)
    write_cameras_and_tracks(a, b)
    options = "--lines singles --clock-offset 10s"
    [head] = paragraphs(run_call(options)) else panic("it shows neither bounce")

    (name, track, blanks) = each(("a.csv", a, "1.4,,\n0.1,,\n"), ("b.csv", b, "11.4,,\n10.1,,\n"))
    write_file(name, track_file(track) + blanks)
    [same_head, first, second] = paragraphs(run_call(options)) else panic("there are two gaps")
    expect same_head == head
    expect first.contains("between 0.100 s and 0.500 s")
    expect second.contains("between 0.892 s and 1.400 s")
  })
}

test "call refuses bad options and files" with scenarios {
  with_tool(() => {
    write_drive(1.0, -11.0)
    expect run_call("--lines tramline").stderr
      .starts_with("linecall: --lines takes these names: singles, doubles,")
    for options in [
      "",
      "--lines tramline",
      "--lines singles --sync-tolerance -1ms",
      "--lines singles --contact-radius 101",
      "--lines singles --clock-offset 1.5",
      "--lines singles --clock-offset soon",
      "--lines singles --clock-offset Auto",
      "--lines singles --clock-offset -1152921504606.8s",
    ] {
      expect run_call(options) is CommandResult { exit_code: 2, stdout: "", .. }
    }

    expect run_command("call a.csv a.json b.json b.csv --lines singles").stderr
      .starts_with("linecall: a.csv: not a camera file: ")
    write_file("b.csv", "time,x,y\n1,2\n")
    expect run_call("--lines singles")
      == refusal(2, "b.csv: a row has a different number of cells than the header, on line 2")
  })
}
