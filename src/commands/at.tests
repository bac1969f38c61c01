// The call command with --at.
import server/scenarios { CommandResult }
import ../main { paragraphs, refusal, run_call, with_tool }
import ../points { later }
import ./clips { film_winner, write_cameras_and_tracks, write_drive, write_point }

// The winner is filmed from 2 s before the clocks' zero, and camera A misses its first bounce.
fn write_half_hidden_winner(from: Duration = 175ms, until: Duration = 450ms) {
  (a, b) = film_winner()
  blocked = a.filter(frame => not (from < frame.time < until))
  write_cameras_and_tracks(later(blocked, -2s), later(b, -2s))
}

test "--at shows what's near a time on A's clock, just as it reads without it" with scenarios {
  with_tool(() => {
    write_point(-7.089s)
    options = "--lines singles --clock-offset {each("-7.089s", "auto")}"
    [head, first, second] = paragraphs(run_call(options)) else panic("there are two bounces")
    expect run_call("{options} --at 998ms") == CommandResult { stdout: "{head}\n{first}" }
    expect run_call("{options} --at 2s") == CommandResult { stdout: "{head}\n{second}" }
    expect run_call("{options} --at 1.55s")
      == CommandResult { ..refusal(1, "found no bounce near 1.550 s"), stdout: head }
  })
}

test "with --at, the exit code goes by what's shown" with scenarios {
  with_tool(() => {
    write_half_hidden_winner()
    whole = run_call("--lines singles")
    [head, no_call, out] = paragraphs(whole) else panic("there are two bounces")
    expect whole.exit_code == 1 and no_call.contains("between -1.825 s and -1.550 s")

    expect run_call("--lines singles --at -800ms") == CommandResult { stdout: "{head}\n{out}" }
    expect run_call("--lines singles --at -1.7s")
      == CommandResult { ..whole, stdout: "{head}\n{no_call}" }
    expect run_call("--lines singles --at -3s")
      == CommandResult { ..refusal(1, "found no bounce near -3.000 s"), stdout: head }

    // Only the end of the gap is near this time, but the disputed bounce may have been there.
    expect run_call("--lines singles --at -1.05s") == whole
  })
}

test "a volley that's near --at is shown, and is still no bounce" with scenarios {
  with_tool(() => {
    write_drive(1.0, -11.0, height: 0.2)
    whole = run_call("--lines singles")
    expect whole.stderr.starts_with("linecall: found no bounce; check that each track follows")
    expect run_call("--lines singles --at 0s")
      == CommandResult { ..refusal(1, "found no bounce near 0.000 s"), stdout: whole.stdout }
  })
}

test "a NO CALL at the edge of a short gap is shown if the gap is near --at" with scenarios {
  with_tool(() => {
    write_half_hidden_winner(from: 250ms, until: 520ms)
    whole = run_call("--lines singles")
    [head, no_call, out] = paragraphs(whole) else panic("there are two bounces")
    expect no_call.starts_with("At -1.750 s: NO CALL\n  It takes 2 pairs of frames")

    // The hidden bounce was at -1.7 s, and the gap ends at -1.475 s.
    expect run_call("--lines singles --at {each(-1.22s, -975ms)}") == whole
    expect run_call("--lines singles --at -974ms") == CommandResult { stdout: "{head}\n{out}" }
  })
}

test "--at takes only a time with its unit" with scenarios {
  with_tool(() => {
    write_drive(1.0, -11.0)
    for value in ["0.3", "3", "0", "-0", "+0", "s", "auto", "0:03", "NaNs", "99999999999999s", ""] {
      expect run_call("--lines singles --at={value}")
        == refusal(2, "--at must be a time with its unit, such as 12.3s or 998ms (see --help)")
    }
  })
}
