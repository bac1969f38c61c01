// The sync command, and call with --clock-offset auto.
import server/scenarios { CommandResult, write_file }
import ../main { locked, refusal, run_call, run_sync, unpaired, with_tool }
import ./clips { write_point }

fn offset_line(offset: Str) -> Text {
  "Camera B's clock is {offset} camera A's, give or take 1 ms.\n"
}

test "sync prints the offset" with scenarios {
  with_tool(() => {
    (offset, words) = each(
      (1.034s, "1.034 s ahead of"),
      (-1799330000.317s, "1799330000.317 s behind"),
      (-200us, "0.000 s ahead of"),
    )
    write_point(offset)
    expect run_sync() == CommandResult { stdout: offset_line(words) }
  })
}

test "sync says why there's no offset, and refuses bad options and files" with scenarios {
  with_tool(() => {
    write_point(1s, seed_b: 2)
    expect run_sync() == refusal(
      1,
      "no clock offset: none clearly fits; check that both tracks show the same bounce or point, "
        + "and that neither camera has moved",
    )
    expect run_sync("--pixel-error 0") is CommandResult { exit_code: 2, stdout: "", .. }
    write_file("b.csv", "time,x,y\n1,1921,5\n")
    expect run_sync() == refusal(2, "b.csv: line 2: the pixel is outside the 1920 x 1080 picture")
  })
}

test "auto prints the offset, and calls with it and the larger clock error" with scenarios {
  with_tool(() => {
    write_point(-7.0892s)
    (option, error) = each(("", "2ms"), (locked, "1ms"), ("--clock-error 1.5ms", "1.5ms"))
    given = run_call("--lines singles --clock-offset -7.089s --clock-error {error}")
    expect given.stdout.count("Bounce:") == 2
    expect run_call("--lines singles --clock-offset auto {option}")
      == CommandResult { ..given, stdout: offset_line("7.089 s behind") + given.stdout }
  })
}

test "auto refuses as sync does, and keeps to the sync tolerance" with scenarios {
  with_tool(() => {
    write_point(1s, seed_b: 2)
    expect run_call("--lines singles --clock-offset auto") == run_sync()

    write_point(1s)
    expect run_call("--lines singles --clock-offset auto --sync-tolerance 1999us")
      == CommandResult { ..unpaired("1.999ms", "2.0"), stdout: offset_line("1.000 s ahead of") }
    expect run_call("--lines tramline --clock-offset auto")
      is CommandResult { exit_code: 2, stdout: "", .. }
  })
}
