// Runs the real main on a simulated machine, for the tests in commands/.
import server/scenarios { CommandResult, run_command }

pub fn with_tool(steps: fn()) { scenarios.run(main, autostart: false, () => steps()) }

pub fn run_call(options: Str) -> CommandResult {
  run_command("call a.json a.csv b.json b.csv --pixel-error 0.5 {options}")
}

pub fn run_sync(options: Str = "--pixel-error 0.5") -> CommandResult {
  run_command("sync a.json a.csv b.json b.csv {options}")
}

// The scene's cameras keep perfect time.
pub const locked = "--clock-error 0ms"

pub fn refusal(exit_code: u8, message: Str) -> CommandResult {
  CommandResult { exit_code, stderr: "linecall: {message}\n" }
}

pub fn unpaired(tolerance: Str, nearest: Str) -> CommandResult {
  refusal(
    1,
    "no two frames are within the sync tolerance of {tolerance}; the nearest are {nearest} ms apart. "
      + "Clocks that differ need --clock-offset auto, and slow cameras a larger --sync-tolerance",
  )
}

// The lines that come first, and then each event's paragraph.
pub fn paragraphs(result: CommandResult) -> List<Text> {
  result.stdout.trim_end().split_text("\n\n").map(paragraph => "{paragraph}\n")
}

// The first line about the first bounce.
pub fn headline(options: Str) -> Text { run_call(options).stdout.lines()[2] }
