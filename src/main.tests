// Runs the real main on a simulated machine. The tests are in a file for each subject:
//
//     main_input.tests       reading the timestamps
//     main_options.tests     reading the options
//     main_stretches.tests   the report's stretches and drops
//     main_halves.tests      the report with --halves either
//     main_snap.tests        the report with --snap
//     main_edit_list.tests   edit lists
import server/scenarios { CommandResult, run_command }

// The machine has a file named "clip", whose report is `clip_report`.
pub fn with_tool(scene: fn()) {
  scenarios.run(main, autostart: false, files: [("clip", "0\r\n40\r\n80")], scene)
}

pub const clip_report = """
  stretch 1: frames 1 to 3, ticks 0 to 80
    rate: 25 fps
    offset: 0 ticks
    possible rates: 24.691358 to 25.316456 fps
    times at 90000 ticks a second:
      0
      3600
      7200

  """

// Expects a run to print exactly this report or edit list. `times` has spaces where the input has
// line breaks.
pub fn expect_output(args: Str, times: Str, stdout: Str) {
  with_tool(() => {
    expect run_command(args, input: times.replace(" ", "\n")) == CommandResult { stdout }
  })
}
