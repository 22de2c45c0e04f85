// Reading the options, and refusing bad ones.
import server/scenarios { CommandResult, run_command }
import ./main { clip_report, with_tool }

test "--ticks sets the input's clock, and each clock has to be within the limits" with scenarios {
  with_tool(() => {
    expect run_command("clip --ticks 2000").stdout.contains("rate: 50 fps")
    expect run_command("clip --new-ticks 0").exit_code == 2
    expect run_command("clip --ticks 0").exit_code == 2
    expect run_command("clip --ticks 4294967296").exit_code == 2
  })
}

test "it prints either part of the report alone" with scenarios {
  with_tool(() => {
    expect run_command("clip --show times --new-ticks 600")
      == CommandResult { stdout: "0\n24\n48\n" }
    expect run_command("clip --show stretches")
      == CommandResult { stdout: clip_report.cut_text("  times").0 }
  })
}

test "halves go up unless the option says either, and it takes no other name" with scenarios {
  with_tool(() => {
    late = "0\n40\n81\n120\n160\n"
    expect run_command("", input: late) == run_command("--halves up", input: late)
    expect run_command("", input: late) != run_command("--halves either", input: late)
    expect run_command("--help").stdout.contains("--halves NAME")

    refused = run_command("--halves even", input: "0\n40\n")
    expect refused.exit_code == 2 and refused.stdout == "" and refused.stderr.contains("halves")
  })
}

test "--snap is in the help, and takes no value" with scenarios {
  with_tool(() => {
    expect run_command("--help").stdout.contains("  --snap  ")
    expect run_command("--snap clip") == CommandResult { stdout: clip_report }

    refused = run_command("--snap=24 clip")
    expect refused.exit_code == 2 and refused.stdout == "" and refused.stderr.contains("snap")
  })
}

test "a bad rate or start is refused by name, before any input is read" with scenarios {
  with_tool(() => {
    for (args, name) in [
      ("--timeline 26", "--timeline"),
      ("--timeline 29.97 --start 00:01:00;01", "--start"),
      ("--timeline 25 --start 00:00:00:25", "--start"),
      ("--timeline 25 --start 24:00:00:00", "--start"),
      ("--timeline 30 --start 00:00:00;00", "--start"),
      ("--start 00:00:00:00", "--start"),
    ] {
      refused = run_command(args, input: "0\n40\n")
      expect refused.exit_code == 2 and refused.stdout == ""
      expect refused.stderr.starts_with("framerate: {name} ")
      expect run_command(args, input: "x\n") == refused
    }
  })
}

test "--start needs --timeline" with scenarios {
  with_tool(() => {
    refused = run_command("--start 01:00:00:00", input: "0\n40\n")
    expect refused.exit_code == 2 and refused.stdout == "" and refused.stderr.contains("--timeline")
  })
}
