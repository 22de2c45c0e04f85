must only panic explicitly
must terminate
must be proved

import cli
import io
import ./edit_list
import ./frames { Halves, TicksPerSecond, Time }
import ./placer { TimelineSettings }
import ./report
import ./standards { StandardRate }
import ./timecode { Labels, Timecode, midnight }
import ./timestamps

// Recovers the exact frame rate behind rounded timestamps, and marks where it changes.
// FILE, or standard input, has each frame's time in whole ticks, one on each line.
data Options {
  file: cli.FileOrDash?,
  ticks: TicksPerSecond = 1000,        // the input's ticks in a second
  new_ticks: TicksPerSecond = 90_000,  // the new clock's ticks in a second
  show: report.Show = :all,            // what to print
  halves: Halves = :up,                // which way half a tick was rounded
  snap: Bool,                          // use the nearest standard rate within 1%, if it fits
  timeline: StandardRate?,             // print an edit list for a timeline at this standard rate
  start: Timecode?,                    // the timeline's first timecode (00:00:00:00 by default)
} where start is none or timeline is not none, "--start needs --timeline"

Options is cli.Cli {
  file as "FILE",
  ticks as "-t --ticks",
  new_ticks as "-n --new-ticks",
  show as "-s --show",
  halves as "--halves",
  snap as "--snap",
  timeline as "--timeline RATE",
  start as "--start TIMECODE"
}

fn Options.labels(self) -> Labels? { Labels(try @timeline, @start else midnight) }

fn main() -> u8 {
  // The report or the edit list is printed at most once, and nothing else is but the help.
  claim report.write.calls.size + edit_list.write.calls.size <= 1
  claim never uses Stdout except [report.write, edit_list.write, cli.read, cli.report]

  // Once it has its options, it exits with 0 just when the whole of it was written.
  claim if result == 0 {
    report.write returned _ or edit_list.write returned _ or cli.read failed _
  }

  claim if report.write returned _ or edit_list.write returned _ { result == 0 }

  // There's neither for a clip that couldn't be read to its end, or that had a bad line.
  claim before report.write(_, _) {
    io.Reader.each_line returned _ and timestamps.read_line never failed
  }

  claim before edit_list.write(_, _, _) {
    io.Reader.each_line returned _ and timestamps.read_line never failed
  }

  // The report uses the options that were given, each in its own place.
  claim before report.write(_, used) {
    any cli.read<Options>(_) returned given {
      used.ticks == given.ticks
        and used.new_ticks == given.new_ticks
        and used.show == given.show
        and used.halves == given.halves
        and used.snap == given.snap
        and given.timeline is none
    }
  }

  // So does the edit list.
  claim before edit_list.write(_, labels, used) {
    any cli.read<Options>(_) returned given {
      given.timeline == labels.rate
        and labels.start == (given.start else midnight)
        and used.rate == labels.rate
        and used.ticks == given.ticks
        and used.halves == given.halves
    }
  }

  options = cli.read<Options>("framerate") catch e { return cli.report(e) }
  timeline = options.labels() catch e { return io.report(2, "framerate: {e.message}") }

  // All the input is read first, so that a bad line can't leave half a report.
  var times = List<Time>(), line_number = 0
  io.reader_or_stdin(options.file?.path()).each_line(line => {
    // Each line is parsed once, as it is, and a clip may be as long as README.md says.
    claim timestamps.read_line.calls.size == 1
    claim timestamps.read_line(_, line, 500_000_000) called

    line_number += 1
    timestamps.read_line(edit times, line)
  }) catch e {
    return match e {
      timestamps.Problem(problem) =>
        io.report(1, "framerate: line {line_number}: {problem.message}")
      io.Error(reason) => io.report(2, "framerate: {reason}")
    }
  }

  if times.is_empty() { return io.report(1, "framerate: there are no timestamps") }

  {
    if timeline is some(labels) {
      _ = edit_list.write(times, labels, TimelineSettings {
        rate: labels.rate,
        ticks: options.ticks,
        halves: options.halves,
      })
    } else {
      _ = report.write(times, report.Settings {
        ticks: options.ticks,
        new_ticks: options.new_ticks,
        show: options.show,
        halves: options.halves,
        snap: options.snap,
      })
    }
  } catch e {
    // A reader such as `head` has had enough, so end quietly, as other commands do.
    if e.reason is :closed { return 141 }
    return io.report(3, "framerate: the report is incomplete: {e}")
  }

  0
}
