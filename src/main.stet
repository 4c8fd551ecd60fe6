// flaky [OPTIONS] FOLDER
//
// This is the only module that reads files or prints.
import cli
import io
import system
import ./collector { Collector }
import ./evidence { AtLeastOne, Percent, Threshold }
import ./report
import ./rows
import ./values { BadLine }

// Ranks unreliable tests by the build minutes that their reruns wasted.
//
// Reads every .csv file in FOLDER and below it. The columns are revision, machine, attempt, test,
// outcome, duration (in seconds), started and, optionally, build.
data Options {
  folder: cli.File,
  top: AtLeastOne = 20,            // show at most N entries in each list
  aside_percent: Percent = 90,     // set a run aside if it fails at least N percent of its tests
  aside_failures: AtLeastOne = 5,  // but only if it fails at least N tests
}

Options is cli.Cli { folder as "FOLDER" }

data BadResults { message: Text }

fn read_folder(folder: Path, edit collector: Collector) -> report.Sources {
  var file_count = 0, ignored_count = 0
  for entry in io.walk(folder, _ => true) {
    if entry.stat.kind == :folder { continue }
    if not entry.name.lower_ascii().ends_with(".csv") {
      ignored_count += 1
      continue
    }

    rows.read_into(edit collector, io.read_text(entry.path)) catch BadLine(bad) {
      fail BadResults { message: "{entry.name}:{bad.line}: {bad.message}" }
    }

    file_count += 1
  }

  if collector.result_count == 0 {
    fail BadResults { message: "the folder has no .csv file with test results in it" }
  }

  report.Sources {
    file_count,
    ignored_count,
    result_count: collector.result_count,
    repeat_count: collector.repeat_count,
  }
}

fn report_for(options: Options) -> Text {
  var collector = Collector.new()
  sources = read_folder(options.folder.path(), edit collector)
  threshold = Threshold { percent: options.aside_percent, failures: options.aside_failures }
  report.render(sources, collector.finish(threshold), threshold, options.top)
}

fn main() -> u8 {
  options = cli.read<Options>("flaky") catch e { return cli.report(e) }
  text = report_for(options) catch e {
    return match e {
      BadResults(bad) => io.report(1, "flaky: {system.unquoted_line(bad.message)}")
      io.Error(reason) => io.report(2, "flaky: {reason}")
    }
  }

  io.write_stdout(text) catch e { return io.report(3, "flaky: output was lost: {e}") }
  0
}
