// flaky [OPTIONS] FOLDER
//
// This is the only module that reads files or prints.
import cli
import io
import system
import time
import ./collector { Collector }
import ./junit
import ./layout { Layout }
import ./numbers { AtLeastOne, Percent }
import ./report
import ./rows
import ./set_aside { Threshold }
import ./values { BadLine, Invalid }
import ./xml_files

// Ranks unreliable tests by the build minutes that their reruns wasted.
//
// Reads every .csv file in FOLDER and below it. The columns are revision, machine, attempt, test,
// outcome, duration (in seconds), started and, optionally, build.
//
// With --layout, it reads JUnit .xml files too. PATTERN matches their first folders below FOLDER,
// as in {revision}/try-{attempt}/{machine}. It needs {revision} and {attempt}, and may have
// {build}, {machine}, {started} and * for any folder.
//
// With --since, the report leaves out results that started before DATE's midnight in UTC. DATE is
// written as 2026-12-01. Every file is still read and checked.
data Options {
  folder: cli.File,
  layout: Text?,                   // read JUnit XML too, from folders that fit PATTERN
  since: time.Date?,               // report only on results that started on or after DATE
  top: AtLeastOne = 20,            // show at most N entries in each list
  aside_percent: Percent = 90,     // set a run aside if it fails at least N percent of its tests
  aside_failures: AtLeastOne = 5,  // but only if it fails at least N tests
}

Options is cli.Cli {
  folder as "FOLDER", layout as "--layout PATTERN", since as "--since DATE"
}

data BadResults { message: Text }

// Returns false if the file is of a kind that's ignored.
fn read_file(entry: io.WalkEntry, xml_layout: Layout?, edit collector: Collector) -> Bool {
  name = entry.name.lower_ascii()
  if name.ends_with(".csv") {
    rows.read_into(edit collector, io.read_text(entry.path))
    return true
  }

  if name.ends_with(".xml") and xml_layout is some(pattern) {
    bytes = io.read(entry.path)
    match xml_files.kind_of(bytes) {
      :junit(text) => junit.read_into(edit collector, text, pattern.place_of(entry.name))
      :junit_not_utf8 => fail io.error(entry.path, :not_utf8)
      :other => return false
    }

    return true
  }

  false
}

fn read_folder(
  folder: Path,
  xml_layout: Layout?,
  since: time.Date?,
  edit collector: Collector,
) -> report.Sources {
  var file_count = 0, ignored_count = 0
  for entry in io.walk(folder, _ => true) {
    if entry.stat.kind == :folder { continue }
    is_read = read_file(entry, xml_layout, edit collector) catch e {
      match e {
        BadLine(bad) => fail BadResults { message: "{entry.name}:{bad.line}: {bad.message}" }
        Invalid(invalid) => fail BadResults { message: "{entry.name}: {invalid.message}" }
        io.Error(reason) => fail reason
      }
    }

    if is_read { file_count += 1 } else { ignored_count += 1 }
  }

  reads_xml = xml_layout is not none
  if collector.result_count == collector.left_out_count {
    kinds = if reads_xml { ".csv or .xml" } else { ".csv" }
    which = if since is some(date) { "that started on or after {date}" } else { "in it" }
    fail BadResults { message: "the folder has no {kinds} file with test results {which}" }
  }

  report.Sources {
    file_count,
    ignored_count,
    result_count: collector.result_count,
    repeat_count: collector.repeat_count,
    reads_xml,
    since,
    left_out_count: collector.left_out_count,
  }
}

fn report_for(options: Options) -> Text {
  xml_layout = options.layout.map(pattern => Layout.parse(pattern))
  var collector = Collector.new(options.since?.start_of_day())
  sources = read_folder(options.folder.path(), xml_layout, options.since, edit collector)
  threshold = Threshold { percent: options.aside_percent, failures: options.aside_failures }
  report.render(sources, collector.finish(threshold), threshold, options.top)
}

fn main() -> u8 {
  options = cli.read<Options>("flaky") catch e { return cli.report(e) }
  text = report_for(options) catch e {
    return match e {
      layout.BadPattern(bad) => cli.report(cli.invalid("flaky", "--layout {bad.message}"))
      BadResults(bad) => io.report(1, "flaky: {system.unquoted_line(bad.message)}")
      io.Error(reason) => io.report(2, "flaky: {reason}")
    }
  }

  io.write_stdout(text) catch e { return io.report(3, "flaky: output was lost: {e}") }
  0
}
