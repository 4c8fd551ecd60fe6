// Reads one CSV file of test results.
import csv
import ./collector { Collector, Refusal, Row }
import ./history { Outcome }
import ./values { BadLine, Invalid, unexpected }

const conflict_advice = `If these are separate builds, name them in a "build" column`

// Where each column is in a file's rows.
data Columns {
  revision: Int,
  build: Int?,
  attempt: Int,
  machine: Int,
  test_name: Int,
  outcome: Int,
  duration: Int,
  started: Int,
}

fn find_columns(header: [Text]) -> Columns {
  Columns {
    revision: required_column(header, "revision"),
    build: find_column(header, "build"),
    attempt: required_column(header, "attempt"),
    machine: required_column(header, "machine"),
    test_name: required_column(header, "test"),
    outcome: required_column(header, "outcome"),
    duration: required_column(header, "duration"),
    started: required_column(header, "started"),
  }
}

fn find_column(header: [Text], name: Str) -> Int? {
  names = header.map(cell => cell.trim().lower_ascii())
  if names.count(other => other == name) > 1 {
    fail Invalid { message: "the header has two \"{name}\" columns" }
  }

  names.find_where(other => other == name)
}

fn required_column(header: [Text], name: Str) -> Int {
  find_column(header, name) else fail Invalid { message: "the header has no \"{name}\" column" }
}

fn parse_outcome(cell: Str) -> Outcome? {
  match cell.trim().lower_ascii() {
    "pass" | "passed" => :passed
    "fail" | "failed" | "error" => :failed
    "skip" | "skipped" => :skipped
    else => none
  }
}

fn parse_row(cells: [Text], at: Columns) -> Row {
  outcome = parse_outcome(cells[at.outcome])
    else fail unexpected(cells[at.outcome], "an outcome of pass, fail or skip")
  Row {
    revision: values.name(cells[at.revision], "revision"),
    build: if at.build is some(column) { cells[column].trim() } else { "" },
    attempt: values.attempt(cells[at.attempt]),
    machine: values.name(cells[at.machine], "machine"),
    test_name: values.name(cells[at.test_name], "test"),
    outcome,
    duration: values.duration(cells[at.duration], outcome),
    started: values.start(cells[at.started]),
  }
}

// Adds every row of a file. It stops at the first bad one, since a report on part of the results
// could blame the wrong tests.
pub fn read_into(edit collector: Collector, text: Str) {
  var reader = csv.reader(text, ',')
  {
    if not reader.next() { fail Invalid { message: "the file has no header" } }
    columns = find_columns(reader.row)
    width = reader.row.size
    while reader.next() {
      if reader.row.size != width {
        fail Invalid { message: "expected {width} cells, but found {reader.row.size}" }
      }

      collector.add(parse_row(reader.row, columns))
    }
  } catch e {
    fail match e {
      csv.ParseError(bad) => BadLine { line: bad.line, message: "{bad.kind.message()}" }
      Invalid(invalid) => BadLine { line: reader.line, message: invalid.message }
      Refusal(refusal) => BadLine { line: reader.line, message: refusal.message(conflict_advice) }
    }
  }
}
