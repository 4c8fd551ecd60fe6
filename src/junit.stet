// Reads one JUnit XML file of test results.
import ./collector { Collector, Refusal, Row }
import ./history { Micros, Outcome }
import ./layout { Place }
import ./tags { Malformed, Reader }
import ./values { BadLine, Invalid }

const conflict_advice =
  `Tests in one run need different names. If these are separate builds, put {build} in --layout`

fn line_at(offset: Size, text: Str) -> Int { 1 + text.first_bytes(offset).count("\n") }

pub fn malformed(error: Malformed, text: Str) -> BadLine {
  BadLine { line: line_at(error.offset, text), message: "malformed XML: {error.fault.message}" }
}

// An attribute that an element passes down to those inside it. `given` has each open element's
// depth and value, if it has one.
type Inherited { name: Text, given: List<(Int, Text)> = [] }

// Moves on to the element that the reader has just opened.
fn Inherited.enter(edit self, reader: Reader) {
  while @given.last() is some((depth, _)) and depth >= reader.depth() { _ = @given.pop() }
  if reader.attribute(@name) is some(value) { @given.push((reader.depth(), value)) }
}

fn Inherited.nearest(self) -> Str {
  (@given.last() else fail Invalid { message: "the testcase has no {@name} on or around it" }).1
}

// Adds every testcase of a file. Like a CSV file, it stops at the first bad one.
pub fn read_into(edit collector: Collector, text: Str, place: Place) {
  var offset: Size = 0
  var hostname = Inherited { name: "hostname" }, timestamp = Inherited { name: "timestamp" }
  {
    var reader = Reader.new(text)
    while reader.next() is some(tag) {
      if tag != :open { continue }
      hostname.enter(reader)
      timestamp.enter(reader)
      if reader.name != "testcase" { continue }

      offset = reader.offset
      case = read_case(edit reader)
      collector.add(Row {
        revision: place.revision,
        build: place.build,
        attempt: place.attempt,
        machine: place.machine else values.name(hostname.nearest(), "hostname"),
        test_name: case.test_name,
        outcome: case.outcome,
        duration: case.duration,
        started: place.started else values.start_or_utc(timestamp.nearest()),
        extra_tries: case.extra_tries,
      })
    }
  } catch e {
    line = line_at(offset, text)
    fail match e {
      Malformed(error) => malformed(error, text)
      Invalid(invalid) => BadLine { line, message: invalid.message }
      Refusal(refusal) => BadLine { line, message: refusal.message(conflict_advice) }
    }
  }
}

data Case { test_name: Text, outcome: Outcome, duration: Micros, extra_tries: List<Micros> }

// Reads the testcase that the reader has just opened, up to its end.
fn read_case(edit reader: Reader) -> Case {
  test_name = full_name(reader)
  time: Text? = reader.attribute("time")
  depth = reader.depth()
  var outcome: Outcome = if is_marked_not_run(reader) { :skipped } else { :passed }
  var extra_times = List<Micros?>()
  while reader.next_child(depth) {
    match reader.name {
      "failure" | "error" => outcome = :failed
      "skipped" => if outcome != :failed { outcome = :skipped }
      "flakyFailure" | "flakyError" | "rerunFailure" | "rerunError" => {
        extra_times.push(
          reader.attribute("time").map(text => values.grouped_duration(text, :failed))
        )
      }
      else => {}
    }
  }

  duration = values.grouped_duration(time else "0", outcome)
  Case { test_name, outcome, duration, extra_tries: extra_times.map(extra => extra else duration) }
}

// Some runners, such as GoogleTest, give a disabled test no `skipped` child.
fn is_marked_not_run(reader: Reader) -> Bool {
  status = (reader.attribute("status") else "").trim().lower_ascii()
  result = (reader.attribute("result") else "").trim().lower_ascii()
  status is "notrun" | "disabled" | "skipped" or result is "suppressed" | "skipped"
}

fn full_name(reader: Reader) -> Text {
  name = reader.attribute("name") else fail Invalid { message: "the testcase has no name" }
  class_name = (reader.attribute("classname") else "").trim()

  // A class whose setup failed is written as a testcase with a blank name.
  if name.is_blank() { return values.name(class_name, "testcase's name") }
  if class_name.is_empty() { name.trim() } else { "{class_name}.{name.trim()}" }
}
