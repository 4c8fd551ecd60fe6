// Words the report.
import printf
import time
import unicode
import ./definitions {
  is_past_flaking, passed_since_on_other_code, recovery_follows_every_failure, sightings_of,
}
import ./history { History, Micros, TestId }
import ./ledger { Cost }
import ./numbers { AtLeastOne }
import ./ranking { Group, Ranking }
import ./recovery { TrackRecord }
import ./reruns { OtherCause }
import ./set_aside { Threshold }
import ./suspects

const micros_per_minute = 60_000_000

// How much was read, and what was passed over.
pub data Sources {
  file_count: Int,
  ignored_count: Int,
  result_count: Int,
  repeat_count: Int,
  reads_xml: Bool = false,
  since: time.Date? = none,
  left_out_count: Int = 0,
}

// `top` is how many entries each list shows.
pub fn render(sources: Sources, history: History, threshold: Threshold, top: AtLeastOne) -> Text {
  ranking = Ranking.of(history)
  sections = [
    overview(sources, history),
    rerun_section(ranking),
    flaky_section(ranking, history, top),
    breakage_section(history, top),
    machine_section(history, threshold, top),
  ]
  sections.join("\n")
}

fn overview(sources: Sources, history: History) -> Text {
  var text = "Read {counted(sources.result_count, "result")}"
  text += " of {counted(history.test_names.size, "test")}"
  text += " on {counted(history.revisions.size, "revision")},"
  text += " from {counted(sources.file_count, "file")}.\n"
  if sources.ignored_count > 0 {
    wanted = if sources.reads_xml { "in CSV or JUnit XML" } else { "named *.csv" }
    text += "Ignored {counted(sources.ignored_count, "file")} not {wanted}.\n"
  }

  if sources.repeat_count > 0 {
    text += "Ignored {counted(sources.repeat_count, "exact repeat")} of a result.\n"
  }

  if sources.since is some(date) {
    text += "Left out {counted(sources.left_out_count, "result")} from before {date}.\n"
  }

  text
}

table title(cause: OtherCause) -> Str {
  :breakage    => "Real breakages"
  :machine     => "Failing machines"
  :unclear     => "Machine or code, unclear"
  :unexplained => "No failure on record"
}

fn rerun_section(ranking: Ranking) -> Text {
  flaky = Cost {
    rerun_count: ranking.flaky_rerun_count,
    time: ranking.groups.sum(group => group.cost.time),
  }

  var lines: List<(Text, Cost)> = [("Flaky tests", flaky)]
  for cause in OtherCause.all {
    if ranking.other_costs.get(cause) is some(cost) { lines.push((title(cause), cost)) }
  }

  total = Cost {
    rerun_count: lines.sum(line => line.1.rerun_count),
    time: lines.sum(line => line.1.time),
  }

  if total.rerun_count == 0 { return "There were no reruns.\n" }
  lines.push(("Total", total))

  var rows: List<List<Text>> = [["Cause", "Reruns", "Minutes"]]
  for (cause, cost) in lines {
    rows.push([cause, cost.rerun_count.with_commas(), minutes(cost.time)])
  }

  "RERUNS\n" + unicode.format_table(rows, [:left, :right, :right])
}

fn flaky_section(ranking: Ranking, history: History, top: AtLeastOne) -> Text {
  // A group is noted exactly when all its tests have recovered, even those that `top` hides.
  claim before group_heading(group, is_recovered) {
    is_recovered == every test_id in group.tests { is_past_flaking(test_id, history) }
  }

  // So nobody is told that a test has recovered when it hasn't passed since one of its failures,
  // or has only passed on code that it also failed on.
  claim before group_heading(group, is_recovered) {
    not is_recovered
      or every test_id in group.tests { passed_since_on_other_code(test_id, history) }
  }

  claim before test_entry(test_id, record, _) { record.sums_up(sightings_of(test_id, history)) }

  if ranking.groups.is_empty() { return "No flaky tests were found.\n" }

  flaky = ranking.groups.flat_map(group => group.tests)
  prove every test_id: TestId {
    not is_past_flaking(test_id, history) or passed_since_on_other_code(test_id, history)
  } by {
    recovery_follows_every_failure(test_id, history)
  }

  records = recovery.track_records(flaky, history)
  var text = "FLAKY TESTS: {flaky.size.with_commas()} in {counted(ranking.groups.size, "group")},"
  text += " the most wasteful first\n"
  for at, group in ranking.groups.first_items(top) {
    is_recovered = recovery.seems_recovered(group.tests, records)
    text += "{at + 1}. {group_heading(group, is_recovered)}\n"
    for test_id in group.tests.first_items(top) {
      text += test_entry(test_id, records[test_id], history)
    }

    text += hidden_note(group.tests.size, top, "test", indent: "    ")
  }

  text + hidden_note(ranking.groups.size, top, "group")
}

fn group_heading(group: Group, is_recovered: Bool) -> Text {
  claim result.ends_with(" - seems to have recovered") == is_recovered

  note = if is_recovered { " - seems to have recovered" } else { "" }
  "{minutes(group.cost.time)} minutes in {counted(group.cost.rerun_count, "rerun")}{note}"
}

fn test_entry(test_id: TestId, record: TrackRecord, history: History) -> Text {
  revision = history.revisions[record.last_flaky_revision]
  var text = "    {printf.replace_control_chars(history.test_names[test_id])}\n"
  text += "      flaked in {record.flake_count.with_commas()} of {counted(record.run_count, "run")},"
  text += " up to revision {printf.replace_control_chars(revision.name)}\n"
  text += "      last failed {time.date(record.last_failure)};"
  text += " passes since: {record.passes_since.with_commas()}"
  text += " (recovery takes {record.passes_needed.with_commas()})"
  if record.skips_since > 0 { text += "; skips since: {record.skips_since.with_commas()}" }
  text + "\n"
}

fn breakage_section(history: History, top: AtLeastOne) -> Text {
  tests = suspects.broken_tests(history)
  if tests.is_empty() { return "No breakages were found.\n" }

  var rows: List<List<Text>> = [["Test", "Revisions", "Failed again", "Last failed", "On revision"]]
  for broken in tests.first_items(top) {
    rows.push([
      history.test_names[broken.test_id],
      broken.revision_count.with_commas(),
      broken.repeated_count.with_commas(),
      "{time.date(broken.last.started)}",
      history.revisions[broken.last.revision].name,
    ])
  }

  "BREAKAGES: failed on a revision and never passed there, the latest first\n"
    + unicode.format_table(rows, [:left, :right, :right])
    + hidden_note(tests.size, top, "test")
}

fn machine_section(history: History, threshold: Threshold, top: AtLeastOne) -> Text {
  machines = suspects.suspect_machines(history)
  if machines.is_empty() { return "No runs were set aside.\n" }

  var rows: List<List<Text>> = [["Machine", "Runs", "At fault", "Last run", "On revision"]]
  for machine in machines.first_items(top) {
    rows.push([
      machine.name,
      machine.aside_count.with_commas(),
      machine.at_fault_count.with_commas(),
      "{time.date(machine.last.started)}",
      history.revisions[machine.last.revision].name,
    ])
  }

  "RUNS SET ASIDE: failed {threshold.percent}% of their tests or more\n"
    + unicode.format_table(rows, [:left, :right, :right])
    + hidden_note(machines.size, top, "machine")
}

// Says how many of a list's entries `top` hides.
fn hidden_note(count: Int, top: AtLeastOne, noun: Str, indent: Str = "") -> Text {
  if count <= top { return "" }
  "{indent}... and {counted(count - top, "more {noun}")} (see --top)\n"
}

fn counted(count: Int, noun: Str) -> Text {
  "{count.with_commas()} {noun}{if count == 1 { "" } else { "s" }}"
}

fn minutes(micros: Micros) -> Text {
  tenths =
    micros.mul_div(10, micros_per_minute, :half_up) else panic("the result is less than the time")
  "{(tenths / 10).with_commas()}.{tenths % 10}"
}

expect minutes(2_999_999) == "0.0" and minutes(3_000_000) == "0.1"
expect minutes(Int.max_value()) == "153,722,867,280.9"
