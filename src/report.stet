// Words the report.
import printf
import unicode
import ./evidence { AtLeastOne, Threshold }
import ./history { History, Micros }
import ./ledger { Cost }
import ./ranking { Group, Ranking }
import ./reruns { OtherCause }

const micros_per_minute = 60_000_000

// How much was read, and what was passed over.
pub data Sources { file_count: Int, ignored_count: Int, result_count: Int, repeat_count: Int }

// `top` is how many entries each list shows.
pub fn render(sources: Sources, history: History, threshold: Threshold, top: AtLeastOne) -> Text {
  ranking = Ranking.of(history, threshold)
  sections = [
    overview(sources, history),
    rerun_section(ranking),
    flaky_section(ranking, history, top),
  ]
  sections.join("\n")
}

fn overview(sources: Sources, history: History) -> Text {
  var text = "Read {counted(sources.result_count, "result")}"
  text += " of {counted(history.test_names.size, "test")}"
  text += " on {counted(history.revisions.size, "revision")},"
  text += " from {counted(sources.file_count, "file")}.\n"
  if sources.ignored_count > 0 {
    text += "Ignored {counted(sources.ignored_count, "file")} not named *.csv.\n"
  }

  if sources.repeat_count > 0 {
    text += "Ignored {counted(sources.repeat_count, "exact repeat")} of a result.\n"
  }

  text
}

table title(cause: OtherCause) -> Str {
  :breakage    => "Real breakages"
  :machine     => "Failing machines"
  :unclear     => "Machine or code, unclear"
  :unexplained => "No failure on record"
}

fn rerun_section(ranking: Ranking) -> Text {
  flaky = Cost {
    rerun_count: ranking.flaky_rerun_count,
    time: ranking.groups.sum(group => group.cost.time),
  }

  var lines: List<(Text, Cost)> = [("Flaky tests", flaky)]
  for cause in OtherCause.all {
    if ranking.other_costs.get(cause) is some(cost) { lines.push((title(cause), cost)) }
  }

  total = Cost {
    rerun_count: lines.sum(line => line.1.rerun_count),
    time: lines.sum(line => line.1.time),
  }

  if total.rerun_count == 0 { return "There were no reruns.\n" }
  lines.push(("Total", total))

  var rows: List<List<Text>> = [["Cause", "Reruns", "Minutes"]]
  for (cause, cost) in lines {
    rows.push([cause, cost.rerun_count.with_commas(), minutes(cost.time)])
  }

  "RERUNS\n" + unicode.format_table(rows, [:left, :right, :right])
}

fn flaky_section(ranking: Ranking, history: History, top: AtLeastOne) -> Text {
  if ranking.groups.is_empty() { return "No flaky tests were found.\n" }

  test_count = ranking.groups.sum(group => group.tests.size)
  var text = "FLAKY TESTS: {test_count.with_commas()} in {counted(ranking.groups.size, "group")},"
  text += " the most wasteful first\n"
  for at, group in ranking.groups.first_items(top) {
    text += group_entry(at + 1, group, history, top)
  }

  text + left_out(ranking.groups.size, top, "group")
}

fn group_entry(rank: Int, group: Group, history: History, top: AtLeastOne) -> Text {
  var text =
    "{rank}. {minutes(group.cost.time)} minutes in {counted(group.cost.rerun_count, "rerun")}\n"
  for test_id in group.tests.first_items(top) {
    text += "    {printf.replace_control_chars(history.test_names[test_id])}\n"
  }

  text + left_out(group.tests.size, top, "test", indent: "    ")
}

fn left_out(count: Int, top: AtLeastOne, noun: Str, indent: Str = "") -> Text {
  if count <= top { return "" }
  "{indent}... and {counted(count - top, "more {noun}")} (see --top)\n"
}

fn counted(count: Int, noun: Str) -> Text {
  "{count.with_commas()} {noun}{if count == 1 { "" } else { "s" }}"
}

fn minutes(time: Micros) -> Text {
  tenths =
    time.mul_div(10, micros_per_minute, :half_up) else panic("the result is less than the time")
  "{(tenths / 10).with_commas()}.{tenths % 10}"
}

expect minutes(2_999_999) == "0.0" and minutes(3_000_000) == "0.1"
expect minutes(Int.max_value()) == "153,722,867,280.9"
