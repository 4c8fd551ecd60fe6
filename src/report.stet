// Words the report.
import ./history { History }

// How much was read, and what was passed over.
pub data Sources { file_count: Int, ignored_count: Int, result_count: Int, repeat_count: Int }

pub fn render(sources: Sources, history: History) -> Text { overview(sources, history) }

fn counted(count: Int, noun: Str) -> Text {
  "{count.with_commas()} {noun}{if count == 1 { "" } else { "s" }}"
}

fn overview(sources: Sources, history: History) -> Text {
  var text = "Read {counted(sources.result_count, "result")}"
  text += " of {counted(history.test_names.size, "test")}"
  text += " on {counted(history.revisions.size, "revision")},"
  text += " from {counted(sources.file_count, "file")}.\n"
  if sources.ignored_count > 0 {
    text += "Ignored {counted(sources.ignored_count, "file")} not named *.csv.\n"
  }

  if sources.repeat_count > 0 {
    text += "Ignored {counted(sources.repeat_count, "exact repeat")} of a result.\n"
  }

  text
}
