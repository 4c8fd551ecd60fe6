// The rules for a result's values, whichever kind of file they're in.
import time
import ./history { AttemptNumber, Micros, Outcome }

// What's wrong with a value, or with the text around it.
pub data Invalid { message: Text }

pub data BadLine { line: Int, message: Text }

pub fn unexpected(text: Str, wanted: Str) -> Invalid {
  Invalid { message: "expected {wanted}, but found \"{text}\"" }
}

pub fn name(text: Str, kind: Str) -> Str {
  if text.is_blank() { fail Invalid { message: "the {kind} is blank" } }
  text.trim()
}

pub fn attempt(text: Str) -> AttemptNumber {
  parse_attempt(text) else fail unexpected(text, "an attempt number of 1 or more")
}

fn parse_attempt(text: Str) -> AttemptNumber? { AttemptNumber.of(try text.trim().to_int()) }

pub fn duration(text: Str, outcome: Outcome) -> Micros {
  parse_duration(text, outcome) else fail unexpected(text, "a duration in seconds")
}

// In JUnit XML, a duration may have commas between thousands.
pub fn grouped_duration(text: Str, outcome: Outcome) -> Micros {
  if without_commas(text) is some(plain) and parse_duration(plain, outcome) is some(micros) {
    return micros
  }

  duration(text, outcome)
}

// Returns none unless the number has commas between its thousands, and a decimal point. Without the
// point, the comma in 1,234 might stand for one.
fn without_commas(number: Str) -> Text? {
  if not number.has(',') { return none }
  (whole, some(fraction)) = number.trim().cut('.') else return none
  for at, group in whole.trim_prefix("+").split(',').list() {
    has_right_size = if at == 0 { 1 <= group.size <= 3 } else { group.size == 3 }
    if not has_right_size or not group.bytes.all(byte => byte.is_digit()) { return none }
  }

  "{whole.replace(",", "")}.{fraction}"
}

// Many test runners give no duration for a test that they skipped.
fn parse_duration(text: Str, outcome: Outcome) -> Micros? {
  if text.is_blank() and outcome == :skipped { return 0 }
  seconds = try text.trim().to_float()
  if seconds < 0.0 { return none }
  Micros.of(try (seconds * 1e6).round().to_int())
}

pub fn start(text: Str) -> Moment {
  time.parse(text.trim()) else fail unexpected(text, "a start time such as 2026-11-02T09:30:00Z")
}

// Test runners seldom give a zone, so in JUnit XML and its folders a start without one is UTC.
pub fn start_or_utc(text: Str) -> Moment { time.parse("{text.trim()}Z") else start(text) }
