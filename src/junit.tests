import tasks
import ./history { History, Result, Run }
import ./rows
import ./sketches { usual }
import ./xml_files

const bare = Place { revision: "r", build: "", attempt: 1, machine: none, started: none }

// Each case is on a line of its own, from line 2.
fn suite(cases: [Str]) -> Text {
  "<testsuite hostname='m' timestamp='1970-01-01T00:00:00'>\n{cases.join("\n")}\n</testsuite>"
}

fn read(text: Str, place: Place = bare) -> History {
  var collector = Collector.new()
  read_into(edit collector, text, place)
  collector.finish(usual)
}

fn runs_in(text: Str, place: Place = bare) -> List<Run> {
  read(text, place).revisions[0].attempts[0].runs
}

fn result_of(case: Str) -> Result { runs_in(suite([case]))[0].results[0] }

fn outcome_with(children: Str) -> Outcome {
  result_of("<testcase name='a'>{children}</testcase>").outcome
}

// Returns why a file is refused, or "none" if it's read or ignored.
pub fn complaint(text: Str) -> Text {
  {
    if xml_files.is_junit(text) { _ = read(text) }
  } catch e {
    return "{e.line}: {e.message}"
  }

  "none"
}

test "a test is its classname, a dot and its name" {
  expect read(suite([
    "<testcase classname=' shop ' name=' a &amp; &#98; '/>",
    "<testcase classname=' ' name='b'/>",
    "<testcase name='c'/>",
  ])).test_names == ["b", "c", "shop.a & b"]
}

test "a failure or an error comes before a skip, and only children count" {
  failure = each("<failure/>", "<error>text</error>")
  expect outcome_with(each(failure, "<skipped/>{failure}", "{failure}<skipped/>")) == :failed
  expect outcome_with("<properties><property/></properties><skipped/>") == :skipped
  expect outcome_with(each("", "<system-out>{failure}</system-out>", "<![CDATA[{failure}]]>"))
    == :passed
}

const marks: [Str] = ["notrun", "disabled", "skipped", "suppressed", "run", "completed", ""]

test "a mark of not having run is read as a skipped child, and no other mark counts" {
  children = each("", "<failure/>", "<error/>", "<skipped/>", "<flakyFailure/>")
  time = each("time='2'", "time=''", "")
  for status in marks {
    for result in marks {
      is_not_run = status is "notrun" | "disabled" | "skipped" or result is "suppressed" | "skipped"
      skip = if is_not_run { "<skipped/>" } else { "" }
      plain = suite(["<testcase name='a' {time}>{skip}{children}</testcase>"])
      for attributes in [
        "status='{status}' result='{result}'",
        "status=' {status.upper_ascii()}' result='{result.replace("s", "S")} '",
        "status='{status}' result='{result}'".replace("status=''", "").replace("result=''", ""),
      ] {
        marked = suite(["<testcase name='a' {time} {attributes}>{children}</testcase>"])
        expect complaint(marked) == complaint(plain)
        if complaint(plain) == "none" { expect read(marked) == read(plain) }
      }
    }
  }
}

test "a duration is the time, or 0 without one" {
  expect result_of("<testcase name='a' time=' 1.5 '/>").duration == 1_500_000
  expect result_of("<testcase name='a'><failure time='3'/></testcase>").duration == 0
  expect result_of("<testcase name='a' time=''><skipped/></testcase>").duration == 0
}

test "an extra try is a failure with the testcase's start, and by default the testcase's time" {
  tag = each("flakyFailure", "flakyError", "rerunFailure", "rerunError")
  children = "<{tag}><system-out/></{tag}><{tag} time='2' timestamp='2026-11-02T09:00:00'/>"
  run = runs_in(suite(["<testcase name='a' time='3'>{children}</testcase>"]))[0]
  own = Result { test_id: 0, outcome: :passed, duration: 3_000_000, started: Moment.epoch() }
  failure = Result { ..own, outcome: :failed }
  expect run.results == [own]
  expect run.extra_tries == [Result { ..failure, duration: 2_000_000 }, failure]
}

test "an extra try's time has to be good, even in a skipped testcase" {
  time = each("", "-1")
  expect complaint(suite(["<testcase name='a'><skipped/><rerunError time='{time}'/></testcase>"]))
    == "2: expected a duration in seconds, but found \"{time}\""
}

// The history that CSV gives for a test that passed, or none if it's refused.
fn as_in_csv(test_name: Str, seconds: Str) -> History? {
  var collector = Collector.new()
  rows.read_into(
    edit collector,
    "revision,machine,attempt,test,outcome,duration,started\n"
      + "r,m,1,\"{test_name}\",pass,\"{seconds}\",1970-01-01T00:00:00Z\n",
  ) catch _ {
    return none
  }

  collector.finish(usual)
}

fn as_in_xml(case: Str) -> History? {
  read(suite([case])) catch _ { none }
}

// Each way to write a character in XML.
fn spellings_of(code: u8) -> List<Text> { ["{Char(code)}", "&#{code};", "&#x{code.hex(2)};"] }

test "a control character other than NUL changes nothing in text, CDATA or an unused value" {
  for written in spellings_of(u8(each(1..32))) {
    text = "<testsuites name='{written}'>{written}"
      + suite([
        "<testcase name='a' file='{written}' time='1'>{written}<![CDATA[{written}]]>",
        "<system-out by=\"{written}\">{written}[0m<![CDATA[{written}]]></system-out></testcase>",
      ])
      + "</testsuites>"
    expect complaint(text) == "none" and read(text) == as_in_csv("a", "1")
  }
}

test "a control character in a value that's used follows CSV's rules" {
  code = u8(each(1..32))
  char = Char(code)

  // XML reads a raw tab or line break in a value as a space.
  for written in spellings_of(code).filter(text => text is not "\t" | "\n" | "\r") {
    expect as_in_xml("<testcase name='{written}a{written}b' time='1'/>")
      == as_in_csv("{char}a{char}b", "1")
    expect as_in_xml("<testcase name='{written}' time='1'/>") == as_in_csv("{char}", "1")
    expect as_in_xml("<testcase name='a' time='{written}1'/>") == as_in_csv("a", "{char}1")
  }
}

test "commas between thousands change no time, and only XML has them" (whole: u32, fraction: u16) {
  plain = "{whole}.{fraction}"
  grouped = "{Int(whole).with_commas()}.{fraction}"
  case = "<testcase name='a' time='{plain}'><flakyFailure time='{plain}'/></testcase>"
  expect as_in_xml(case.replace(plain, grouped)) == read(suite([case]))
  expect (as_in_csv("a", grouped) is none) == (whole >= 1000)
}

// Of all the ways to put commas and points among these digits, just those in `good` are numbers.
test "any other comma in a time is refused" {
  digits = "1234567".first_bytes(each(1..=7))
  var good = Set<Text>(), times: List<Text> = [""]
  for size in 1..=digits.size {
    whole = digits[..size].to_int() else panic("these are digits")
    good.add("{whole.with_commas()}.{digits[size..]}")
  }

  for at in 0..=digits.size {
    digit = digits.slice(at, at + 1) else ""
    times = times
      .flat_map(start => ["", ",", "."].map(mark => "{start}{mark}{digit}"))
      .filter(start => start.count(".") <= 1)
  }

  for time in times.filter(time => time.has(',')) {
    expected = if good.has(time) { as_in_csv("a", time.replace(",", "")) } else { none }
    expect as_in_xml("<testcase name='a' time='{time}'/>") == expected
  }
}

test "a test is named by whichever of its classname and its name isn't blank" {
  class_name = each("", " ", "db.Setup", " db.Setup ")
  name = each("", " ", "&#9;", "opens", " opens ")
  parts = [class_name.trim(), name.trim().trim_prefix("&#9;")].filter(part => part != "")
  expect as_in_xml("<testcase classname='{class_name}' name='{name}'/>")
    == as_in_csv(parts.join("."), "0")
  expect as_in_xml("<testcase name='{name}'/>") == as_in_csv(name.trim_prefix("&#9;"), "0")
  expect as_in_xml("<testcase classname='{class_name}'/>") is none
}

const nested = """
  <testsuites hostname='outer' timestamp='1970-01-01T01:00:00'>
    <testsuite hostname='inner'>
      <testsuite timestamp='1970-01-01T03:00:00+01:00'><testcase name='a'/></testsuite>
      <testcase name='b' hostname='own' timestamp='1970-01-01T03:00:00Z'/>
      <testcase name='c' time='1'><failure/><rerunFailure time='2'/></testcase>
    </testsuite>
    <testsuite hostname='' timestamp='never'/>
    <testcase name='d'/>
  </testsuites>
  """

// Each result's machine, and the hour when it started, in order of machine and test.
fn origins(place: Place) -> Text {
  runs_in(nested, place)
    .flat_map(run => run.results.map(found => "{run.machine} {found.started.seconds() / 3600}"))
    .join(", ")
}

test "the machine and the start come from the path, or else from the nearest element" {
  expect origins(bare) == "inner 2, inner 1, outer 1, own 3"
  expect origins(Place { ..bare, machine: "m" }) == "m 2, m 3, m 1, m 1"
  expect origins(Place { ..bare, started: Moment.epoch() }) == "inner 0, inner 0, outer 0, own 0"
}

test "suites nest to any depth" {
  deep = "<testsuite>".repeat(2000) + "<testcase name='a'/>" + "</testsuite>".repeat(2000)
  expect read(suite([deep])).test_names == ["a"]
}

fn complaint_about(attributes: Str) -> Text {
  complaint(suite(["<testcase name='a'/>", "<testcase {attributes}>\n</testcase>"]))
}

test "a missing or bad value is refused with its testcase's line" {
  expect complaint_about("classname='a'") == "3: the testcase has no name"
  expect complaint_about("classname=' ' name=' '") == "3: the testcase's name is blank"
  expect complaint_about("name='b' hostname=''") == "3: the hostname is blank"
  expect complaint_about("name='b' timestamp='today'")
    == `3: expected a start time such as 2026-11-02T09:30:00Z, but found "today"`

  time = each("", "-1", "1,000", "-1,000.5", "1,000.5s")
  expect complaint_about("name='b' time='{time}'")
    == "3: expected a duration in seconds, but found \"{time}\""
  expect complaint("<testsuite><testcase name='a'/></testsuite>")
    == "1: the testcase has no hostname on or around it"
  expect complaint("<testsuite hostname='m'><testcase name='a'/></testsuite>")
    == "1: the testcase has no timestamp on or around it"
}

test "tries that are written as separate testcases are repeats or conflicts" {
  expect complaint_about("name='a'") == "none"
  expect complaint_about("name='a' time='1'")
    == "3: {Refusal.conflict("a").message(conflict_advice)}"
}

test "a damaged file is read or refused, without a panic or a hang" (position: u16, byte: u8?) {
  var input = copy nested.bytes
  index = Int(position) % input.size
  if byte is some(changed) { input[index] = changed } else { input.truncate(index) }
  _ = tasks.isolated(
    limits: tasks.Limits { cpu: :total(1s), memory: 1 << 28 },
    () => complaint(input.utf8_lossy()).size,
  )
}
