import tasks
import ./history { History, Result, Run }
import ./sketches { usual }

const header = "revision,machine,attempt,test,outcome,duration,started"
const noon = "2026-11-02T12:00:00Z"

fn read(text: Str) -> History {
  var collector = Collector.new()
  read_into(edit collector, text)
  collector.finish(usual)
}

fn complaint(text: Str) -> Text {
  _ = read(text) catch e { return "{e.line}: {e.message}" }
  "none"
}

test "columns are found by name, and the others are ignored" {
  history = read(
    "\u{feff}Test, Outcome,log,started,duration,attempt,machine,build,revision\r\n"
      + "\"adds(1, 2)\", FAILED ,\"a\nb\",1970-01-01T01:00:00+01:00,1.5,2,m1,unit,abc\r\n"
  )
  expect history.test_names == ["adds(1, 2)"] and history.revisions[0].name == "abc"

  attempt = history.revisions[0].attempts[0]
  failure = Result { test_id: 0, outcome: :failed, duration: 1_500_000, started: Moment.epoch() }
  expect attempt.build == "unit" and attempt.number == 2
  expect attempt.runs == [Run { machine: "m1", results: [failure] }]
}

test "spaces around a cell change nothing" {
  expect read("{header},build\n r , m , 1 , a , pass , 1 , {noon} , b ")
    == read("{header},build\nr,m,1,a,pass,1,{noon},b")
}

expect parse_outcome(each("pass", "Passed")) == :passed
expect parse_outcome(each("fail", "failed", "ERROR")) == :failed
expect parse_outcome(each("skip", "skipped")) == :skipped
expect parse_outcome(each("", "flaky")) is none

test "a bad header is refused" {
  expect complaint("") == "1: the file has no header"
  expect complaint("revision,attempt\n") == `1: the header has no "machine" column`
  expect complaint("{header},Test\n") == `1: the header has two "test" columns`
  expect complaint("{header}\n") == "none"
}

test "a bad row is refused with its line" {
  start = "{header}\nr,m,1,a,pass,1,{noon}\n"
  expect complaint("{start}r,m,1,b,pa") == "3: expected 7 cells, but found 5"
  expect complaint("{start}r,m,1,b,pass,1,{noon},x") == "3: expected 7 cells, but found 8"
  expect complaint("{start} ,m,1,b,pass,1,{noon}") == "3: the revision is blank"
  expect complaint("{start}r,m,0,b,pass,1,{noon}")
    == `3: expected an attempt number of 1 or more, but found "0"`
  expect complaint("{start}r,m,1,b,ok,1,{noon}")
    == `3: expected an outcome of pass, fail or skip, but found "ok"`
  expect complaint("{start}r,m,1,b,pass,-1,{noon}")
    == `3: expected a duration in seconds, but found "-1"`
  expect complaint("{start}r,m,1,b,pass,1,today")
    == `3: expected a start time such as 2026-11-02T09:30:00Z, but found "today"`
  expect complaint("{start}r,m,1,a,fail,1,{noon}")
    == "3: {Refusal.conflict("a").message(conflict_advice)}"
  expect complaint("{start}\"r,m").starts_with("3: ")
}

test "a damaged file is read or refused, without a panic or a hang" (position: u16, byte: u8?) {
  var input = copy "{header},build\nr,m,1,\"a\",pass,1.5,{noon},b\nr,m,2,a,skip,,{noon},\n".bytes
  index = Int(position) % input.size
  if byte is some(changed) { input[index] = changed } else { input.truncate(index) }
  _ = tasks.isolated(
    limits: tasks.Limits { cpu: :total(1s), memory: 1 << 28 },
    () => complaint(input.utf8_lossy()).size,
  )
}
