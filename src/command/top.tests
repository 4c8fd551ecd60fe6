// How --top cuts the lists short.
import server/scenarios { run_command, write_file }
import ../main { with_tool }
import ./helpers { header }

// Results that give 22 groups, 22 breakages and 22 machines with a run set aside. The first group
// has 22 tests.
fn long_lists() -> Text {
  var rows = List<Text>()
  for n in 0..22 {
    rows.push("r0,m,1,together{n},fail")
    rows.push("r0,m,1,steady{n},pass")
    rows.push("r0,m,2,together{n},pass")
    if n > 0 { rows += ["r{n},m,1,alone{n},fail", "r{n},m,2,alone{n},pass"] }
    rows.push("s{n},m,1,broken{n},fail")
    for victim in 0..5 { rows.push("t,dead{n},1,steady{victim},fail") }
  }

  header + rows.map(row => "{row},60,2026-11-02T12:00:00Z\n").join("")
}

test "--top limits every list, and no total" with scenarios {
  with_tool(() => {
    write_file("in/a.csv", long_lists())
    for (options, shown) in [("", 20), ("--top 1", 1), ("--top 21", 21), ("--top 22", 22)] {
      output = run_command("in {options}").stdout
      lines = output.lines().map(line => line.trim())
      expect lines.count(line => line.contains(" minutes in ")) == shown
      for name in ["together", "broken", "dead"] {
        expect lines.count(line => line.starts_with(name)) == shown
      }

      left_out = lines.count(line => line.starts_with("... and {22 - shown} more "))
      expect left_out == if shown < 22 { 4 } else { 0 }
      expect output.contains("FLAKY TESTS: 43 in 22 groups")
      expect lines.any(line => line.words().list() == ["Total", "22", "43.0"])
    }
  })
}
