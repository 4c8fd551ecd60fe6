const plain = Place { revision: "a1", build: "", attempt: 2, machine: none, started: none }

fn place(pattern: Str, path: Str) -> Place { Layout.parse(pattern).place_of(path) }

fn complaint(pattern: Str, path: Str) -> Text {
  _ = place(pattern, path) catch Invalid(invalid) { return invalid.message }
  "none"
}

test "each placeholder gives its value, in any order" {
  expect place(
    `{started}/on-{machine}/{build}.job/try-{attempt}-of-3/{revision}`,
    "1970-01-01T01:00:00/on-ci-1/unit.job/try-2-of-3/a1/r.xml",
  ) == Place { ..plain, build: "unit", machine: "ci-1", started: Moment.epoch() + 1h }
}

test "a file may lie deeper than the pattern, and a star is any one folder" {
  expect place(`{revision}/{attempt}`, each("a1/2/r.xml", "a1/2/3/4/r.xml")) == plain
  expect place(`*/ci/{revision}/*/{attempt}`, "nov/ci/a1/x/2/r.xml") == plain
}

test "values follow CSV's rules" {
  pattern = `r{revision}/{attempt}/b{build}/m{machine}`
  expect place(pattern, "r a1 /02/b /m x /r.xml") == Place { ..plain, machine: "x" }
  expect complaint(pattern, "r/2/b/mx/r.xml") == "the revision is blank"
  expect complaint(pattern, "ra1/2/b/m/r.xml") == "the machine is blank"
  expect complaint(pattern, "ra1/0/b/mx/r.xml")
    == `expected an attempt number of 1 or more, but found "0"`
  expect complaint(`{revision}/{attempt}/{started}`, "a1/2/today/r.xml")
    == `expected a start time such as 2026-11-02T09:30:00Z, but found "today"`
}

test "a path that doesn't fit is refused" {
  misfit = "its folders don't fit --layout"
  path = each("r.xml", "CI/a1/try-2/r.xml", "ci/a1/2/r.xml", "x/ci/a1/try-2/r.xml")
  expect complaint(`ci/{revision}/try-{attempt}`, path) == misfit

  // A file's own name is no folder.
  expect complaint(each(`{attempt}/{revision}`, `{attempt}/{revision}.xml`), "2/a1.xml") == misfit
  expect complaint(`{revision}/{attempt}/*`, "a1/2/r.xml") == misfit

  // The text before a placeholder can't also be the text after it.
  expect complaint(`{revision}/{attempt}/x{build}x`, "a1/2/x/r.xml") == misfit

  // A star only stands for a whole part.
  expect complaint(`{revision}/{attempt}/ci-*`, "a1/2/ci-1/r.xml") == misfit
}

test "any other pattern is refused" {
  expect Layout.parse(each("*", `{revision}/{machine}`, `{attempt}`)) fails :incomplete
  expect Layout.parse(each("", `/{revision}/{attempt}`, `{revision}/{attempt}/`)) fails :empty_part
  expect Layout.parse(`{revision}-{attempt}`) fails :stray_brace

  start = `{revision}/{attempt}/`
  expect Layout.parse(start + each(`{`, `}`, `}build{`, `{{build}}`, `{build}}`)) fails :stray_brace
  expect Layout.parse(start + each(`{}`, `{test}`, `{Build}`, `{ build }`)) fails :unknown
  expect Layout.parse(start + each(`{revision}`, `x{attempt}`, `{build}/{build}`)) fails :repeated
}
