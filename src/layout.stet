// Works out from a JUnit file's folders where its results belong.
import ./history { AttemptNumber }
import ./values { Invalid }

table Placeholder | is_required: Bool {
  revision        | true
  attempt         | true
  build           | false
  machine         | false
  started         | false
}

// What one folder's name has to be.
type Part = any_folder | exact(Text) | holding(prefix: Text, placeholder: Placeholder, suffix: Text)

// A pattern such as "{revision}/try-{attempt}".
pub type Layout { parts: List<Part> }

// What a file's path says of its results.
pub data Place {
  revision: Text,
  build: Text,
  attempt: AttemptNumber,
  machine: Text?,
  started: Moment?,
}

pub table BadPattern | message: LogLine {
  empty_part         | "has an empty part"
  stray_brace        | "has a part with a stray brace or several placeholders"
  unknown            | "has a placeholder other than \{revision}, \{attempt}, \{build}, \{machine} or \{started}"
  repeated           | "repeats a placeholder"
  incomplete         | "needs both \{revision} and \{attempt}"
}

pub fn Layout.parse(pattern: Str) -> Layout {
  parts = pattern.split('/').map(text => parse_part(text))
  for placeholder in Placeholder.all {
    count = parts.count(part => part is :holding(_, held, _) and held == placeholder)
    if count > 1 { fail BadPattern.repeated }
    if count == 0 and placeholder.is_required { fail BadPattern.incomplete }
  }

  Layout { parts }
}

fn parse_part(text: Str) -> Part {
  if text.is_empty() { fail BadPattern.empty_part }
  if text == "*" { return :any_folder }
  if not text.has('{') and not text.has('}') { return :exact(text) }
  if text.count("\{") > 1 or text.count("}") > 1 { fail BadPattern.stray_brace }

  (prefix, some(rest)) = text.cut('{') else fail BadPattern.stray_brace
  (name, some(suffix)) = rest.cut('}') else fail BadPattern.stray_brace
  :holding(prefix, Placeholder.from_name(name) else fail BadPattern.unknown, suffix)
}

// `path` is a file's path below the folder that's read.
pub fn Layout.place_of(self, path: Str) -> Place {
  found = @values_in(path) else fail Invalid { message: "its folders don't fit --layout" }
  Place {
    revision: values.name(found[:revision], "revision"),
    build: (found.get(:build) else "").trim(),
    attempt: values.attempt(found[:attempt]),
    machine: found.get(:machine).map(text => copy values.name(text, "machine")),
    started: found.get(:started).map(text => values.start_or_utc(text)),
  }
}

fn Layout.values_in(self, path: Str) -> Map<Placeholder, Text>? {
  names = path.split('/').list()
  folders = names[..names.size - 1]
  var found = Map<Placeholder, Text>()
  for at, part in @parts {
    folder = try folders.get(at)
    match part {
      :any_folder => {}
      :exact(text) => if folder != text { return none }
      :holding(prefix, placeholder, suffix) => {
        found[placeholder] = try (try folder.strip_prefix(prefix)).strip_suffix(suffix)
      }
    }
  }

  found
}
