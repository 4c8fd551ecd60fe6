// Reads an XML document's tags in order, and checks on the way that it's well formed. Nothing here
// recurses, so elements may nest to any depth. Unlike XML 1.0, it allows control characters other
// than NUL in text, CDATA and values, since test runners write colour codes there.
import scan

pub table Fault      | message: Str {
  truncated          | "the document ends too soon"
  bad_character      | "a character that XML doesn't allow"
  bad_markup         | "a tag, a comment or a declaration is badly written"
  repeated_attribute | "a tag has the same attribute twice"
  mismatched_tag     | "an end tag doesn't match its start tag"
  bad_reference      | "an & doesn't begin a known reference"
  declared_entity    | "entities from a DOCTYPE aren't supported"
  outside_root       | "there's text or a second element outside the root"
}

pub data Malformed { offset: Size, fault: Fault }

pub type Tag = open | close

const spaces = ascii_set(" \t\r\n")
const controls = ascii_set_where(byte => byte < ' ' and byte is not '\t' | '\r' | '\n')

const not_in_name = ascii_set_where(
  byte => not (byte.is_letter() or byte.is_digit() or byte is '_' | ':' | '-' | '.')
)

const special_in_text = ascii_set("<&]")
const special_in_value = ascii_set("<&\"'\t\r\n")
const special_in_doctype = ascii_set("<>[]\"'")

pub type Reader {
  input: scan.Scanner,
  open_names: List<Str> = [],
  is_self_closed: Bool = false,  // An empty element's one tag both opens and closes it.
  has_doctype: Bool = false,

  // These are about the latest start tag. Its name is blank until the root's has been read.
  attributes: List<(Str, Text)> = [],
  pub readonly name: Str = "",  // This is without any namespace's prefix.
  pub readonly offset: Size = 0,
}

pub fn Reader.new(text: Str) -> Reader {
  check_characters(text)
  Reader.after_declaration(text)
}

// Checks the document only as far as the end of the root's opening tag.
pub fn root_name(text: Str) -> Text {
  var reader = Reader.after_declaration(text)
  _ = reader.next() catch e {
    // A bad character is hard to see, so it's named ahead of the fault that it led to.
    check_characters(text.first_bytes(e.offset + 1))
    fail e
  }

  check_characters(text.first_bytes(reader.input.offset()))
  reader.name
}

fn check_characters(text: Str) {
  if (text.find(0) else text.find_bytes("\u{fffe}") else text.find_bytes("\u{ffff}"))
      is some(offset) {
    fail Malformed { offset, fault: :bad_character }
  }
}

fn Reader.after_declaration(text: Str) -> Reader {
  var reader = Reader { input: scan.new(text) }
  _ = reader.input.eat("\u{feff}")
  if reader.input.rest.strip_prefix("<?xml") is some(rest) and rest.skip(0, spaces) > 0 {
    _ = reader.input.eat_until_text("?>")
    reader.require_next("?>")
    reader.check_markup_since(0)
  }

  reader
}

// How many elements are open.
pub fn Reader.depth(self) -> Size { @open_names.size }

pub fn Reader.attribute(self, name: Str) -> Str? {
  (try @attributes.first_where(attribute => attribute.0 == name)).1
}

// Returns none at the end of the document.
pub fn Reader.next(edit self) -> Tag? {
  if replace(edit @is_self_closed, false) {
    _ = @open_names.pop()
    return :close
  }

  loop {
    is_inside = @depth() > 0
    if is_inside { @skip_text() } else { @input.skip_while(spaces) }
    if @input.is_at_end() and not is_inside and @name != "" { return none }
    if not @input.rest.starts_with("<") { fail @error(:outside_root) }

    start = @input.offset()
    if @skip_comment_or_instruction() {
      @check_markup_since(start)
    } else if is_inside and @input.eat("<![CDATA[") {
      _ = @input.eat_until_text("]]>")
      @require_next("]]>")
    } else if @name == "" and not @has_doctype and @input.eat("<!DOCTYPE") {
      @skip_doctype()
      @check_markup_since(start)
    } else if @input.eat("</") {
      @read_end_tag()
      return :close
    } else {
      if not is_inside and @name != "" { fail @error(:outside_root) }
      @read_start_tag()
      return :open
    }
  }
}

// Moves to the next child of the element that's open at this depth. Returns false at its end.
pub fn Reader.next_child(edit self, depth: Size) -> Bool {
  while @next() is some(tag) and @depth() >= depth {
    if tag == :open and @depth() == depth + 1 { return true }
  }

  false
}

fn Reader.error(self, fault: Fault) -> Malformed {
  offset = @input.offset()
  next = @input.peek_byte() else return Malformed { offset, fault: :truncated }

  // A control character is hard to see, so it's named ahead of the bad markup that it makes.
  is_in_markup = fault is not :bad_reference | :declared_entity
  Malformed {
    offset,
    fault: if is_in_markup and controls.has(next) { :bad_character } else { fault },
  }
}

// Refuses any control character in markup that was skipped.
fn Reader.check_markup_since(self, start: Size) {
  if @input.text_since(start).find_in(controls) is some(at) {
    fail Malformed { offset: start + at, fault: :bad_character }
  }
}

fn Reader.require_next(edit self, text: Str) {
  if not @input.eat(text) { fail @error(:bad_markup) }
}

fn read_name(edit input: scan.Scanner) -> Str? {
  name = input.eat_until_one_of(not_in_name)
  if (try name.get(0)) is '0'..='9' | '-' | '.' { none } else { name }
}

fn Reader.read_start_tag(edit self) {
  @offset = @input.offset()
  @require_next("<")
  full_name = read_name(edit @input) else fail @error(:bad_markup)
  @name = if full_name.cut(':') is (_, some(local)) and local != "" { local } else { full_name }
  @open_names.push(full_name)
  @attributes.clear()
  loop {
    has_space = @input.eat_while(spaces) != ""
    @is_self_closed = @input.eat("/")
    if @is_self_closed or @input.rest.starts_with(">") { break }
    if not has_space { fail @error(:bad_markup) }

    name = read_name(edit @input) else fail @error(:bad_markup)
    @input.skip_while(spaces)
    @require_next("=")
    @input.skip_while(spaces)
    value = @read_value()
    @attributes.push((name, value))
  }

  @attributes.sort_by(attribute => attribute.0)
  for at in 1..@attributes.size {
    if @attributes[at - 1].0 == @attributes[at].0 { fail @error(:repeated_attribute) }
  }

  @require_next(">")
}

// As XML requires, a tab or a line break in a value is read as a space.
fn Reader.read_value(edit self) -> Text {
  quote = if @input.rest.starts_with("'") { "'" } else { "\"" }
  @require_next(quote)
  var value = ""
  loop {
    value.add(@input.eat_until_one_of(special_in_value))
    if @input.eat(quote) { return value }
    if @input.eat("&") {
      value.push_char(@read_reference())
    } else if @input.eat("\r\n") or @input.eat("\r") or @input.eat("\n") or @input.eat("\t") {
      value.add(" ")
    } else if @input.eat("'") {
      value.add("'")
    } else {
      @require_next("\"")
      value.add("\"")
    }
  }
}

fn Reader.read_end_tag(edit self) {
  name = @input.eat_until_one_of(not_in_name)
  if not (@open_names.pop() is some(expected) and name == expected) { fail @error(:mismatched_tag) }
  @input.skip_while(spaces)
  @require_next(">")
}

fn Reader.skip_text(edit self) {
  loop {
    _ = @input.eat_until_one_of(special_in_text)
    if @input.rest.starts_with("]]>") { fail @error(:bad_markup) }
    if @input.eat("&") { _ = @read_reference() } else if not @input.eat("]") { return }
  }
}

// Reads what follows an &.
fn Reader.read_reference(edit self) -> Char {
  radix: Int? = if @input.eat("#x") { 16 } else if @input.eat("#") { 10 } else { none }
  name = @input.eat_until_one_of(not_in_name)
  if name == "" or not @input.eat(";") { fail @error(:bad_reference) }
  if radix is some(base) {
    return numbered_char(name, base) else fail @error(:bad_reference)
  }

  match name {
    "lt" => '<'
    "gt" => '>'
    "amp" => '&'
    "quot" => '"'
    "apos" => '\''
    else => fail @error(if @has_doctype { :declared_entity } else { :bad_reference })
  }
}

fn numbered_char(digits: Str, radix: Int) -> Char? {
  number = try u32.of(try digits.parse_digits(radix))
  if number is 0 | 0xfffe | 0xffff { none } else { Char.of(number) }
}

// Returns whether one came next.
fn Reader.skip_comment_or_instruction(edit self) -> Bool {
  if @input.eat("<!--") {
    _ = @input.eat_until_text("--")
    @require_next("-->")
    return true
  }

  if not @input.eat("<?") { return false }
  target = read_name(edit @input) else fail @error(:bad_markup)
  if target.equals_no_case_ascii("xml") { fail @error(:bad_markup) }
  if @input.eat_while(spaces) != "" { _ = @input.eat_until_text("?>") }
  @require_next("?>")
  true
}

// This only finds its end. Nothing that it declares is checked, fetched or expanded.
fn Reader.skip_doctype(edit self) {
  @has_doctype = true
  var is_in_brackets = false
  loop {
    _ = @input.eat_until_one_of(special_in_doctype)
    if @skip_comment_or_instruction() { continue }
    match @input.next() else fail @error(:truncated) {
      '[' => is_in_brackets = true
      ']' => is_in_brackets = false
      '>' => if not is_in_brackets { return }
      '"' => {
        _ = @input.eat_until('"')
        @require_next("\"")
      }
      '\'' => {
        _ = @input.eat_until('\'')
        @require_next("'")
      }
      else => {}
    }
  }
}
