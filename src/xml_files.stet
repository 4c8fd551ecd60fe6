// Decides which XML files are read, which are ignored and which are refused.
import ./junit
import ./tags

pub type Kind =
  | junit(text: Str)  // It's read, and is refused if anything further on in it is wrong.
  | junit_not_utf8    // It's refused, since results have to be UTF-8.
  | other             // It's ignored, whatever its encoding, and whatever follows its root's tag.

// Fails if the file is malformed before its root's opening tag ends, since it might hold results.
pub fn kind_of(bytes: [u8]) -> Kind {
  as_utf8 = bytes.utf8()

  // Without a byte-order mark, UTF-16 can pass for UTF-8. If it's JUnit, reading it then fails.
  has_junit_root = if as_utf8 is some(text) and utf16_order(bytes) is none {
    is_junit(text)
  } else {
    is_junit(decode_roughly(bytes))
  }

  if not has_junit_root { return :other }
  if as_utf8 is some(text) { :junit(text) } else { :junit_not_utf8 }
}

// Whether the root is JUnit's. Damage after its opening tag isn't seen here.
pub fn is_junit(text: Str) -> Bool {
  root = tags.root_name(text) catch e { fail junit.malformed(e, text) }
  root is "testsuites" | "testsuite"
}

type ByteOrder = little_endian | big_endian

// Returns none unless the document is in UTF-16. Without a byte-order mark, it begins with a `<` or
// a space, and so with one zero byte.
fn utf16_order(bytes: [u8]) -> ByteOrder? {
  match bytes {
    [0xff, 0xfe, ..] | [1..=127, 0, ..] => :little_endian
    [0xfe, 0xff, ..] | [0, 1..=127, ..] => :big_endian
    else => none
  }
}

// Decodes a document that isn't UTF-8, well enough to find its root. One that's marked as UTF-8 is
// damaged, and is read up to the damage.
fn decode_roughly(bytes: [u8]) -> Text {
  match utf16_order(bytes) {
    some(:little_endian) => Text.from_utf16(bytes.chunks(2).filter_map(pair => pair.le16(0)))
    some(:big_endian) => Text.from_utf16(bytes.chunks(2).filter_map(pair => pair.be16(0)))
    none if bytes.starts_with("\u{feff}") =>
      bytes[..bytes.find_invalid_utf8() else bytes.size].utf8_lossy()
    none => Text.from_latin1(bytes)
  }
}
