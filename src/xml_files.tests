import ./junit { complaint }

test "only two roots are JUnit's" {
  expect is_junit(each("<testsuites/>", "\u{feff}<?xml version='1.0'?><!-- a --><testsuite/>"))
  expect is_junit("<j:testsuite xmlns:j='urn:junit'/>")
  expect not is_junit(each("<testcase name='a'/>", "<all><testsuite/></all>", "<TestSuite/>"))
  expect not is_junit("<!DOCTYPE report PUBLIC '-//JACOCO//DTD Report 1.1//EN' 'a.dtd'><report/>")
  expect not is_junit("<!DOCTYPE a [<!ENTITY b 'c'>]><a>&b;</a>")
}

test "XML that goes wrong before its root's opening tag ends is refused, whatever that root" {
  root = each("testsuite", "coverage")
  expect complaint("\n<{root} a='1'") == "2: malformed XML: the document ends too soon"
  expect complaint(each("", "text<{root}/>", "<{root} a=1/>")).starts_with("1: malformed XML: ")
  expect complaint(
    each("\u{0}<{root}/>", "<!-- \u{0} --><{root}/>", "<{root} a='\u{0}'/>", "<{root}\u{1b}/>")
  ) == "1: malformed XML: a character that XML doesn't allow"
}

fn damaged_further_on(root: Str) -> Text {
  each("<{root}/><{root}/>", "<{root}><a></{root}>", "<{root}>&b;</{root}>", "<{root}/>\u{0}")
}

test "further on, malformed XML is refused with its line only if its root is JUnit's" {
  expect complaint("<testsuite>\n<a/>") == "2: malformed XML: the document ends too soon"
  expect complaint(damaged_further_on("testsuite")).starts_with("1: malformed XML: ")
  expect not is_junit("<coverage>\n<a/>") and not is_junit(damaged_further_on("coverage"))
}

expect decode_roughly([0xff, 0xfe, '<', 0, 0xe9, 0]) == "\u{feff}<é"
expect decode_roughly([0xfe, 0xff, 0, '<', 0, 0xe9]) == "\u{feff}<é"
expect decode_roughly(['<', 0xe9]) == "<é"
expect decode_roughly([0xef, 0xbb, 0xbf, '<', 0xc3, '>']) == "\u{feff}<"
