// Each element's name, its depth and any attribute `n`, with a slash for each end.
fn outline(text: Str) -> Text {
  var reader = Reader.new(text), parts = List<Text>()
  while reader.next() is some(tag) {
    value = reader.attribute("n").map(value => "={value}") else ""
    parts.push(if tag == :open { "{reader.name}{reader.depth()}{value}" } else { "/" })
  }

  parts.join(" ")
}

fn fault_in(text: Str) -> Fault? {
  _ = outline(text) catch e { return e.fault }
  none
}

const sample = """
  <?xml version="1.0" encoding="UTF-8"?>
  <!DOCTYPE a SYSTEM "a>.dtd" [<!-- it's ] --><!ENTITY e ']>'>]>
  <?xml-stylesheet href="<b/>"?>
  <a m="0" n = 'x'>1 > 0 &amp; ]] <!-- <b/> - --><![CDATA[<b>&]]]>
    <x:b xmlns:x="u" x:n="y"><é-1.c/></x:b ><d n="&#233;" />
  </a>
  """

test "only elements are read, whatever lies between them" {
  expect outline(each("", "\u{feff}") + sample + each("", "\n<!-- end -->\n"))
    == "a1=x b2 é-1.c3 / / d2=é / /"
}

test "a document that's cut short anywhere is refused" {
  for size in 0..sample.size { expect fault_in(sample.first_bytes(size)) is not none }
  expect fault_in(each("", "<a", "<a n='", "<a>", "<a></a", "<a><![CDATA[</a>")) == :truncated
}

test "the root's name is known once its opening tag ends, whatever comes next" {
  root_end = (sample.find_bytes("'x'>") else panic("the sample has a root")) + 4
  ending = each("", "\u{0}>", "\u{ffff}\u{0}<")
  for size in 0..=sample.size {
    damaged = sample.first_bytes(size) + ending
    if size >= root_end {
      expect root_name(damaged) == "a"
    } else {
      expect root_name(damaged) fails Malformed { .. }
    }
  }
}

test "a value's references and line breaks are decoded" {
  expect outline(`<a n="&lt;&gt;&amp;amp;&quot;&apos;'>&#65;&#x1F600;"/>`) == `a1=<>&amp;"''>A😀 /`
  expect outline("<a n='\"1\t2\r\n3\r4\n5&#10;6'/>") == "a1=\"1 2 3 4 5\n6 /"
}

test "children are read without their own children" {
  var reader = Reader.new("<a><b><c><d/></c><e/></b><f/></a>"), names = ""
  expect reader.next() == :open and reader.next() == :open
  while reader.next_child(2) { names += reader.name }
  expect names == "ce" and reader.next() == :open and reader.name == "f"
}

test "bad characters and references are refused" {
  expect fault_in("<a><![CDATA[{each("\u{0}", "\u{fffe}", "\u{ffff}")}]]></a>") == :bad_character

  reference = each("& ", "&;", "&amp ", "&nbsp;", "&#;", "&#0;", "&#xD800;", "&#x110000;", "&#X41;")
  expect fault_in(each("<a>{reference}</a>", "<a n='{reference}'/>")) == :bad_reference
  expect fault_in("<!DOCTYPE a [<!ENTITY e 'x'>]><a>&e;</a>") == :declared_entity
}

test "a control character is refused outside text, CDATA and values" {
  document = each(
    "<?xml version='1.0'^?><a/>",
    "<!DOCTYPE a [^]><a/>",
    "^<a/>",
    "<a/>^",
    "<a><!--^--></a>",
    "<a><?b ^?></a>",
    "<^a/>",
    "<a^/>",
    "<a n^='1'/>",
    "<a n='1'^/>",
    "<a></a^>",
    "<ab></a^b>",
  )
  expect fault_in(document.replace("^", each("\u{1}", "\u{c}", "\u{1b}"))) == :bad_character
  expect fault_in("<a>&nbsp;\u{1b}</a>") == :bad_reference
}

test "bad markup is refused" {
  tag = each("<1/>", "< b/>", "<b/ >", "<b n/>", "<b n=1/>", "<b n='<'/>", "<b m='1'n='2'/>")
  expect fault_in("<a>{tag}</a>") == :bad_markup

  other = each("]]>", "<!-- -- -->", "<!DOCTYPE a>", "<?xml version='1.0'?>", "<? b?>")
  expect fault_in("<a>{other}</a>") == :bad_markup
  expect fault_in("<a n='1' m='2' n='1'/>") == :repeated_attribute
  expect fault_in(each("<a></b>", "<a><b></a></b>", "<x:a></y:a>", "<a/></a>")) == :mismatched_tag
  expect fault_in(each("text", "<a/>text", "<a/><a/>", "<a/><![CDATA[]]>")) == :outside_root
}
