import unicode

test parse {
  "port"                => [:field("port")]
  "routes[].tls.port"   => [:field("routes"), :each, :field("tls"), :field("port")]
  "[][12].größe"        => [:each, :item(12), :field("größe")]
  `labels."a.b\"[]".""` => [:field("labels"), :field(`a.b"[]`), :field("")]
  `*.*[].*."*"`         => [:entry, :entry, :each, :entry, :field("*")]
}

test "a malformed path is refused, with the place of its fault" {
  (text, offset) = each(
    ("", 0),
    (".a", 0),
    ("a.", 2),
    ("a..b", 2),
    ("a.[]", 2),
    ("a b", 1),
    ("a\tb", 1),
    ("a\n", 1),
    ("web*", 3),
    ("a.*b", 3),
    ("a.**.b", 3),
    ("a[]*", 3),
    ("a]", 1),
    ("a[", 2),
    ("a[1", 2),
    ("a[-1]", 2),
    ("a[*]", 2),
    ("a[99999999999999999999]", 2),
    ("a[]b", 3),
    (`a."b`, 2),
    (`"a\`, 0),
    (`"\q"`, 0),
    (`"a"b`, 3),
  )

  expect parse(text) fails error and error.path == text and error.offset == offset
}

test "the error says what was expected" {
  error = BadPath { path: "a..b", offset: 2, expected: "a name" }
  expect parse("a..b") fails BadPath { expected: "a name", .. }
  expect "{error}" == `in the path "a..b", expected a name at byte 2`
}

test "a path reads back from its text" (first: Step, rest: Path) {
  path = [first] + rest
  expect parse(format(path)) == path
}

test "a name is quoted only if it has to be" {
  expect format([:field("a-b"), :item(0), :field("c.d"), :each]) == `a-b[0]."c.d"[]`
}

// The claims share `is_plain` with the code, so this judges by Unicode's own tables.
test "a name needs quotes exactly if it has a space, a control character or a path's punctuation" {
  var wrong = List<Text>()
  for code in 0..=0x10ffff {
    character = Char.of(u32(code)) else continue
    name = "a{character}b"
    needs_quotes = unicode.category(character).label is "Zs" | "Zl" | "Zp" | "Cc"
      or `.[]"*`.contains("{character}")
    is_read_bare = (parse(name) catch _ { Path() }) == [:field(name)]
    is_written_bare = format([:field(name)]) == name
    if is_read_bare == needs_quotes or is_written_bare == needs_quotes { wrong.push(code.hex(4)) }
    expect parse(format([:field(name)])) == [:field(name)]
  }

  expect wrong.join(" ") == ""
}
