test parse {
  "port"                => [:field("port")]
  "routes[].tls.port"   => [:field("routes"), :each, :field("tls"), :field("port")]
  "[][12].größe"        => [:each, :item(12), :field("größe")]
  `labels."a.b\"[]".""` => [:field("labels"), :field(`a.b"[]`), :field("")]
}

test "a malformed path is refused, with the place of its fault" {
  (text, offset) = each(
    ("", 0),
    (".a", 0),
    ("a.", 2),
    ("a..b", 2),
    ("a.[]", 2),
    ("a b", 1),
    ("a\tb", 1),
    ("a\n", 1),
    ("a.*.b", 2),
    ("a]", 1),
    ("a[", 2),
    ("a[1", 2),
    ("a[-1]", 2),
    ("a[*]", 2),
    ("a[99999999999999999999]", 2),
    ("a[]b", 3),
    (`a."b`, 2),
    (`"a\`, 0),
    (`"\q"`, 0),
    (`"a"b`, 3),
  )

  _ = parse(text) catch e {
    expect e.path == text and e.offset == offset
    return
  }

  expect false
}

test "the error says what was expected" {
  error = BadPath { path: "a..b", offset: 2, expected: "a name" }
  expect parse("a..b") fails BadPath { expected: "a name", .. }
  expect "{error}" == `in the path "a..b", expected a name at byte 2`
}

test "a path reads back from its text" (first: Step, rest: Path) {
  path = [first] + rest
  expect parse(format(path)) == path
}

test "a name is quoted only if it has to be" {
  expect format([:field("a-b"), :item(0), :field("c.d"), :each]) == `a-b[0]."c.d"[]`
}
