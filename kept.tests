import ./path

// Says whether these paths need the value at a place.
fn needs(targets: [Text], place: Str, here: Str) -> Bool {
  kept = Kept.new(targets.map(target => Keep { target: path.parse(target) }))
  kept.needs(path.parse_place(place), Value.parse(here))
}

test "a kept field is needed, with all that's inside it" {
  expect needs(["a.b"], each("a.b", "a.b.c", "a.b[1].c"), "null")
  expect not needs(["a.b"], each("b", "a.c", "a[0].b"), "null")
  expect not needs([], "a", "null")
}

test "a value on the way is needed only if it holds the field" {
  expect needs(["a.b[].c"], "a", `{"b":[1,{},{"c":null}]}`)
  expect not needs(["a.b[].c"], "a", each("1", `{}`, `{"b":[]}`, `{"b":[{"d":1}]}`))
}

test "a * stands for entries, and [] for items" {
  expect needs(["a.*.b"], "a", `{"x":{"b":1}}`) and needs(["a.*.b"], "a.x.b", "1")
  expect not needs(["a.*.b"], "a", `[{"b":1}]`) and not needs(["a.*.b"], "a[0].b", "1")
  expect not needs(["a[].b"], "a", `{"x":{"b":1}}`) and not needs(["a[].b"], "a.x.b", "1")
}

test "a name doesn't hide the * beside it" {
  targets: List<Text> = ["a.x.b", "a.*.c"]
  expect needs(targets, each("a.x.b", "a.x.c", "a.y.c"), "1")
  expect needs(targets, "a", `{"x":{"c":1}}`)
  expect not needs(targets, "a.y.b", "1")
}
