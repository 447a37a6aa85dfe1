fn mismatches(bounds: Bounds, found: Str) -> Text {
  var places = List<Text>()
  bounds.for_each_mismatch(Value.parse(found), place => places.push(path.format(place)))
  expect bounds.allow(Value.parse(found)) == places.is_empty()
  places.join(" ")
}

test "a value needs each field that's required, and may have the others that are allowed" {
  required = Value.parse(`{"a":1,"b":[{}]}`)
  allowed = Value.parse(`{"a":1,"b":[{"c":null}]}`)
  bounds = Bounds { required, allowed }
  expect mismatches(bounds, each(required.json(), allowed.json())) == ""
  expect mismatches(bounds, `{"d":1,"b":[{"c":0}]}`) == "d b[0].c a"
  expect mismatches(bounds, `{"a":1,"b":[]}`) == "b"
}

test "a field may be left out of the most, but not out of an exact value" {
  whole = Value.parse(`{"a":{"b":1}}`)
  expect mismatches(Bounds.at_most(whole), `{"a":{}}`) == ""
  expect mismatches(Bounds.exactly(whole), `{"a":{}}`) == "a.b"
  expect not Bounds.at_most(none).allow(Value.parse(`{}`))
}
