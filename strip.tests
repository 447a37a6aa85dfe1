import json

// The claims are about `are_same`, and users compare with `==`.
test "the sameness that's proved is that of ==" {
  texts = [
    "0",
    "0.0",
    "null",
    "[]",
    "[0]",
    "[0,1]",
    "[1,0]",
    `{}`,
    `{"a":null}`,
    `{"b":null}`,
    `{"a":0,"b":[1]}`,
    `{"b":[1],"a":0}`,
    `{"b":[0],"a":0}`,
  ]
  values = texts.flat_map(text => [Value.parse(text), Value.parse(`[{"x":` + text + `}]`)])
  for a in values {
    for b in values { expect are_same(a, b) == (a == b) }
  }
}

test "and they agree on any values" (first: json.Sample, second: json.Sample) {
  a = Value.from_tree(first.tree())
  b = Value.from_tree(second.tree())
  expect are_same(a, a) and are_same(a, b) == (a == b)
}
