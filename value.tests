test "JSON is written back as it was read" {
  text = `{"z":1.50,"a":[null,false,"",{}],"big":123456789012345678901234567890}`
  expect Value.parse(text).json() == text
}

test "any tree converts to a value and back" (sample: json.Sample) {
  expect Value.from_tree(sample.tree()).tree() == sample.tree()
}

test "any tree is unchanged by `of`, and by writing and reading it" (sample: json.Sample) {
  value = Value.from_tree(sample.tree())
  expect Value.of(sample.tree()).tree() == sample.tree()
  expect Value.parse(value.json()).tree() == sample.tree()
}

test "100 levels of nesting are converted, and more are refused" {
  deepest = Value.parse("[".repeat(100) + "]".repeat(100))
  expect Value.of(deepest) == deepest and deepest.decode<Value>() == deepest

  too_deep = Value.list([deepest])
  expect Value.parse(too_deep.json()) fails json.Error { .. }
  expect Value.of(too_deep) fails json.Error { .. }
  expect too_deep.decode<Value>() fails json.Error { .. }
}

test "the order of fields doesn't matter, but that of items and a number's spelling do" {
  expect Value.parse(`{"a":1,"b":{"c":2,"d":3}}`) == Value.parse(`{"b":{"d":3,"c":2},"a":1}`)
  expect Value.parse("[1,2]") != Value.parse("[2,1]")
  expect Value.parse("1") != Value.parse("1.0")
}

test "text that isn't JSON, or that states a field twice, is refused" {
  expect Value.parse(each("", `{"a":`, `{"a":1,"a":2}`)) fails json.Error { .. }
}

// Python writes these for the file names "café" and "cafè" in Latin-1.
test "half of a surrogate pair is refused, and isn't changed into another character" {
  expect Value.parse(`{"from":"caf\udce9","to":"caf\udce8"}`) fails json.Error { path: "from", .. }
}

data Server is Json { port: Int, extra: Value }

test "a value converts to and from the user's own type" {
  server = Server { port: 80, extra: Value.parse(`{"a":[null]}`) }
  expect Value.of(server).json() == `{"port":80,"extra":{"a":[null]}}`
  expect Value.of(server).decode<Server>() == server
  expect Value.of("text") == :scalar(:text("text"))
}

test "decoding reports a misspelled field" {
  misspelled = Value.parse(`{"port":80,"prot":81,"extra":0}`)
  expect misspelled.decode<Server>() fails json.Error { .. }
}

test "get finds the value at a path" {
  record = Value.parse(`{"routes":[{"port":1},{"port":null}],"a.b":2}`)
  expect record.get("routes[0].port") == Value.of(1)
  expect record.get("routes[1].port") == Value.parse("null")
  expect record.get(`"a.b"`) == Value.of(2)
  expect record.get(each("a.b", "routes[2]", "routes.port", "routes[0].port.x", "[0]")) is none
  expect record.get("routes[].port") fails BadPath { offset: 7, .. }
  expect record.get("routes.*.port") fails BadPath { offset: 7, .. }
}
