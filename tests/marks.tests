import defaults { BadPath, Filled, Rules, Value, constant, copy_of, optional, rule }

fn example(stated: Str) -> Filled {
  rules = Rules.new([
    rule("port", constant(80)),
    rule("log.tags", constant(["a"])),
    rule(`routes[]."max.age"`, copy_of("port")),
    rule("tls.port", copy_of("port")),
    optional("tls"),
  ])

  rules.fill(Value.parse(stated))
}

test "a stated value isn't marked, even if it equals its default" {
  filled = example(`{"port":80,"routes":[{"max.age":80},{}]}`)
  expect filled.supplied() == [`routes[1]."max.age"`, "log", "log.tags", "log.tags[0]"]
  expect filled.supplied().all(path => filled.origin(path) == :supplied)
  expect filled.origin(each("port", "routes", "routes[1]", `routes[0]."max.age"`)) == :stated
}

test "what isn't in the record is neither stated nor supplied" {
  expect example(`{}`).origin(each("tls", "tls.port", "log.tags[1]", "port.x")) == :absent
}

test "a complete record has no marks" {
  expect example(example(`{"tls":{}}`).record.json()).supplied() == []
}

test "only one value at a time has an origin" {
  expect example(`{}`).origin(each("log.tags[]", "services.*.port", "*")) fails BadPath { .. }
}
