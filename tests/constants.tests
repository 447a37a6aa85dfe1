import defaults { BadPath, Rules, Value, constant, optional, rule }
import ./helpers { expect_round_trip, filled }

test "an absent field gets its default, and other fields are left as they are" {
  rules = Rules.new([rule("host", constant("localhost")), rule("port", constant(80))])
  expect filled(rules, `{}`) == `{"host":"localhost","port":80}`
  expect filled(rules, `{"port":1,"other":[2]}`) == `{"port":1,"other":[2],"host":"localhost"}`
}

test "an explicit zero, false, null or empty value is never replaced" {
  rules = Rules.new([rule("a", constant([1, 2]))])
  stated = `{"a":` + each("0", "0.0", "false", "null", `""`, "[]", `{}`) + `}`
  expect filled(rules, stated) == stated
}

test "an ordinary section is created for its fields" {
  rules = Rules.new([rule("server.limits.size", constant(9))])
  expect filled(rules, each(`{}`, `{"server":{}}`)) == `{"server":{"limits":{"size":9}}}`
}

test "an optional section is filled only if it's there" {
  rules = Rules.new([rule("tls.cache.size", constant(9)), optional("tls")])
  expect filled(rules, `{}`) == `{}`
  expect filled(rules, `{"tls":null}`) == `{"tls":null}`
  expect filled(rules, `{"tls":{}}`) == `{"tls":{"cache":{"size":9}}}`
}

test "an optional section comes with a default around it only if that's used and holds it" {
  inner = [optional("routes[].tls"), rule("routes[].tls.port", constant(443))]
  empty = Rules.new(inner + [rule("routes", constant(Value.parse("[]")))])
  expect filled(empty, `{"routes":[{}]}`) == `{"routes":[{}]}`

  mixed = Rules.new(inner + [rule("routes", constant(Value.parse(`[{},{"tls":{}}]`)))])
  expect filled(mixed, `{}`) == `{"routes":[{},{"tls":{"port":443}}]}`
  expect filled(mixed, `{"routes":[{},{}]}`) == `{"routes":[{},{}]}`

  // The default of a.b isn't used, since that of a already has a b.
  nested = Rules.new([
    rule("a", constant(Value.parse(`{"b":{}}`))),
    rule("a.b", constant(Value.parse(`{"tls":{}}`))),
    optional("a.b.tls"),
  ])

  expect filled(nested, `{}`) == `{"a":{"b":{}}}`
}

test "each item of a list is filled, and no list is created" {
  rules = Rules.new([rule("routes[].hops[].ttl", constant(1)), rule("routes[].on", constant(true))])
  expect filled(rules, `{}`) == `{}`
  expect filled(rules, `{"routes":[{"on":false},{"hops":[{},{"ttl":0}]}]}`)
    == `{"routes":[{"on":false},{"hops":[{"ttl":1},{"ttl":0}],"on":true}]}`
}

test "a record may itself be a list" {
  expect filled(Rules.new([rule("[].a", constant(1))]), `[{},{"a":2}]`) == `[{"a":1},{"a":2}]`
}

test "what a default supplies is filled in its turn" {
  rules = Rules.new([
    rule("routes[].ttl", constant(1)),
    rule("routes", constant(Value.parse(`[{},{"ttl":5}]`))),
  ])

  expect filled(rules, `{}`) == `{"routes":[{"ttl":1},{"ttl":5}]}`
}

test "a section's own default isn't merged into a section that was stated" {
  rules = Rules.new([rule("log", constant(Value.parse(`{"a":1}`))), rule("log.b", constant(2))])
  expect filled(rules, `{}`) == `{"log":{"a":1,"b":2}}`
  expect filled(rules, `{"log":{}}`) == `{"log":{"b":2}}`
}

test "a value of another shape than the rules expect is left alone" {
  rules = Rules.new([rule("log.level", constant(1)), rule("routes[].ttl", constant(1))])
  stated = each(`{"log":false,"routes":{}}`, `{"log":[{}],"routes":["a",[{}]]}`, "7")
  expect filled(rules, stated) == stated
}

test "rules may take one field for both a section and a list" {
  rules = Rules.new([rule("routes.tls", constant(true)), rule("routes[].port", constant(80))])
  expect_round_trip(rules, `{}`, `{"routes":{"tls":true}}`)
  expect_round_trip(rules, `{"routes":[{}]}`, `{"routes":[{"port":80}]}`)
}

// Otherwise the rule would be for some other field, and a tls section would be created after all.
test "a path with a stray no-break space or DEL is refused" {
  expect optional(each("tls\u{a0}", "tls\u{7f}")) fails BadPath { offset: 3, .. }
}

test "two rules for one field are refused" {
  expect Rules.new([rule("a.b", constant(1)), optional(`a."b"`)]) fails :duplicate("a.b")
}

test "a rule for a list's item, or for one index, is refused" {
  expect Rules.new([rule("a[]", constant(1))]) fails :bad_target("a[]")
  expect Rules.new([rule("a[0].b", constant(1))]) fails :bad_target("a[0].b")
}
