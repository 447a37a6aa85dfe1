import defaults { Rules, Value, choose, constant, copy_of, is_set, optional, rule, when }
import ./helpers { stripped }

test "a value that equals its default is removed, and the rest keep their order" {
  rules = Rules.new([rule("a", constant(1)), rule("b", constant(2))])
  expect stripped(rules, `{"z":1,"a":1,"b":0,"c":{}}`) == `{"z":1,"b":0,"c":{}}`
}

test "a value that only resembles its default is kept" {
  rules = Rules.new([rule("a", constant(0))])
  record = `{"a":` + each("0.0", "-0", "false", "null", `"0"`, "[0]", `{}`) + `}`
  expect stripped(rules, record) == record
}

test "a value is compared with the default that this record gives it" {
  rules = Rules.new([
    rule("mode", constant("dev")),
    rule("port", choose("mode", [("dev", constant(8080))], constant(80))),
    rule("public", copy_of("port")),
  ])

  expect stripped(rules, `{"mode":"dev","port":8080,"public":8080}`) == `{}`
  expect stripped(rules, `{"mode":"live","port":80,"public":80}`) == `{"mode":"live"}`
  expect stripped(rules, `{"mode":"live","port":8080,"public":8080}`)
    == `{"mode":"live","port":8080}`
  expect stripped(rules, `{"mode":"dev","port":1,"public":8080}`) == `{"port":1,"public":8080}`
}

test "an ordinary section that's emptied goes, but an optional section or an item stays" {
  rules = Rules.new([
    rule("log.a", constant(1)),
    rule("tls.a", constant(1)),
    rule("routes[].a", constant(1)),
    rule("port", when(is_set("tls"), constant(443))),
    optional("tls"),
  ])

  expect stripped(rules, `{"log":{"a":1},"tls":{"a":1},"routes":[{"a":1},{"a":2}],"port":443}`)
    == `{"tls":{},"routes":[{},{"a":2}]}`
}

test "a list goes whole if its default would be filled to match it" {
  rules = Rules.new([
    rule("routes", constant(Value.parse(`[{"ttl":1},{}]`))),
    rule("routes[].ttl", constant(1)),
  ])

  expect stripped(rules, `{"routes":[{"ttl":1},{"ttl":1}]}`) == `{}`
  expect stripped(rules, `{"routes":[{"ttl":1},{"ttl":2}]}`) == `{"routes":[{},{"ttl":2}]}`
  expect stripped(rules, `{"routes":[{"ttl":1}]}`) == `{"routes":[{}]}`
  expect stripped(rules, `{"routes":[]}`) == `{"routes":[]}`
}

test "a section stays, even empty, if its own default would give something else" {
  rules = Rules.new([rule("backup", copy_of("main")), rule("backup.port", constant(2))])
  expect stripped(rules, `{"main":{"port":1},"backup":{"port":1}}`) == `{"main":{"port":1}}`
  expect stripped(rules, `{"main":{},"backup":{"port":2}}`) == `{"main":{}}`
  expect stripped(rules, `{"main":{"port":1},"backup":{"port":2}}`)
    == `{"main":{"port":1},"backup":{}}`
  expect stripped(rules, `{"main":{"x":1},"backup":{"port":2}}`) == `{"main":{"x":1},"backup":{}}`
}

test "a record that isn't complete is stripped too" {
  rules = Rules.new([rule("a", constant(1)), rule("b", copy_of("a")), rule("c.d", constant(2))])
  expect stripped(rules, `{"b":1,"c":{},"e":3}`) == `{"e":3}`
}
