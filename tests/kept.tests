// Fields that stripping always keeps.

import defaults {
  BadPath, BadRules, Rule, Rules, Value, constant, copy_of, keep, name_of, optional, rule,
}
import ./helpers { filled, stripped }

test "a kept path is refused where a rule's would be, and the refusal gives it" {
  target = each("routes[0].timeout", "routes[]", "services.*")
  expect Rules.new([], [keep("version"), keep(target)]) fails BadRules.bad_target(refused)
    and refused == target
}

expect keep("log..level") fails BadPath { path: "log..level", .. }

test "a kept path may repeat, and may have a rule too" {
  _ = Rules.new([rule("a", constant(1)), optional("b")], [keep("a"), keep("b"), keep("a")])
}

fn keeping(declared: [Rule], paths: [Text]) -> Rules {
  Rules.new(declared, paths.map(path => keep(path)))
}

fn server_keeping(paths: [Text]) -> Rules {
  declared = [
    rule("version", constant(3)),
    rule("timeout", constant(30)),
    rule("log.level", constant("warn")),
    rule("log.format", constant("text")),
    optional("tls"),
    rule("tls.min", constant("1.3")),
    rule("routes[].timeout", copy_of("timeout")),
    rule("routes[].cache", constant(false)),
  ]

  keeping(declared, paths)
}

// The order of fields doesn't matter.
fn expect_stripped(rules: Rules, record: Str, short: Str) {
  expect Value.parse(stripped(rules, record)) == Value.parse(short)
}

test "a kept field stays, even if it was never written, and is still marked as supplied" {
  rules = server_keeping(["version"])
  complete = `{"version":3,"timeout":30,"log":{"level":"warn","format":"text"}}`
  expect_stripped(rules, each(complete, `{}`), `{"version":3}`)
  expect_stripped(rules, `{"version":null}`, `{"version":null}`)
  expect rules.fill(Value.parse(`{}`)).origin("version") == :supplied
}

test "the sections on the way to a kept field stay too" {
  rules = server_keeping(["log.level"])
  expect_stripped(rules, `{}`, `{"log":{"level":"warn"}}`)
  expect_stripped(rules, `{"log":false}`, `{"log":false}`)
}

test "a kept section has all that it holds, whatever other paths overlap it" {
  whole = `{"log":{"level":"warn","format":"text"}}`
  expect_stripped(server_keeping(["log"]), `{}`, whole)
  expect_stripped(server_keeping(["log", "log.level", "log"]), `{}`, whole)
}

test "so has a kept list" {
  expect_stripped(
    server_keeping(["routes"]),
    `{"routes":[{},1]}`,
    `{"routes":[{"timeout":30,"cache":false},1]}`,
  )
}

test "nothing is written or created for a kept field that the complete record lacks" {
  rules = server_keeping(["tls.min", "owner.name", "log.file"])
  expect_stripped(rules, `{}`, `{}`)
  expect_stripped(rules, `{"tls":{}}`, `{"tls":{"min":"1.3"}}`)
  expect filled(rules, `{}`) == filled(server_keeping([]), `{}`)
  expect rules.fill(Value.parse(`{}`)).origin(each("tls", "owner")) == :absent
}

test "a field is kept in each item" {
  expect_stripped(
    server_keeping(["routes[].timeout"]),
    `{"timeout":5,"routes":[{"cache":false},{"timeout":0}]}`,
    `{"timeout":5,"routes":[{"timeout":5},{"timeout":0}]}`,
  )
}

test "a kept path that takes a list for a section is accepted, and keeps nothing in it" {
  rules = keeping([rule("routes[].port", constant(80))], ["routes.*.port", "routes.port"])
  expect_stripped(rules, `{"routes":[{"port":80}]}`, `{"routes":[{}]}`)
}

fn services_keeping(paths: [Text]) -> Rules {
  declared = [
    rule("services.*.host", name_of("services.*")),
    rule("services.*.port", constant(80)),
    rule("services.db.port", constant(5432)),
  ]

  keeping(declared, paths)
}

test "a field is kept in each entry, including one that a rule creates" {
  expect_stripped(
    services_keeping(["services.*.port"]),
    `{"services":{"web":{}}}`,
    `{"services":{"web":{"port":80},"db":{"port":5432}}}`,
  )
}

test "a kept path with a name doesn't beat one with a *" {
  expect_stripped(
    services_keeping(["services.web.host", "services.*.port"]),
    `{"services":{"web":{},"*":{}}}`,
    `{"services":{"web":{"host":"web","port":80},"*":{"port":80},"db":{"port":5432}}}`,
  )
}

test `a quoted "*" keeps just the entry of that name` {
  expect_stripped(
    services_keeping([`services."*".port`]),
    `{"services":{"web":{},"*":{}}}`,
    `{"services":{"web":{},"*":{"port":80}}}`,
  )
}

test "a section that stays for a kept field states what only its own default would give" {
  declared = [rule("backup", copy_of("main")), rule("backup.tries", constant(2))]
  expect_stripped(
    keeping(declared, ["backup.port"]),
    `{"main":{"host":"a","port":1}}`,
    `{"main":{"host":"a","port":1},"backup":{"host":"a","port":1}}`,
  )
}

test "so does a list, and it keeps the items that lack the field" {
  declared = [
    rule("routes", constant(Value.parse(`[{"path":"/","ttl":1},{"cache":true},0]`))),
    rule("routes[].cache", constant(true)),
  ]

  expect_stripped(
    keeping(declared, ["routes[].ttl"]),
    `{}`,
    `{"routes":[{"path":"/","ttl":1},{},0]}`,
  )
  expect_stripped(keeping(declared, ["routes[].port"]), `{}`, `{}`)
}
