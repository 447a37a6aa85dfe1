// Rules with a *, for entries that the file's author names.

import defaults { BadRules, Rules, Value, constant, copy_of, is_set, optional, rule, when }
import ./helpers { expect_round_trip }

test "a * covers each entry that's there, and creates none" {
  rules = Rules.new([rule("services.*.log.level", constant(1))])
  expect_round_trip(rules, `{}`, `{"services":{}}`)
  expect_round_trip(rules, `{"services":[{}]}`, `{"services":[{}]}`)
  expect_round_trip(
    rules,
    `{"services":{"web":{},"old":null,"many":[{}]}}`,
    `{"services":{"web":{"log":{"level":1}},"old":null,"many":[{}]}}`,
  )
}

test "a * covers an entry that a default supplied" {
  rules = Rules.new([
    rule("services.*.port", constant(80)),
    rule("services", constant(Value.parse(`{"web":{}}`))),
  ])

  expect_round_trip(rules, `{}`, `{"services":{"web":{"port":80}}}`)
  expect_round_trip(rules, `{"services":{}}`, `{"services":{}}`)
}

test "a quoted * is an ordinary name" {
  rules = Rules.new([rule("*.size", constant(1)), rule(`"*".size`, constant(2))])
  expect_round_trip(rules, `{"a":{}}`, `{"a":{"size":1},"*":{"size":2}}`)
}

test "the rule with a name at the first difference wins, even if it gives nothing" {
  var declared = [
    rule("*.*.size", constant(1)),
    rule("*.db.size", constant(2)),
    rule("test.*.size", when(is_set("test.*.big"), constant(3))),
  ]

  declared.swap(0, each(0..3))
  declared.swap(1, each(1..3))
  expect_round_trip(
    Rules.new(declared),
    `{"live":{"web":{}},"test":{"web":{"big":true}}}`,
    `{"live":{"web":{"size":1},"db":{"size":2}},"test":{"web":{"big":true,"size":3},"db":{}}}`,
  )
}

test "optional is a rule like any other, and a section that's merely on the way isn't" {
  rules = Rules.new([
    optional("*.tls"),
    rule("db.tls.verify", constant(true)),
    rule("web.tls", constant(Value.parse(`{}`))),
  ])

  expect_round_trip(rules, `{}`, `{"db":{},"web":{"tls":{}}}`)
}

test "every entry may copy from one that has its own rule" {
  copied = rule("profiles.*.region", copy_of("profiles.default.region"))
  expect_round_trip(
    Rules.new([copied, rule("profiles.default.region", constant("eu"))]),
    `{"profiles":{"ci":{},"default":{"region":"us"},"home":{"region":"eu"}}}`,
    `{"profiles":{"ci":{"region":"us"},"default":{"region":"us"},"home":{"region":"eu"}}}`,
  )

  expect Rules.new([copied]) fails :cycle(["profiles.*.region"])
}

test "a circle is judged for each entry, and is named as it was declared" {
  a_from_b = rule("services.*.a", copy_of("services.*.b"))
  expect Rules.new([a_from_b, rule("services.db.b", copy_of("services.db.a"))]) fails :cycle([
    "services.*.a", "services.db.b",
  ])

  db_from_web = rule("services.db.b", copy_of("services.web.a"))
  expect_round_trip(
    Rules.new([a_from_b, db_from_web]),
    `{"services":{"web":{"b":1}}}`,
    `{"services":{"web":{"a":1,"b":1},"db":{"a":1,"b":1}}}`,
  )

  expect Rules.new([
    a_from_b,
    db_from_web,
    rule("services.web.b", copy_of("services.db.a")),
  ]) fails :cycle(["services.*.a", "services.db.b", "services.*.a", "services.web.b"])
}

test "a source that could itself be an entry is a circle" {
  expect Rules.new([rule("*.port", copy_of("port"))]) fails :cycle(["*.port"])
}

test "a rule that ends in *, or has the path of another, is refused" {
  expect Rules.new([rule("services.*", constant(1))]) fails :bad_target("services.*")
  expect Rules.new([rule("*.a", constant(1)), optional("*.a")]) fails :duplicate("*.a")
}

test "a source has to be the same as the rule's path up to its *" {
  target = each("port", "services.db.x", "jobs.*.x", "*.*.x", "services[].x")
  default = each(copy_of("services.*.port"), when(is_set("services.*.port"), constant(1)))
  expect Rules.new([rule(target, default)]) fails BadRules(error)
    and error == :unrelated_entry(target, "services.*.port")
    and "{error}".starts_with("{target} reads services.*.port, but")
}
