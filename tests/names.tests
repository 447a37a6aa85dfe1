// Defaults that give an entry's name, and the services that the author of a file names.

import defaults { Rules, Value, constant, copy_of, is_set, name_of, optional, rule, when }
import ./helpers { expect_round_trip, service_rules, stripped }

test "each service is filled from its own name and fields, and is marked by that name" {
  stated = `{"services":{"web":{"tls":{}},"a.b":{"port":0},"*":{},"old":null}}`
  complete = `{"services":{"web":{"tls":{"name":"web"},"host":"web","port":443},`
    + `"a.b":{"port":0,"host":"a.b"},"*":{"host":"*","port":80},"old":null}}`
  rules = service_rules()
  expect_round_trip(rules, stated, complete)
  expect_round_trip(rules, `{}`, `{"services":{}}`)
  expect_round_trip(rules, `{"services":[{}]}`, `{"services":[{}]}`)

  filled = rules.fill(Value.parse(stated))
  expect filled.supplied().all(path => filled.origin(path) == :supplied)
  expect filled.supplied().sorted() == [
    `services."*".host`,
    `services."*".port`,
    `services."a.b".host`,
    "services.web.host",
    "services.web.port",
    "services.web.tls.name",
  ]
}

test "a rule that names an entry creates it, unless it's optional" {
  db = [rule("services.db.port", constant(5432)), rule("services.db.tls.verify", constant(true))]
  rules = service_rules(db)
  expect_round_trip(rules, `{}`, `{"services":{"db":{"port":5432,"host":"db"}}}`)
  expect stripped(rules, `{"services":{"db":{"port":80},"web":{"port":80}}}`)
    == `{"services":{"db":{"port":80},"web":{}}}`
  expect_round_trip(service_rules(db + [optional("services.db")]), `{}`, `{"services":{}}`)
}

test "one entry may be a copy of another" {
  rules = service_rules([
    rule("services.db.port", constant(5432)),
    rule("services.replica", copy_of("services.db")),
  ])

  with_db = `{"services":{"db":{"port":5432,"host":"db"},`
  expect_round_trip(rules, `{}`, with_db + `"replica":{"port":5432,"host":"db"}}}`)
  expect_round_trip(
    rules,
    `{"services":{"replica":{}}}`,
    with_db + `"replica":{"port":80,"host":"replica"}}}`,
  )
}

test "a name can be that of any entry around the field, with lists between them" {
  rules = Rules.new([
    rule("sites.*.routes[].headers.*.site", name_of("sites.*")),
    rule("sites.*.routes[].headers.*.name", name_of("sites.*.routes[].headers.*")),
  ])

  expect_round_trip(
    rules,
    `{"sites":{"shop":{"routes":[{"headers":{"etag":{}}},{}]},"blog":{}}}`,
    `{"sites":{"shop":{"routes":[{"headers":{"etag":{"site":"shop","name":"etag"}}},`
      + `{"headers":{}}]},"blog":{}}}`,
  )
}

test "a name is text, and can be used in a choice" {
  rules = Rules.new([rule("*.id", when(is_set("*.on"), name_of("*")))])
  expect_round_trip(rules, `{"1":{"on":0},"2":{}}`, `{"1":{"on":0,"id":"1"},"2":{}}`)
  expect_round_trip(rules, `{"1":{"on":0,"id":1}}`, `{"1":{"on":0,"id":1}}`)
}

fn naming(entry: Str) -> Rules {
  name = name_of(entry)
  Rules.new([rule("services.*.x", each(name, when(is_set("a"), name)))])
}

test "the name has to be that of an entry around the field" {
  expect naming("jobs.*") fails :unrelated_entry("services.*.x", "jobs.*")
  expect naming("services.*.x.*") fails :unrelated_entry("services.*.x", "services.*.x.*")
  expect naming("services") fails :not_an_entry("services.*.x", "services")
  expect naming("services.*.x") fails :not_an_entry("services.*.x", "services.*.x")
  expect "{defaults.BadRules.not_an_entry("a.*.b", "a")}"
    == "a.*.b takes the name of a, which must end in *"
}
