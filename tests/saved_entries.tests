// Saving the user's own type, when its maps hold named entries.

import defaults { Rules, Unsavable, Value, constant, copy_of, equals, rule, when }
import json { Json }
import ./helpers { saved }
import ./names { service_rules }

data Deployment is Json { services: Map<Text, Service> }
data Service { host: Text, port: Int?, tls: Tls? = none }
data Tls { name: Text }

fn with_job() -> Deployment {
  Deployment {
    services: Map.of_pairs([
      ("web", Service { host: "web", port: 80 }),
      ("job", Service { host: "job", port: none }),
    ]),
  }
}

test "an entry of defaults is saved as empty, and keeps its nones" {
  expect saved(service_rules(), with_job())
    == Value.parse(`{"services":{"web":{},"job":{"port":null}}}`)
  expect saved(service_rules(), Deployment { services: Map() }) == Value.parse(`{}`)
}

test "saving fails if a rule would add an entry, or a field that an entry can't hold" {
  expect service_rules([rule("services.db.port", constant(1))])
    .strip_settings(with_job()) fails Unsavable { path: "services.db" }
  expect service_rules([rule("services.*.extra", constant(1))])
    .strip_settings(with_job()) fails Unsavable { path: "services.web.extra" }
}

test "a value that doesn't decode is named by its entry" {
  record = service_rules().fill(Value.parse(`{"services":{"web":{"port":"x"}}}`)).record
  expect record.decode<Deployment>() fails json.Error { path: "services.web.port", .. }
}

data Client is Json { retry: Retry, routes: Map<Text, Route> }
data Retry { limit: Int?, delay: Int? }
data Route { retry: Retry, mode: Text? }

test "a section with a copied null is saved in just the entries that need it" {
  is_unlimited = equals("routes.*.retry.limit", Value.parse("null"))
  rules = Rules.new([
    rule("retry.limit", constant(3)),
    rule("routes.*.retry", copy_of("retry")),
    rule("routes.*.mode", when(is_unlimited, copy_of("routes.main.mode"), constant("once"))),
    rule("routes.main.mode", when(equals("routes.main.retry.delay", 1), constant("slow"))),
  ])

  routes = `{"a":{},"main":{"retry":{"delay":1}},"b":{"retry":{}},"c":{}}`
  file = Value.parse(`{"retry":{"limit":null},"routes":` + routes + `}`)
  expect saved(rules, rules.fill(file).record.decode<Client>()) == file
}
