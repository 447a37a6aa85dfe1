// Saving settings of the user's own type, with fields that are always kept.

import defaults { Rules, Unsavable, Value, constant, copy_of, keep, rule }
import json { Json }
import ./helpers { loaded, saved }

data App is Json { version: Int, timeout: Int?, retries: Int, owner: Text? }

test "kept fields are saved, but a none that has no default is still left out" {
  rules = Rules.new(
    [rule("version", constant(3)), rule("timeout", constant(30)), rule("retries", constant(2))],
    [keep("version"), keep("timeout"), keep("owner")],
  )

  expect saved(rules, App { version: 3, timeout: 30, retries: 5, owner: none }).json()
    == `{"version":3,"timeout":30,"retries":5}`
  expect saved(rules, App { version: 3, timeout: none, retries: 2, owner: none }).json()
    == `{"version":3,"timeout":null}`
}

data Client is Json { retry: Retry, routes: List<Route> }
data Retry { limit: Int?, delay: Int? }
data Route { retry: Retry }

// The file turns `retry.limit` off, and its one route copies that null.
fn saved_routes(retry: Str, target: Str) -> Value? {
  declared = [rule("retry.limit", constant(3)), rule("routes[].retry", copy_of("retry"))]
  rules = Rules.new(declared, [keep(target)])
  file = Value.parse(`{"retry":` + retry + `,"routes":[{}]}`)
  saved(rules, loaded<Client>(rules, file)).get("routes")
}

test "a kept none is saved as null if a default gives it that null" {
  target = each("routes[].retry.limit", "routes[].retry", "routes")
  expect saved_routes(`{"limit":null}`, target) == Value.parse(`[{"retry":{"limit":null}}]`)
}

test "a copied section stays out if the kept field isn't in it" {
  expect saved_routes(`{"limit":null}`, "routes[].retry.delay") == Value.parse(`[{}]`)
}

test "a copied section that has to stay still fills as it did, with its null" {
  expect saved_routes(`{"limit":null,"delay":1}`, "routes[].retry.delay")
    == Value.parse(`[{"retry":{"limit":null,"delay":1}}]`)
}

data Terse { version: Int = 3 }

Terse is Json { omits_defaults = true }

test "a kept field that omits_defaults leaves out is saved only if a rule gives it a value" {
  keeps = [keep("version")]
  expect saved(Rules.new([rule("version", constant(each(3, 4)))], keeps), Terse {}).json()
    == `{"version":3}`
  expect saved(Rules.new([], keeps), Terse {}).json() == `{}`
}

data Labeled is Json { labels: Map<Text, Text> }

test "keeping a key that a map lacks fails only if a rule supplies it" {
  settings = Labeled { labels: Map() }
  keeps = [keep("labels.team")]
  expect saved(Rules.new([], keeps), settings).json() == `{"labels":{}}`
  rules = Rules.new([rule("labels.team", constant("ops"))], keeps)
  expect rules.strip_settings(settings) fails Unsavable { path: "labels.team" }
}
