// Saving when a section's default, such as a copy, brings a null where the user's type has a none.

import defaults { Default, Keep, Rule, Rules, Value, constant, copy_of, equals, keep, rule, when }
import json { Json }
import ./helpers { expect_saved_as_it_was, loaded, saved }

data Client<Routes: Json> is Json { retry: Retry, routes: Routes, labels: Map<Text, Int>? }
data Retry { limit: Int?, delay: Int? }
data Route { retry: Retry, mode: Text? }

// Each route copies `retry`. `all` is the path of every route.
fn retry_rules(more: [Rule], kept: [Keep] = [], all: Str = "routes[]") -> Rules {
  Rules.new([rule("retry.limit", constant(3)), rule("{all}.retry", copy_of("retry"))] + more, kept)
}

// Returns a file that turns `retry.limit` off, and has these routes.
fn unlimited(routes: Str) -> Text { `{"retry":{"limit":null},"routes":` + routes + `}` }

fn expect_routes_saved(routes: Str, more: [Rule] = []) {
  rules = retry_rules(more + [rule("labels", constant(Map<Text, Int>()))])
  expect_saved_as_it_was<Client<List<Route>>>(rules, unlimited(routes))
}

fn when_unlimited(then: Default, otherwise: Default = :nothing) -> Default {
  when(equals("routes[].retry.limit", Value.parse("null")), then, otherwise)
}

test "a copied section isn't saved just because its null is a none" {
  expect_routes_saved(`[{},{"retry":{"delay":1}},{}]`)
}

test "it stays out when other defaults rely on that null" {
  expect_routes_saved(`[{}]`, [rule("routes[].retry.delay", when_unlimited(constant(9)))])
  expect_routes_saved(`[{}]`, [rule("routes[].mode", when_unlimited(:nothing, constant("once")))])
}

test "it stays in when that null would change another setting, or put a key in a map" {
  routes = `[{},{"retry":{}},{}]`
  expect_routes_saved(routes, [rule("routes[].mode", when_unlimited(constant("a"), constant("b")))])
  expect_routes_saved(routes, [rule("labels.limit", copy_of("routes[1].retry.limit"))])
}

test "no null is left behind that filling wouldn't replace" {
  expect_routes_saved(`[{"retry":{},"mode":null}]`, [
    rule("routes[].mode", when_unlimited(:nothing, constant("once"))),
    rule("labels.off", when(equals("routes[0].mode", Value.parse("null")), constant(1))),
  ])
}

test "an item that needs its section doesn't make those that read it keep theirs" {
  mode = rule("routes[].mode", when(equals("routes[0].retry.delay", 1), constant("slow")))
  expect_routes_saved(`[{"retry":{"delay":1}},{},{}]`, [mode])
}

test "a section with a copied null is saved in just the entries that need it" {
  is_unlimited = equals("routes.*.retry.limit", Value.parse("null"))
  modes = [
    rule("routes.*.mode", when(is_unlimited, copy_of("routes.main.mode"), constant("once"))),
    rule("routes.main.mode", when(equals("routes.main.retry.delay", 1), constant("slow"))),
  ]

  file = unlimited(`{"a":{},"main":{"retry":{"delay":1}},"b":{"retry":{}},"c":{}}`)
  expect_saved_as_it_was<Client<Map<Text, Route>>>(retry_rules(modes, all: "routes.*"), file)
}

data Staged is Json { retry: Retry, routes: List<Route>, staging: List<StagedRoute> }
data StagedRoute { retry: Retry, mode: Text?, fallbacks: List<Route>? }

test "a route isn't blamed for another whose copy is inside its own" {
  rules = retry_rules([
    rule("staging", copy_of("routes")),
    rule("staging[].fallbacks", when(equals("staging[].mode", "main"), copy_of("routes"))),
    rule(
      "staging[].fallbacks[].retry.limit",
      when(equals("staging[].fallbacks[].mode", "spare"), constant(1)),
    ),
  ])

  routes = `[{"mode":"main"},{"mode":"spare","retry":{}},{},{"mode":"spare","retry":{}}]`
  expect_saved_as_it_was<Staged>(rules, unlimited(routes))
}

data Mirrored is Json { retry: Retry, routes: List<Route>, staging: List<Route> }

test "the sections that are saved needn't be those that the file's author wrote" {
  rules =
    retry_rules([rule("staging", copy_of("routes")), rule("staging[].retry.limit", constant(1))])

  file = Value.parse(unlimited(`[{"retry":{}},{}]`))
  settings = loaded<Mirrored>(rules, file)
  expect Value.of(settings) == Value.parse(
    `{"retry":{},"routes":[{"retry":{}},{"retry":{}}],`
      + `"staging":[{"retry":{"limit":1}},{"retry":{}}]}`
  )
  expect saved(rules, settings) == Value.parse(
    `{"retry":{"limit":null},"routes":[{},{}],"staging":[{},{"retry":{"limit":null}}]}`
  )
}

// The file's one route copies this `retry`, and the target is kept.
fn saved_routes(retry: Str, target: Str) -> Value? {
  rules = retry_rules([], [keep(target)])
  file = Value.parse(`{"retry":` + retry + `,"routes":[{}]}`)
  saved(rules, loaded<Client<List<Route>>>(rules, file)).get("routes")
}

test "a kept none is saved as null if a default gives it that null" {
  target = each("routes[].retry.limit", "routes[].retry", "routes")
  expect saved_routes(`{"limit":null}`, target) == Value.parse(`[{"retry":{"limit":null}}]`)
}

test "a copied section stays out if the kept field isn't in it" {
  expect saved_routes(`{"limit":null}`, "routes[].retry.delay") == Value.parse(`[{}]`)
}

test "a copied section that has to stay still fills as it did, with its null" {
  expect saved_routes(`{"limit":null,"delay":1}`, "routes[].retry.delay")
    == Value.parse(`[{"retry":{"limit":null,"delay":1}}]`)
}
