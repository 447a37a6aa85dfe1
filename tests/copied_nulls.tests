// A section's default can bring a null where the user's type has a none.

import defaults { Default, Rule, Rules, Value, constant, copy_of, equals, rule, when }
import json { Json }
import ./helpers { expect_saved_as_it_was, loaded, saved }

data Client is Json { retry: Retry, routes: List<Route>, labels: Map<Text, Int> }
data Retry { limit: Int?, delay: Int? }
data Route { retry: Retry, mode: Text? }

// The file turns `retry.limit` off, and has these routes.
fn expect_routes_saved(routes: Str, more_rules: [Rule] = []) {
  usual_rules = [
    rule("retry.limit", constant(3)),
    rule("routes[].retry", copy_of("retry")),
    rule("labels", constant(Map<Text, Int>())),
  ]

  rules = Rules.new(usual_rules + more_rules)
  expect_saved_as_it_was<Client>(rules, `{"retry":{"limit":null},"routes":` + routes + `}`)
}

fn when_unlimited(then: Default, otherwise: Default = :nothing) -> Default {
  when(equals("routes[].retry.limit", Value.parse("null")), then, otherwise)
}

test "a copied section isn't saved just because its null is a none" {
  expect_routes_saved(`[{},{"retry":{"delay":1}},{}]`)
}

test "it stays out when other defaults rely on that null" {
  expect_routes_saved(`[{}]`, [rule("routes[].retry.delay", when_unlimited(constant(9)))])
  expect_routes_saved(`[{}]`, [rule("routes[].mode", when_unlimited(:nothing, constant("once")))])
}

test "it stays in when that null would change another setting, or put a key in a map" {
  routes = `[{},{"retry":{}},{}]`
  expect_routes_saved(routes, [rule("routes[].mode", when_unlimited(constant("a"), constant("b")))])
  expect_routes_saved(routes, [rule("labels.limit", copy_of("routes[1].retry.limit"))])
}

test "no null is left behind that filling wouldn't replace" {
  expect_routes_saved(`[{"retry":{},"mode":null}]`, [
    rule("routes[].mode", when_unlimited(:nothing, constant("once"))),
    rule("labels.off", when(equals("routes[0].mode", Value.parse("null")), constant(1))),
  ])
}

test "an item that needs its section doesn't make those that read it keep theirs" {
  mode = rule("routes[].mode", when(equals("routes[0].retry.delay", 1), constant("slow")))
  expect_routes_saved(`[{"retry":{"delay":1}},{},{}]`, [mode])
}

data Staged is Json { retry: Retry, routes: List<Route>, staging: List<StagedRoute> }
data StagedRoute { retry: Retry, mode: Text?, fallbacks: List<Route>? }

test "a route isn't blamed for another whose copy is inside its own" {
  rules = Rules.new([
    rule("retry.limit", constant(3)),
    rule("routes[].retry", copy_of("retry")),
    rule("staging", copy_of("routes")),
    rule("staging[].fallbacks", when(equals("staging[].mode", "main"), copy_of("routes"))),
    rule(
      "staging[].fallbacks[].retry.limit",
      when(equals("staging[].fallbacks[].mode", "spare"), constant(1)),
    ),
  ])

  routes = `[{"mode":"main"},{"mode":"spare","retry":{}},{},{"mode":"spare","retry":{}}]`
  expect_saved_as_it_was<Staged>(rules, `{"retry":{"limit":null},"routes":` + routes + `}`)
}

data Mirrored is Json { retry: Retry, routes: List<Route>, staging: List<Route> }

test "the sections that are saved needn't be those that the file's author wrote" {
  rules = Rules.new([
    rule("retry.limit", constant(3)),
    rule("routes[].retry", copy_of("retry")),
    rule("staging", copy_of("routes")),
    rule("staging[].retry.limit", constant(1)),
  ])

  file = Value.parse(`{"retry":{"limit":null},"routes":[{"retry":{}},{}]}`)
  settings = loaded<Mirrored>(rules, file)
  expect Value.of(settings) == Value.parse(
    `{"retry":{},"routes":[{"retry":{}},{"retry":{}}],`
      + `"staging":[{"retry":{"limit":1}},{"retry":{}}]}`
  )
  expect saved(rules, settings) == Value.parse(
    `{"retry":{"limit":null},"routes":[{},{}],"staging":[{},{"retry":{"limit":null}}]}`
  )
}
