// Saves long lists that are copied, and prints the times. In most of these, a null that one item
// takes from its default would change a setting outside that item.

import defaults { Rule, constant, copy_of, is_set, rule, when }
import json { Json }
import ./timing { Retry, entries, items, save }

data Staged<Routes: Json> is Json { retry: Retry, routes: Routes, staging: Routes }

data Chained is Json {
  retry: Retry,
  routes: List<Route>,
  staging: List<Route>,
  canary: List<Route>,
}

data Spread is Json { retry: Retry, routes: List<Route>, sites: List<Site> }
data Site { routes: List<Route> }
data Route { retry: Retry, mode: Text? }

// Each job takes a few seconds at most, and many minutes if it turns quadratic.
const time_limit = 30s

// `each` is the path from a list or a section to all of its routes.
fn staging_rules(each: Str) -> List<Rule> {
  [
    rule("routes{each}.retry", copy_of("retry")),
    rule("staging", copy_of("routes")),
    rule("staging{each}.retry.limit", constant(1)),
  ]
}

// It has to keep its empty section, or else its copy would have a null in place of the limit.
const route = `{"retry":{}}`

fn save_many_routes() {
  save<Staged<List<Route>>>(
    "10,000 routes",
    staging_rules("[]"),
    `"routes":` + items(10_000, route),
    10s,
  )
  save<Staged<List<Route>>>(
    "100,000 routes",
    staging_rules("[]"),
    `"routes":` + items(100_000, route),
    time_limit,
  )
  save<Staged<Map<Text, Route>>>(
    "100,000 entries",
    staging_rules(".*"),
    `"routes":` + entries(100_000, [route]),
    time_limit,
  )
}

fn save_each_collection(count: Size) {
  save<Staged<List<List<Route>>>>(
    "lists in a list",
    staging_rules("[][]"),
    `"routes":` + items(100, items(count / 100, route)),
    time_limit,
  )
  save<Staged<Map<Text, List<Route>>>>(
    "lists in entries",
    staging_rules(".*[]"),
    `"routes":` + entries(count / 2, [items(2, route)]),
    time_limit,
  )
  save<Staged<Site>>(
    "a list in a section",
    staging_rules(".routes[]"),
    `"routes":{"routes":` + items(count, route) + `}`,
    time_limit,
  )
}

fn save_each_way_of_copying(count: Size) {
  shared_retry = rule("routes[].retry", copy_of("retry"))
  copied = rule("staging", copy_of("routes"))
  routes = `"routes":` + items(count, route)
  save<Staged<List<Route>>>(
    "every other route",
    [
      shared_retry,
      copied,
      rule("staging[].retry.limit", when(is_set("staging[].mode"), constant(1))),
    ],
    `"routes":` + items(count / 2, `{"mode":"a","retry":{}},{}`),
    time_limit,
  )
  save<Chained>(
    "a choice of copies",
    [
      shared_retry,
      copied,
      rule("canary", when(is_set("staging"), copy_of("staging"), otherwise: copy_of("routes"))),
      rule("canary[].retry.limit", constant(1)),
    ],
    routes,
    time_limit,
  )
  save<Spread>(
    "a copy in each of 100 sites",
    [
      shared_retry,
      rule("sites[].routes", copy_of("routes")),
      rule("sites[].routes[].retry.limit", constant(1)),
    ],
    `"routes":` + items(count / 20, route) + `,"sites":` + items(100, `{}`),
    time_limit,
  )
}

data Gate is Json { retry: Retry, allow: List<Text>, routes: List<GatedRoute> }
data GatedRoute { allow: List<Text>? }

// No route gets the list, so its size mustn't count once for each of them.
fn save_refused_copies(count: Size) {
  save<Gate>(
    "a long list that each route turns off",
    [rule("routes[].allow", copy_of("allow"))],
    `"allow":` + items(count / 2, `"example"`) + `,"routes":` + items(count, `{"allow":null}`),
    time_limit,
  )
}

fn main() {
  save_many_routes()
  save_each_collection(20_000)
  save_each_way_of_copying(20_000)
  save_refused_copies(100_000)
}
