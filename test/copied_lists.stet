// Saves long lists that are copied, and prints the times. A null that one item takes from its
// default then changes a setting outside that item.

import defaults { Rule, Rules, Value, constant, copy_of, rule }
import json { Json }

data Wrong { job: Text }
data TooSlow { job: Text }

data Staged<Routes: Json> is Json { retry: Retry, routes: Routes, staging: Routes }
data Route { retry: Retry, mode: Text? }
data Retry { limit: Int?, delay: Int? }

// The file turns `retry.limit` off, and is as short as it can be, so saving has to give it back.
fn save<T: Json + Owned>(job: Str, declared: [Rule], fields: Str, limit: Duration) {
  rules = Rules.new(declared + [rule("retry.limit", constant(3))])
  file = Value.parse(`{"retry":{"limit":null},` + fields + `}`)
  start = Clock.monotonic()
  if rules.strip_settings(rules.load_settings<T>(file)) != file { fail Wrong { job } }
  took = Clock.monotonic() - start
  if took > limit { fail TooSlow { job } }
  Console.print("{job}: load and save {took.ms()} ms")
}

fn items(count: Size, item: Str) -> Text { "[" + List.filled(count, item).join(",") + "]" }

// `each` is the path from a list or a section to all of its routes.
fn staging_rules(each: Str) -> List<Rule> {
  [
    rule("routes{each}.retry", copy_of("retry")),
    rule("staging", copy_of("routes")),
    rule("staging{each}.retry.limit", constant(1)),
  ]
}

fn main() {
  routes = `"routes":` + items(10_000, `{"retry":{}}`)
  save<Staged<List<Route>>>("10,000 routes", staging_rules("[]"), routes, 10s)
}
