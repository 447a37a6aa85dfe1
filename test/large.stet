// Runs records and sets of rules that are far larger than any settings file, and prints the times.

import defaults { Rule, Rules, Value, constant, copy_of, is_set, keep, name_of, rule, when }
import json { Json }

data Wrong { job: Text }
data TooSlow { job: Text }

// Each job takes at most a few seconds, and a minute or more if it turns quadratic. This leaves
// room for a slow machine.
const time_limit = 15s

// Each record here is already as short as it can be, so stripping has to give it back.
fn round_trip(job: Str, declared: [Rule], stated: Value, supplied_count: Int) {
  start = Clock.monotonic()
  rules = Rules.new(declared)
  ordered_at = Clock.monotonic()
  filled = rules.fill(stated)
  filled_at = Clock.monotonic()
  short = rules.strip(filled.record)
  stripped_at = Clock.monotonic()
  if short != stated or filled.supplied().size != supplied_count { fail Wrong { job } }
  if Clock.monotonic() - start > time_limit { fail TooSlow { job } }
  Console.print(
    "{job}: order {(ordered_at - start).ms()} ms, fill {(filled_at - ordered_at).ms()} ms, strip {(stripped_at - filled_at).ms()} ms"
  )
}

data Settings is Json { retry: Retry, routes: List<Route> }
data NamedSettings is Json { retry: Retry, routes: Map<Text, Route> }
data Route { timeout: Int?, retry: Retry? }
data Retry { limit: Int?, delay: Int? }

// The file turns `retry.limit` off, and is as short as it can be, so saving has to give it back.
fn save<T: Json + Owned>(job: Str, declared: [Rule], routes: Str, limit: Duration = time_limit) {
  rules = Rules.new(declared + [rule("retry.limit", constant(3))])
  file = Value.parse(`{"retry":{"limit":null},"routes":` + routes + `}`)
  settings = rules.fill(file).record.decode<T>()
  start = Clock.monotonic()
  if rules.strip_settings(settings) != file { fail Wrong { job } }
  took = Clock.monotonic() - start
  if took > limit { fail TooSlow { job } }
  Console.print("{job}: save {took.ms()} ms")
}

fn save_large_settings(count: Size) {
  save<Settings>(
    "a long list of nones",
    [rule("routes[].timeout", constant(30))],
    "[" + List.filled(count, `{"timeout":null}`).join(",") + "]",
  )

  // Every other item needs its own section, and the first is read by the rest.
  copies = [
    rule("routes[].retry", copy_of("retry")),
    rule("routes[].timeout", copy_of("routes[0].retry.delay")),
  ]
  save<Settings>(
    "a long list of copied nulls",
    copies,
    "[" + List.filled(count / 2, `{"retry":{"delay":1}},{}`).join(",") + "]",
  )
}

// Returns the JSON of a section whose entries are named r0, r1 and so on.
fn entries(count: Size, entry: fn(Int) -> Text) -> Text {
  `{` + List.filled_by(count, index => "\"r{index}\":{entry(index)}").join(",") + `}`
}

fn fill_many_entries(count: Size) {
  route_rules = [
    rule("timeout", constant(30)),
    rule("routes.*.timeout", copy_of("timeout")),
    rule("routes.*.port", when(is_set("routes.*.tls"), constant(443), constant(80))),
    rule("routes.*.log.name", name_of("routes.*")),
  ]

  stated = Value.parse(`{"routes":` + entries(count, _ => `{"path":"/"}`) + `}`)
  round_trip("many entries", route_rules, stated, 4 * count + 1)

  exceptions = List.filled_by(count / 10, index => rule("routes.r{index}.port", constant(index)))
  round_trip("many exceptions", route_rules + exceptions, stated, 4 * count + 1)
}

// These are the jobs of `save_large_settings`, with entries for items. Looking those up by name
// takes up to twice as long.
fn save_many_entries(count: Size) {
  save<NamedSettings>(
    "many entries of nones",
    [rule("routes.*.timeout", constant(30))],
    entries(count, _ => `{"timeout":null}`),
    limit: time_limit * 2,
  )

  copies = [
    rule("routes.*.retry", copy_of("retry")),
    rule("routes.*.timeout", copy_of("routes.r0.retry.delay")),
  ]
  save<NamedSettings>(
    "many entries of copied nulls",
    copies,
    entries(count, index => if index % 2 == 0 { `{"retry":{"delay":1}}` } else { `{}` }),
    limit: time_limit * 2,
  )
}

data Ports is Json { routes: List<Port> }
data NamedPorts is Json { routes: Map<Text, Port> }
data Port { port: Int, timeout: Int }

// `all` is the path of every route. The file has just the kept ports, so stripping and saving have
// to give it back.
fn keep_ports<T: Json + Owned>(job: Str, all: Str, kept: [Text], routes: Str) {
  start = Clock.monotonic()
  declared = [rule("{all}.port", constant(80)), rule("{all}.timeout", constant(30))]
  rules = Rules.new(declared, kept.map(target => keep(target)))
  file = Value.parse(`{"routes":` + routes + `}`)
  complete = rules.fill(file).record
  settings = complete.decode<T>()
  filled_at = Clock.monotonic()
  if rules.strip(complete) != file { fail Wrong { job } }
  stripped_at = Clock.monotonic()
  if rules.strip_settings(settings) != file { fail Wrong { job } }
  saved_at = Clock.monotonic()
  if saved_at - start > time_limit { fail TooSlow { job } }
  Console.print(
    "{job}: strip {(stripped_at - filled_at).ms()} ms, save {(saved_at - stripped_at).ms()} ms"
  )
}

fn keep_many_fields(count: Size) {
  items = "[" + List.filled(count, `{"port":80}`).join(",") + "]"
  keep_ports<Ports>("kept in a long list", "routes[]", ["routes[].port"], items)

  named = entries(count, _ => `{"port":80}`)
  keep_ports<NamedPorts>("kept in many entries", "routes.*", ["routes.*.port"], named)
  one_by_one = List.filled_by(count, index => "routes.r{index}.port")
  keep_ports<NamedPorts>("kept by many paths", "routes.*", one_by_one, named)

  // Every entry is searched in vain, and its name mustn't be handled again for each of its items.
  list = Value.parse(items)
  record = Value.section(Map.of_pairs([("n".repeat(1 << 20), list), ("other", list)]))
  start = Clock.monotonic()
  job = "kept nowhere"
  if Rules.new([rule("a", constant(1))], [keep("*[].host")]).strip(record) != record {
    fail Wrong { job }
  }

  if Clock.monotonic() - start > time_limit { fail TooSlow { job } }
}

data PauseV1 is Json { delay: u32 }
data Pause { delay: Int }
data PausedRoute { pause: Pause }
data Pauses { routes: List<PausedRoute> }

Pauses is Json { is_saved = true }

Pause is Json {
  version = 2
  fn upgrade(take old: PauseV1) -> Pause { Pause { delay: Int(old.delay) * 1000 } }
}

fn load_versions(job: Str, count: Size, route: Str, delay: Int) {
  rules = Rules.new([rule("routes[].pause.delay", constant(500))])
  file = Value.parse(`{"routes":[` + List.filled(count, route).join(",") + `]}`)
  start = Clock.monotonic()
  routes = rules.load_settings<Pauses>(file).routes
  took = Clock.monotonic() - start
  if routes.count(loaded => loaded.pause.delay == delay) != count { fail Wrong { job } }
  if took > time_limit { fail TooSlow { job } }
  Console.print("{job}: load {took.ms()} ms")
}

fn main() {
  count = 100_000
  route_rules = [
    rule("timeout", constant(30)),
    rule("routes[].timeout", copy_of("timeout")),
    rule("routes[].port", when(is_set("routes[].tls"), constant(443), constant(80))),
    rule("routes[].retry.limit", constant(3)),
  ]

  routes = List.filled_by(count, index => Value.parse(`{"path":"/` + "{index}" + `"}`))
  round_trip(
    "a long list",
    route_rules,
    :section(Map.of_pairs([("routes", :list(routes))])),
    4 * count + 1,
  )

  // Each field copies the next, so the rules are declared in the worst order.
  chain = List.filled_by(count, index => rule("f{index}", copy_of("f{index + 1}")))
  round_trip("a long chain of copies", chain, Value.parse("\{\"f{count}\":1}"), count)

  // This is as deep as JSON is read.
  deep = rule("a.".repeat(99) + "b", constant(1))
  round_trip("a deep section", [deep], Value.parse(`{}`), 100)

  // No rule reaches inside this field, so its name mustn't be handled again for each of its items.
  long_name = Value.section(Map.of_pairs([("n".repeat(1 << 20), :list(routes))]))
  stated = Value.section(Map.of_pairs([("a", long_name)]))
  round_trip("a long name", [rule("b", constant(1))], stated, 1)
  twice = Value.section(Map.of_pairs([("a", long_name), ("b", long_name)]))
  start = Clock.monotonic()
  if Rules.new([rule("b", copy_of("a"))]).strip(twice) != stated { fail Wrong { job: "a copy" } }
  if Clock.monotonic() - start > time_limit { fail TooSlow { job: "a copy" } }

  save_large_settings(count)
  fill_many_entries(count)
  save_many_entries(count)
  keep_many_fields(count)
  load_versions("many supplied sections", count, `{}`, 500)
  load_versions("many old sections", count, `{"pause":{"delay":2}}`, 2000)
}
