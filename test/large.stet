// Runs records and sets of rules that are far larger than any settings file, and prints the times.

import defaults { Rule, Rules, Value, constant, copy_of, is_set, keep, name_of, rule, when }
import json { Json }
import ./timing { Job, Retry, entries, items, save }

// Each job takes at most a few seconds, and a minute or more if it turns quadratic. This leaves
// room for a slow machine.
const time_limit = 15s

// Each record here is already as short as it can be, so stripping has to give it back.
fn round_trip(name: Str, declared: [Rule], stated: Value, supplied_count: Int) {
  var job = Job.start(name, time_limit)
  rules = Rules.new(declared)
  job.end_stage("order")
  filled = rules.fill(stated)
  job.end_stage("fill")
  short = rules.strip(filled.record)
  job.end_stage("strip")
  job.finish(short == stated and filled.supplied().size == supplied_count)
}

fn strip(name: Str, rules: Rules, record: Value, expected: Value) {
  var job = Job.start(name, time_limit)
  short = rules.strip(record)
  job.end_stage("strip")
  job.finish(short == expected)
}

fn section(fields: [(Text, Value)]) -> Value { :section(Map.of_pairs(fields)) }

fn numbered_routes(count: Size) -> Value {
  :list(List.filled_by(count, index => Value.parse(`{"path":"/` + "{index}" + `"}`)))
}

fn fill_long_list(count: Size) {
  route_rules = [
    rule("timeout", constant(30)),
    rule("routes[].timeout", copy_of("timeout")),
    rule("routes[].port", when(is_set("routes[].tls"), constant(443), constant(80))),
    rule("routes[].retry.limit", constant(3)),
  ]

  stated = section([("routes", numbered_routes(count))])
  round_trip("a long list", route_rules, stated, 4 * count + 1)
}

// Each field copies the next, so the rules are declared in the worst order.
fn fill_long_chain(count: Size) {
  chain = List.filled_by(count, index => rule("f{index}", copy_of("f{index + 1}")))
  round_trip("a long chain of copies", chain, Value.parse("\{\"f{count}\":1}"), count)
}

// This is as deep as JSON is read.
fn fill_deep_section() {
  round_trip("a deep section", [rule("a.".repeat(99) + "b", constant(1))], Value.parse(`{}`), 100)
}

fn long_name() -> Text { "n".repeat(1 << 20) }

// No rule reaches inside this field, so its name mustn't be handled again for each of its items.
fn pass_over_long_name(count: Size) {
  named = section([(long_name(), numbered_routes(count))])
  stated = section([("a", named)])
  round_trip("a long name", [rule("b", constant(1))], stated, 1)
  twice = section([("a", named), ("b", named)])
  strip("a copy", Rules.new([rule("b", copy_of("a"))]), twice, stated)
}

data Settings is Json { retry: Retry, routes: List<Route> }
data NamedSettings is Json { retry: Retry, routes: Map<Text, Route> }
data Route { timeout: Int?, retry: Retry? }

fn save_long_list(count: Size) {
  save<Settings>(
    "a long list of nones",
    [rule("routes[].timeout", constant(30))],
    `"routes":` + items(count, `{"timeout":null}`),
    time_limit,
  )

  // Every other item needs its own section, and the first is read by the rest.
  copies = [
    rule("routes[].retry", copy_of("retry")),
    rule("routes[].timeout", copy_of("routes[0].retry.delay")),
  ]
  save<Settings>(
    "a long list of copied nulls",
    copies,
    `"routes":` + items(count / 2, `{"retry":{"delay":1}},{}`),
    time_limit,
  )
}

fn fill_many_entries(count: Size) {
  route_rules = [
    rule("timeout", constant(30)),
    rule("routes.*.timeout", copy_of("timeout")),
    rule("routes.*.port", when(is_set("routes.*.tls"), constant(443), constant(80))),
    rule("routes.*.log.name", name_of("routes.*")),
  ]

  stated = Value.parse(`{"routes":` + entries(count, [`{"path":"/"}`]) + `}`)
  round_trip("many entries", route_rules, stated, 4 * count + 1)

  exceptions = List.filled_by(count / 10, index => rule("routes.r{index}.port", constant(index)))
  round_trip("many exceptions", route_rules + exceptions, stated, 4 * count + 1)
}

// These are the jobs of `save_long_list`, with entries for items. Looking those up by name takes up
// to twice as long.
fn save_many_entries(count: Size) {
  save<NamedSettings>(
    "many entries of nones",
    [rule("routes.*.timeout", constant(30))],
    `"routes":` + entries(count, [`{"timeout":null}`]),
    time_limit * 2,
  )

  copies = [
    rule("routes.*.retry", copy_of("retry")),
    rule("routes.*.timeout", copy_of("routes.r0.retry.delay")),
  ]
  save<NamedSettings>(
    "many entries of copied nulls",
    copies,
    `"routes":` + entries(count, [`{"retry":{"delay":1}}`, `{}`]),
    time_limit * 2,
  )
}

data Ports is Json { routes: List<Port> }
data NamedPorts is Json { routes: Map<Text, Port> }
data Port { port: Int, timeout: Int }

// `all` is the path of every route. The file has just the kept ports, so stripping and saving have
// to give it back.
fn keep_ports<T: Json + Owned>(name: Str, all: Str, kept: [Text], routes: Str) {
  var job = Job.start(name, time_limit)
  declared = [rule("{all}.port", constant(80)), rule("{all}.timeout", constant(30))]
  rules = Rules.new(declared, kept.map(target => keep(target)))
  file = Value.parse(`{"routes":` + routes + `}`)
  complete = rules.fill(file).record
  settings = rules.load_settings<T>(file)
  job.end_stage("prepare")
  short = rules.strip(complete)
  job.end_stage("strip")
  saved = rules.strip_settings(settings)
  job.end_stage("save")
  job.finish(short == file and saved == file)
}

fn keep_many_fields(count: Size) {
  listed = items(count, `{"port":80}`)
  keep_ports<Ports>("kept in a long list", "routes[]", ["routes[].port"], listed)

  named = entries(count, [`{"port":80}`])
  keep_ports<NamedPorts>("kept in many entries", "routes.*", ["routes.*.port"], named)
  one_by_one = List.filled_by(count, index => "routes.r{index}.port")
  keep_ports<NamedPorts>("kept by many paths", "routes.*", one_by_one, named)

  // Every entry is searched in vain, and its name mustn't be handled again for each of its items.
  list = Value.parse(listed)
  record = section([(long_name(), list), ("other", list)])
  strip("kept nowhere", Rules.new([rule("a", constant(1))], [keep("*[].host")]), record, record)
}

data PauseV1 is Json { delay: u32 }
data Pause { delay: Int }
data PausedRoute { pause: Pause }
data Pauses { routes: List<PausedRoute> }

Pauses is Json { is_saved = true }

Pause is Json {
  version = 2
  fn upgrade(take old: PauseV1) -> Pause { Pause { delay: Int(old.delay) * 1000 } }
}

fn load_versions(name: Str, count: Size, route: Str, delay: Int) {
  rules = Rules.new([rule("routes[].pause.delay", constant(500))])
  file = Value.parse(`{"routes":` + items(count, route) + `}`)
  var job = Job.start(name, time_limit)
  routes = rules.load_settings<Pauses>(file).routes
  job.end_stage("load")
  job.finish(routes.count(loaded => loaded.pause.delay == delay) == count)
}

fn load_many_versions(count: Size) {
  load_versions("many supplied sections", count, `{}`, 500)
  load_versions("many old sections", count, `{"pause":{"delay":2}}`, 2000)
}

fn main() {
  count = 100_000
  fill_long_list(count)
  fill_long_chain(count)
  fill_deep_section()
  pass_over_long_name(count)
  save_long_list(count)
  fill_many_entries(count)
  save_many_entries(count)
  keep_many_fields(count)
  load_many_versions(count)
}
