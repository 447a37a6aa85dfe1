// What a file's author is told about a setting that the type doesn't have, or can't read.

import defaults { Rules, Value, constant, rule }
import format { Flat }
import json { Json }
import random { Rng }
import ./helpers { service_rules }

data Server is Json { host: Text, port: Int, log: Logging? }
data Logging { timeout: Int? }

// Loading in one call and in two steps have to fail alike.
fn load_each_way<T: Json + Owned>(rules: Rules, file: Value) -> T {
  if each(true, false) { rules.load_settings<T>(file) } else { rules.fill(file).record.decode<T>() }
}

fn expect_told(third_line: Str, message: Str) {
  rules = Rules.new([rule("host", constant("h")), rule("port", constant(80))])
  expect load_each_way<Server>(rules, Value.parse("\{\n\n  {third_line}\n}")) fails json.Error(
    error
  )
    and error.offset is none
    and "{error}" == message
}

test "a misspelled setting is named, and no line is given" {
  expect_told(`"hots":"a"`, `"hots": isn't allowed here. Did you mean host?`)
  expect_told(`"zebra":"a"`, `"zebra": isn't allowed here`)
  expect_told(`"log":{"zebra":1}`, `"log.zebra": isn't allowed here`)
  expect_told(`"log":{"a.b":1}`, `"log.'a.b'": isn't allowed here`)
}

test "a value of the wrong type is reported as that" {
  expect_told(`"port":"x"`, `"port": must be a whole number`)
}

data Deployment is Json { services: Map<Text, Service> }
data Service { host: Text, port: Int? }

test "a value that doesn't decode is named by its entry" {
  file = Value.parse(`{"services":{"web":{"port":"x"}}}`)
  expect load_each_way<Deployment>(service_rules(), file) fails json.Error {
    path: "services.web.port",
    ..,
  }
}

data Site is Json {
  host: Text?,
  inner: Box<Site>?,
  list: List<Site> = [],
  named: Map<Text, Site> = Map(),
  flat: Box<Sites>?,
}

data Sites { all: Flat<Map<Text, Site>> }

// Each name comes with its spelling in a path.
fn odd_name(edit rng: Rng) -> (Text, Text) {
  long = "z".repeat(150)
  names: List<(Text, Text)> = [
    ("hots", "hots"),
    ("größe", "größe"),
    (long, long),
    ("", `""`),
    ("a.b", `"a.b"`),
    ("\"\n", `"\"\n"`),
  ]

  names[rng.below(names.size)]
}

// Returns a section with this field, in any position among some good ones.
fn among(edit rng: Rng, name: Str, field: Value, good: Str) -> Value {
  :section(others) = Value.parse(good) else panic("it's a section")
  var fields = others.map((other, held) => (other, held))
  fields.insert(rng.below(fields.size + 1), (name, field))
  :section(Map.of_pairs(fields))
}

const site = `{"host":"é\t"}`

test "an unknown field's whole path is given, wherever it is and whatever its name" (seed: u64) {
  var rng = random.new(seed)
  (unknown, spelling) = odd_name(edit rng)
  var file = among(edit rng, unknown, Value.parse(each("1", `{"a":1}`, "[[]]")), site)
  var place = copy spelling
  for _ in 0..rng.below(5) {
    (name, spelled) = odd_name(edit rng)
    entries = among(edit rng, name, file, `{"x":{},"y\\":{"list":[]}}`)
    ways: List<(Text, Text, Value)> = [
      ("inner", "", file),
      ("list", "[1]", :list([Value.parse(site), file, Value.parse(site)])),
      ("named", ".{spelled}", entries),
      ("flat", ".{spelled}", entries),
    ]

    (field, step, held) = ways[rng.below(ways.size)]
    file = among(edit rng, field, held, site)
    place = "{field}{step}.{place}"
  }

  rules = Rules.new([rule("list[].inner.host", constant("h"))])
  shown: LogLine = "{place.replace(`"`, "'")}"
  suggestion = if unknown == "hots" { ". Did you mean host?" } else { "" }
  expect load_each_way<Site>(rules, file) fails json.Error(error)
    and error.path == place
    and error.offset is none
    and "{error}" == "{shown}: isn't allowed here{suggestion}"
}
