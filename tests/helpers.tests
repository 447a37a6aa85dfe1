// What the tests of several subjects share.

import defaults { Rule, Rules, Value, constant, copy_of, is_set, name_of, optional, rule, when }
import json { Json }

pub fn filled(rules: Rules, stated: Str) -> Text { rules.fill(Value.parse(stated)).record.json() }

// Also checks that the stripped record fills as the original does.
pub fn stripped(rules: Rules, text: Str) -> Text {
  record = Value.parse(text)
  short = rules.strip(record)
  expect rules.fill(short).record == rules.fill(record).record
  short.json()
}

// `stated` fills to `complete`, which strips back to it. The order of fields doesn't matter.
pub fn expect_round_trip(rules: Rules, stated: Str, complete: Str) {
  expect rules.fill(Value.parse(stated)).record == Value.parse(complete)
  expect rules.strip(Value.parse(complete)) == Value.parse(stated)
}

// Also checks that loading in two steps agrees, as it has to if no section needs its version given.
pub fn loaded<T: Json + Owned + Equal>(rules: Rules, file: Value) -> T {
  settings = rules.load_settings<T>(file)
  expect rules.fill(file).record.decode<T>() == settings
  settings
}

// Also checks that what's saved loads as the same settings.
pub fn saved<T: Json + Owned + Equal>(rules: Rules, settings: T) -> Value {
  file = rules.strip_settings(settings)
  expect loaded<T>(rules, Value.parse(file.json())) == settings
  file
}

// Loading the file as a T and saving that gives the file back. The order of fields doesn't matter.
pub fn expect_saved_as_it_was<T: Json + Owned + Equal>(rules: Rules, file: Str) {
  expect saved(rules, loaded<T>(rules, Value.parse(file))) == Value.parse(file)
}

// Rules for services that the file's author names.
pub fn service_rules(more: [Rule] = []) -> Rules {
  usual = [
    rule("services.*.host", name_of("services.*")),
    rule("services.*.port", when(is_set("services.*.tls"), constant(443), otherwise: constant(80))),
    optional("services.*.tls"),
    rule("services.*.tls.name", copy_of("services.*.host")),
  ]

  Rules.new(usual + more)
}

// The path of every value inside this one.
pub fn places(value: Value) -> List<List<Text>> {
  children = match value {
    :scalar(_) => List<(Text, Value)>()
    :list(items) => List.filled_by(items.size, index => ("[{index}]", items[index]))
    :section(fields) => fields.map((name, field) => (name, field))
  }

  children.flat_map(((step, child)) => [[step]] + places(child).map(rest => [step] + rest))
}

// Every record that's this one with one field left out, at any depth.
pub fn with_one_less(value: Value) -> List<Value> {
  var results = List<Value>()
  match value {
    :scalar(_) => {}
    :list(items) => for index, item in items {
      for less in with_one_less(item) {
        results.push(:list(items[..index] + [less] + items[index + 1..]))
      }
    }
    :section(fields) => for name, field in fields {
      results.push(:section(fields.filter((other, _) => other != name)))
      for less in with_one_less(field) {
        var changed = copy fields
        changed[name] = less
        results.push(:section(changed))
      }
    }
  }

  results
}
