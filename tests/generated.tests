// Random rules and records, over so few names and values that they often meet.

import defaults { Default, Rules, Value }
import random { Rng }
import ./model { ModelDefault, ModelRule, Question }

const names: List<Text> = ["a", "b", "c"]
const scalars: List<Text> = ["0", "0", "1", "1", "0.0", "false", "null", `""`]

fn pick(edit rng: Rng, choices: [Text]) -> Text { choices[rng.below(choices.size)] }

fn random_value(edit rng: Rng, depth: Int) -> Value {
  match if depth == 0 { 0 } else { rng.below(4) } {
    0 => Value.parse(pick(edit rng, scalars))
    1 => :list(List.filled_by(rng.below(3), _ => random_section(edit rng, depth - 1)))
    else => random_section(edit rng, depth - 1)
  }
}

fn random_section(edit rng: Rng, depth: Int) -> Value {
  var fields = Map<Text, Value>()
  for _ in 0..rng.below(4) {
    fields[pick(edit rng, names)] = random_value(edit rng, depth)
  }

  :section(fields)
}

fn random_path(edit rng: Rng, list_step: Str) -> List<Text> {
  var path: List<Text> = [pick(edit rng, names)]
  for _ in 0..rng.below(3) {
    if rng.below(3) == 0 { path.push(list_step) }
    path.push(pick(edit rng, names))
  }

  path
}

// A source starts from the top, or from one of the sections or items around the target.
fn random_source(edit rng: Rng, target: [Text]) -> List<Text> {
  target[..rng.below(target.size)] + random_path(edit rng, "[0]").first_items(1 + rng.below(3))
}

fn random_default(edit rng: Rng, target: [Text]) -> ModelDefault {
  match rng.below(8) {
    0 => :optional
    1..=3 => :constant(random_value(edit rng, rng.below(3)))
    4..=5 => :copy_of(random_source(edit rng, target))
    else => :when(
      random_source(edit rng, target),
      Question.all[rng.below(Question.all.size)],
      random_default(edit rng, target),
      random_default(edit rng, target),
    )
  }
}

// Also checks that a rule is refused exactly when it would make a cycle.
fn random_rules(edit rng: Rng) -> List<ModelRule> {
  var rules = List<ModelRule>()
  for _ in 0..12 {
    target = random_path(edit rng, "[]")
    if rules.any(rule => rule.target == target) { continue }
    longer = rules + [ModelRule { target, default: random_default(edit rng, target) }]
    if model.has_cycle(longer) {
      expect declare(longer) fails defaults.BadRules.cycle(_)
    } else {
      rules = longer
    }
  }

  rules
}

fn written(path: [Text]) -> Text { path.join(".").replace(".[", "[") }

fn declare(rules: [ModelRule]) -> Rules {
  Rules.new(rules.map(rule => defaults.rule(written(rule.target), declare_default(rule.default))))
}

fn declare_default(default: ModelDefault) -> Default {
  match default {
    :optional => :nothing
    :constant(value) => defaults.constant(value)
    :copy_of(source) => defaults.copy_of(written(source))
    :when(source, question, then, otherwise) => {
      condition = match question {
        :is_set => defaults.is_set(written(source))
        :is_zero => defaults.equals(written(source), 0)
        :is_positive => defaults.at_least(written(source), 1)
        :has_items => defaults.has_items(written(source))
      }

      defaults.when(condition, declare_default(then), declare_default(otherwise))
    }
  }
}

// The path of every value inside this one.
fn places(value: Value) -> List<List<Text>> {
  children = match value {
    :scalar(_) => List<(Text, Value)>()
    :list(items) => List.filled_by(items.size, index => ("[{index}]", items[index]))
    :section(fields) => fields.map((name, field) => (name, field))
  }

  children.flat_map(((step, child)) => [[step]] + places(child).map(rest => [step] + rest))
}

// Every record that's this one with one field left out, at any depth.
fn with_one_less(value: Value) -> List<Value> {
  var results = List<Value>()
  match value {
    :scalar(_) => {}
    :list(items) => for index, item in items {
      for less in with_one_less(item) {
        results.push(:list(items[..index] + [less] + items[index + 1..]))
      }
    }
    :section(fields) => for name, field in fields {
      results.push(:section(fields.filter((other, _) => other != name)))
      for less in with_one_less(field) {
        var changed = copy fields
        changed[name] = less
        results.push(:section(changed))
      }
    }
  }

  results
}

test "filling agrees with the model, whatever the order of the rules" (seed: u64) {
  var rng = random.new(seed)
  var declared = random_rules(edit rng)
  for _ in 0..4 {
    rng.shuffle(edit declared)
    stated = random_section(edit rng, 3)
    expect declare(declared).fill(stated).record == model.fill(declared, stated)
  }
}

test "a value is marked exactly when it wasn't stated" (seed: u64) {
  var rng = random.new(seed)
  stated = random_section(edit rng, 3)
  filled = declare(random_rules(edit rng)).fill(stated)
  added = places(filled.record).filter(place => model.look_up(stated, place) is none)
  expect filled.supplied() == added.map(written)
  expect added.all(place => filled.origin(written(place)) == :supplied)
  expect places(stated).all(place => filled.origin(written(place)) == :stated)
}

test "stripping loses nothing, invents nothing and keeps nothing that it could drop" (seed: u64) {
  var rng = random.new(seed)
  rules = declare(random_rules(edit rng))
  for _ in 0..4 {
    stated = random_section(edit rng, 3)
    complete = rules.fill(stated).record
    short = rules.strip(complete)
    expect rules.fill(complete).record == complete
    expect rules.fill(short).record == complete
    expect rules.strip(stated) == short
    expect places(short).all(place => model.look_up(stated, place) is not none)
    expect with_one_less(short).all(shorter => rules.fill(shorter).record != complete)
  }
}
