// Random rules and records, over so few names and values that they often meet.

import defaults { Default, Rules, Value }
import random { Rng }
import ./helpers { places }
import ./model { ModelCase, ModelDefault, ModelRule, Question }

const names: List<Text> = ["a", "b", "c.d"]
const indexes: List<Text> = ["[0]", "[1]", "[2]"]
const numbers: List<Text> = ["0", "1", "0.0", "1e0", "-1", "2.5"]
const scalars: List<Text> = ["0", "1", "0.0", "1e0", "-1", "false", "true", "null", `""`, `"0"`]

fn pick(edit rng: Rng, choices: [Text]) -> Text { choices[rng.below(choices.size)] }

fn random_value(edit rng: Rng, depth: Int) -> Value {
  match if depth == 0 { 0 } else { rng.below(4) } {
    0 => Value.parse(pick(edit rng, scalars))
    1 => :list(List.filled_by(rng.below(4), _ => random_value(edit rng, depth - 1)))
    else => random_section(edit rng, depth - 1)
  }
}

fn random_section(edit rng: Rng, depth: Int) -> Value {
  var fields = Map<Text, Value>()
  for _ in 0..rng.below(4) {
    fields[pick(edit rng, names)] = random_value(edit rng, depth)
  }

  :section(fields)
}

// A record that's drawn blindly seldom has the lists that a rule goes through, or a value that a
// case asks for. So most records are then shaped to suit a few of the rules.
pub fn random_record(edit rng: Rng, rules: [ModelRule]) -> Value {
  var record = if rng.below(2) == 0 { random_section(edit rng, 3) } else { Value.section(Map()) }
  reshape(edit rng, edit record, rules)
  record
}

// Puts in the sections and the sources that a few of the rules need.
pub fn reshape(edit rng: Rng, edit record: Value, rules: [ModelRule]) {
  for _ in 0..min(rng.below(5), rules.size) {
    rule = rules[rng.below(rules.size)]
    put(edit rng, edit record, rule.target[..rule.target.size - 1], [`{}`])
    match rule.default {
      :copy_of(source) | :when(source, :is_set | :has_items, _, _) =>
        put(edit rng, edit record, source, ["0", "null", "[]", "[1]", `{}`])
      :when(source, :equals(key), _, _) => put(edit rng, edit record, source, [key, "0", "1"])
      :when(source, :at_least(_), _, _) => put(edit rng, edit record, source, numbers)
      :choose(source, cases, _) =>
        put(edit rng, edit record, source, cases.map(case => case.key) + ["0"])
      :optional | :constant(_) | :name_of(_) => {}
    }
  }
}

// Puts one of the choices, which are JSON, at the path. An index is treated as [] is.
fn put(edit rng: Rng, edit here: Value, path: [Text], choices: [Text]) {
  if path.is_empty() {
    here = Value.parse(pick(edit rng, choices))
  } else if path[0].starts_with("[") {
    var items = if here is :list(given) { copy given } else { List<Value>() }
    items.grow_to(1 + rng.below(3), random_value(edit rng, 1))
    for edit item in items { put(edit rng, edit item, path[1..], choices) }
    here = :list(items)
  } else {
    var fields = if here is :section(given) { copy given } else { Map<Text, Value>() }
    for _ in 0..if path[0] == "*" { 3 } else { 1 } {
      name = if path[0] == "*" { pick(edit rng, model.entry_names + ["another"]) } else { path[0] }
      put(edit rng, edit fields.get_or_insert(name, :scalar(:null)), path[1..], choices)
    }

    here = :section(fields)
  }
}

// The path ends in a name. Any name may follow a list, or a list of lists.
fn random_path(edit rng: Rng, list_steps: [Text]) -> List<Text> {
  var path = List<Text>()
  for _ in 0..=rng.below(3) {
    if rng.below(if path.is_empty() { 16 } else { 3 }) == 0 {
      for _ in 0..=rng.below(2) { path.push(pick(edit rng, list_steps)) }
    }

    path.push(pick(edit rng, names))
  }

  path
}

// Turns about half of a target's names into *, but never the last.
fn add_stars(edit rng: Rng, edit target: List<Text>) {
  for position in 0..target.size - 1 {
    if target[position] != "[]" and rng.below(2) == 0 { target[position] = "*" }
  }
}

// A source starts from the top, or from one of the sections, lists or items around the target.
fn random_source(edit rng: Rng, target: [Text]) -> List<Text> {
  target[..rng.below(target.size)] + random_path(edit rng, indexes).first_items(1 + rng.below(4))
}

fn random_question(edit rng: Rng) -> Question {
  match rng.below(4) {
    0 => :is_set
    1 => :equals(pick(edit rng, scalars))
    2 => :at_least(pick(edit rng, numbers))
    else => :has_items
  }
}

// `depth` is how many choices may be inside each other.
fn random_default(edit rng: Rng, target: [Text], depth: Int = 2) -> ModelDefault {
  if rng.below(4) < depth { return random_choice(edit rng, target, depth - 1) }
  for position, step in target {
    if step == "*" and rng.below(6) == 0 { return :name_of(target[..=position]) }
  }

  match rng.below(6) {
    0 => :optional
    1..=3 => :constant(random_value(edit rng, rng.below(3)))
    else => :copy_of(random_source(edit rng, target))
  }
}

fn random_choice(edit rng: Rng, target: [Text], depth: Int) -> ModelDefault {
  source = random_source(edit rng, target)
  otherwise = random_default(edit rng, target, depth)
  if rng.below(2) == 0 {
    question = random_question(edit rng)
    return :when(source, question, random_default(edit rng, target, depth), otherwise)
  }

  cases = List.filled_by(rng.below(5), _ => {
    ModelCase { key: pick(edit rng, scalars), default: random_default(edit rng, target, depth) }
  })

  :choose(source, cases, otherwise)
}

// Rules with no circle, and each set with one that was drawn on the way to them.
pub data Drawn { rules: List<ModelRule> = [], circular: List<List<ModelRule>> = [] }

// Adds one rule at a time, and passes over any that the model says would close a circle.
pub fn draw_rules(edit rng: Rng, has_stars: Bool) -> Drawn {
  var drawn = Drawn {}
  for _ in 0..4 + rng.below(16) {
    var target = random_path(edit rng, ["[]"])
    if has_stars { add_stars(edit rng, edit target) }
    if drawn.rules.any(rule => rule.target == target) { continue }
    longer = drawn.rules + [ModelRule { target, default: random_default(edit rng, target) }]
    if model.has_cycle(longer) { drawn.circular.push(longer) } else { drawn.rules = longer }
  }

  drawn
}

pub fn random_rules(edit rng: Rng, has_stars: Bool) -> List<ModelRule> {
  draw_rules(edit rng, has_stars).rules
}

// Most kept paths lead to one of the record's values, since few that are drawn blindly would.
pub fn random_kept(edit rng: Rng, record: Value) -> List<List<Text>> {
  fields = places(record).filter(place => not place[place.size - 1].starts_with("["))
  List.filled_by(1 + rng.below(4), _ => {
    var target: List<Text> = if rng.below(4) > 0 and rng.choice(fields) is some(place) {
      place.map(step => if step.starts_with("[") { "[]" } else { step })
    } else {
      random_path(edit rng, ["[]"])
    }

    if rng.below(2) == 0 { add_stars(edit rng, edit target) }
    target
  })
}

pub fn written(path: [Text]) -> Text { path.join(".").replace(".[", "[").replace("c.d", `"c.d"`) }

pub fn declare(rules: [ModelRule], kept: [List<Text>] = []) -> Rules {
  Rules.new(
    rules.map(rule => defaults.rule(written(rule.target), declare_default(rule.default))),
    kept.map(target => defaults.keep(written(target))),
  )
}

fn declare_default(default: ModelDefault) -> Default {
  match default {
    :optional => :nothing
    :constant(value) => defaults.constant(value)
    :copy_of(source) => defaults.copy_of(written(source))
    :name_of(entry) => defaults.name_of(written(entry))
    :when(source, question, then, otherwise) => {
      condition = match question {
        :is_set => defaults.is_set(written(source))
        :equals(key) => defaults.equals(written(source), Value.parse(key))
        :at_least(bound) => defaults.at_least(written(source), Value.parse(bound))
        :has_items => defaults.has_items(written(source))
      }

      defaults.when(condition, declare_default(then), declare_default(otherwise))
    }
    :choose(source, cases, otherwise) => defaults.choose(
      written(source),
      cases.map(case => (Value.parse(case.key), declare_default(case.default))),
      declare_default(otherwise),
    )
  }
}
