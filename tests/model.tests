// A slow, plain version of filling, written from the spec. It has no dependency order: it fills the
// stated record again and again, reading the last attempt, until that stops changing.

import defaults { Value }
import ./helpers { places }

// A path is a list of names, with "[]" for each item and an index such as "[2]" for one of them.
// "*" stands for each entry, and no sample has that name.
pub data ModelRule { target: List<Text>, default: ModelDefault }

pub type ModelDefault =
  | optional
  | constant(Value)
  | copy_of(List<Text>)
  | name_of(List<Text>)
  | when(List<Text>, Question, ModelDefault, ModelDefault)
  | choose(List<Text>, List<ModelCase>, ModelDefault)

// What a field is compared with is held as JSON text.
pub data ModelCase { key: Text, default: ModelDefault }
pub type Question = is_set | equals(Text) | at_least(Text) | has_items

pub fn fill(rules: [ModelRule], stated: Value) -> Value {
  fill_ranked(with_sections(rules), stated)
}

// The rules are as `with_sections` returns them.
pub fn fill_ranked(all_rules: [ModelRule], stated: Value) -> Value {
  var attempt = copy stated
  for _ in 0..=all_rules.sum(rule => entry_names.size.pow(rule.target.count(step => step == "*"))) {
    next = fill_once(all_rules, attempt, [], stated)
    if next == attempt { return next }
    attempt = next
  }

  panic("the model didn't settle")
}

// Of those that match a field, the first wins. So a name comes before a * in the same position, and
// the sections come last.
pub fn with_sections(rules: [ModelRule]) -> List<ModelRule> {
  var all_rules = rules.sorted_by(rule => rule.target.map(step => step == "*"))
  for rule in rules {
    for size in 1..rule.target.size {
      target = rule.target[..size]
      is_section = target[size - 1] is not "[]" | "*" and rule.target[size] != "[]"
      if is_section and not all_rules.any(other => other.target == target) {
        all_rules.push(ModelRule { target, default: :constant(:section(Map())) })
      }
    }
  }

  all_rules
}

fn fill_once(rules: [ModelRule], attempt: Value, place: [Text], here: Value) -> Value {
  var result = copy here
  match edit result {
    :scalar(_) => {}
    :list(items) => for index in 0..items.size {
      items[index] = fill_once(rules, attempt, place + ["[{index}]"], items[index])
    }
    :section(fields) => {
      var decided = List<Text>()
      for rule in rules {
        name = rule.target[rule.target.size - 1]
        if not matches(rule.target[..rule.target.size - 1], place) or decided.has(name) { continue }
        decided.push(name)
        if not fields.has(name) {
          if work_out(rule.default, attempt, place) is some(value) { fields[name] = value }
        }
      }

      for name in fields.keys() {
        fields[name] = fill_once(rules, attempt, place + [name], fields[name])
      }
    }
  }

  result
}

fn matches(target: [Text], place: [Text]) -> Bool {
  if target.size != place.size { return false }
  for position, step in place {
    wildcard = if step.starts_with("[") { "[]" } else { "*" }
    if target[position] != step and target[position] != wildcard { return false }
  }

  true
}

// Says whether `short` has each kept field that `complete` has, with the same value.
pub fn has_kept(kept: [List<Text>], complete: Value, short: Value) -> Bool {
  places(complete)
    .filter(place => kept.any(target => matches(target, place)))
    .all(place => look_up(short, place) == look_up(complete, place))
}

fn general(path: [Text]) -> List<Text> {
  path.map(step => if step.starts_with("[") { "[]" } else { step })
}

fn work_out(default: ModelDefault, attempt: Value, place: [Text]) -> Value? {
  match default {
    :optional => none
    :constant(value) => value
    :copy_of(source) => look_up(attempt, source, place)
    :name_of(entry) => Value.scalar(:text(place[entry.size - 1]))
    :when(source, question, then, otherwise) => {
      is_yes = answer(question, look_up(attempt, source, place))
      work_out(if is_yes { then } else { otherwise }, attempt, place)
    }
    :choose(source, cases, otherwise) => {
      for case in cases {
        if answer(:equals(case.key), look_up(attempt, source, place)) {
          return work_out(case.default, attempt, place)
        }
      }

      work_out(otherwise, attempt, place)
    }
  }
}

// The tests' numbers are all small enough to compare as floats.
fn answer(question: Question, found: Value?) -> Bool {
  text = found?.json() else return false
  match question {
    :is_set => text != "null"
    :equals(key) => text == key or text.to_float() is some(number) and key.to_float() == number
    :at_least(bound) =>
      text.to_float() is some(number) and bound.to_float() is some(least) and number >= least
    :has_items => text.starts_with("[") and text != "[]"
  }
}

pub fn look_up(record: Value, source: [Text], place: [Text] = []) -> Value? {
  var here = copy record
  for position, written in source {
    step = if written is "[]" | "*" { place[position] } else { written }
    here = match here {
      :scalar(_) => return none
      :list(items) => try items.get(try step.trim_chars(brackets).to_int())
      :section(fields) => try fields.get(step)
    }
  }

  here
}

const brackets = ascii_set("[]")

// Every name that a sample's rule can have, and one that none has.
pub const entry_names: List<Text> = ["a", "b", "c.d", "other"]

// A rule without *, and the path of the one that it was written out from.
pub data Written { rule: ModelRule, declared: List<Text> }

// Writes each * out for the names that `entries` gives its section, and keeps only the winners.
pub fn write_out(rules: [ModelRule], entries: fn([Text]) -> List<Text>) -> List<Written> {
  all_rules = with_sections(rules)
  var winners = List<Written>()
  for rank, rule in all_rules {
    var targets: List<List<Text>> = [[]]
    for step in rule.target {
      targets = targets.flat_map(start => {
        names: List<Text> = if step == "*" { entries(start) } else { [step] }
        names.map(name => start + [name])
      })
    }

    for target in targets {
      if all_rules[..rank].any(better => matches(better.target, target)) { continue }
      plain = ModelRule { target, default: for_entry(rule.default, target) }
      winners.push(Written { rule: plain, declared: rule.target })
    }
  }

  winners
}

fn for_entry(default: ModelDefault, target: [Text]) -> ModelDefault {
  match default {
    :optional | :constant(_) => default
    :copy_of(source) => :copy_of(with_names(source, target))
    :name_of(entry) => :constant(:scalar(:text(target[entry.size - 1])))
    :when(source, question, then, otherwise) => :when(
      with_names(source, target),
      question,
      for_entry(then, target),
      for_entry(otherwise, target),
    )
    :choose(source, cases, otherwise) => :choose(
      with_names(source, target),
      cases.map(case => ModelCase { ..case, default: for_entry(case.default, target) }),
      for_entry(otherwise, target),
    )
  }
}

fn with_names(source: [Text], target: [Text]) -> List<Text> {
  List.filled_by(source.size, at => if source[at] == "*" { target[at] } else { source[at] })
}

// Says whether some default depends on itself, by taking away those that wait for no other.
pub fn has_cycle(rules: [ModelRule]) -> Bool {
  var left = write_out(rules, _ => entry_names).map(written => written.rule)
  loop {
    waiting = left.filter(rule => left.any(other => waits_for(rule, other)))
    if waiting.size == left.size { return not left.is_empty() }
    left = waiting
  }
}

pub fn waits_for(rule: ModelRule, other: ModelRule) -> Bool {
  begins_with(rule.target[..rule.target.size - 1], other.target)
    or reads(rule.default, other.target)
}

fn reads(default: ModelDefault, target: [Text]) -> Bool {
  match default {
    :optional | :constant(_) | :name_of(_) => false
    :copy_of(source) => begins_with(general(source), target) or begins_with(target, general(source))
    :when(source, _, then, otherwise) => {
      begins_with(general(source), target) or reads(then, target) or reads(otherwise, target)
    }
    :choose(source, cases, otherwise) => reads(otherwise, target)
      or cases.any(case => begins_with(general(source), target) or reads(case.default, target))
  }
}

fn begins_with(path: [Text], start: [Text]) -> Bool { path.first_items(start.size) == start }
