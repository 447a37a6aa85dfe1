// What has to hold when settings of the user's own type are saved, tried on random ones.

import defaults { Unsavable, Value }
import format { Flat }
import json { Json }
import random { Rng }
import ./helpers { places, with_one_less }
import ./model { ModelDefault, ModelRule }
import ./samples { declare, random_kept, random_record, random_rules, written }

// Any sample can be read as this type. JSON leaves out `a` and `b` if they're none. The samples'
// third name is a key of the map, so there a null is written, and isn't the same as no key.
data Section { a: Setting?, b: Setting?, others: Flat<Map<Text, Setting?>> }

type Setting =
  | flag(Bool)
  | number(json.Number)
  | text(Text)
  | list(List<Setting?>)
  | section(Box<Section>)

Setting is Json { tag = :untagged }

fn load(rules: [ModelRule], file: Value) -> Setting { model.fill(rules, file).decode<Setting>() }

// Turns some fields off, and removes some, which takes a key out of its map.
fn change(edit rng: Rng, edit here: Value) {
  match edit here {
    :scalar(_) => {}
    :list(items) => for edit item in items { change(edit rng, edit item) }
    :section(fields) => for name in fields.keys() {
      match rng.below(16) {
        0..=3 => fields[name] = :scalar(:null)
        4 => _ = fields.swap_remove(name)
        else => change(edit rng, edit fields[name])
      }
    }
  }
}

fn random_settings(edit rng: Rng, rules: [ModelRule]) -> Setting {
  var record = model.fill(rules, random_record(edit rng, rules))
  change(edit rng, edit record)

  // Half are then loaded from their short form, as most real settings are.
  if rng.below(2) == 0 {
    var file = declare(rules).strip(record)
    change(edit rng, edit file)
    record = model.fill(rules, file)
  }

  record.decode<Setting>()
}

// The usual samples seldom copy a section that has a null, or ask about one. So half of the time,
// the rules are mostly of those kinds, and are about a few sections.
fn any_rules(edit rng: Rng) -> List<ModelRule> {
  has_stars = each(false, true)
  if rng.below(2) == 0 { return random_rules(edit rng, has_stars) }
  (several, all, one) = if has_stars {
    (`{"a":{},"other":{},"another":{}}`, "*", "a")
  } else {
    (`[{},{}]`, "[]", "[0]")
  }

  var rules: List<ModelRule> = [
    ModelRule { target: ["a", "a"], default: :constant(Value.of(1)) },
    ModelRule { target: ["c.d"], default: :constant(Value.parse(several)) },
  ]
  for _ in 0..2 + rng.below(8) {
    section = pick(edit rng, [["a"], ["b"], ["b", "a"], ["b", "b"], ["c.d", all, "a"]])
    target = section + pick(edit rng, [[], [], ["a"], ["b"], ["c.d"]])
    source = pick(edit rng, [["a"], ["a"], ["b"], ["b", "a"], ["c.d", one, "a"], section])
    field = source + pick(edit rng, [["a"], ["b"]])
    default: ModelDefault = match rng.below(6) {
      0..=2 => :copy_of(source)
      3 => :copy_of(field)
      4 => :when(field, :equals("null"), :constant(Value.of(0)), :optional)
      else => :when(field, :equals("null"), :optional, :constant(Value.of(0)))
    }

    rules = with_rule(rules, ModelRule { target, default })
  }

  rules
}

// Adds the rule, unless it would be refused.
fn with_rule(rules: List<ModelRule>, added: ModelRule) -> List<ModelRule> {
  longer = rules + [added]
  is_refused = rules.any(rule => rule.target == added.target) or model.has_cycle(longer)
  if is_refused { rules } else { longer }
}

fn pick(edit rng: Rng, paths: [List<Text>]) -> List<Text> { paths[rng.below(paths.size)] }

test "saved settings load as they were, or else saving fails" (seed: u64) {
  var rng = random.new(seed)
  declared = any_rules(edit rng)
  rules = declare(declared)
  for _ in 0..4 {
    settings = random_settings(edit rng, declared)
    file = rules.strip_settings(settings) catch Unsavable(_) { continue }
    expect load(declared, file) == settings
  }
}

const null: Value = :scalar(:null)

// Gives null wherever the default gives anything.
fn as_null(default: ModelDefault) -> ModelDefault {
  match default {
    :optional => :optional
    :constant(_) | :name_of(_) => :constant(null)
    :copy_of(source) => :when(
      source,
      :is_set,
      :constant(null),
      :when(source, :equals("null"), :constant(null), :optional),
    )
    :when(source, question, then, otherwise) =>
      :when(source, question, as_null(then), as_null(otherwise))
    :choose(source, cases, otherwise) => :choose(
      source,
      cases.map(case => model.ModelCase { ..case, default: as_null(case.default) }),
      as_null(otherwise),
    )
  }
}

test "saving fails exactly when a rule supplies a key that a map lacks, and names one" (seed: u64) {
  var rng = random.new(seed)
  declared = any_rules(edit rng)
  rules = declare(declared)
  nulling =
    model.with_sections(declared).map(rule => ModelRule { ..rule, default: as_null(rule.default) })
  for _ in 0..4 {
    settings = random_settings(edit rng, declared)
    stated = Value.of(settings)
    supplied_keys = places(model.fill_ranked(nulling, stated))
      .filter(place => place.last() == "c.d" and model.look_up(stated, place) is none)
    _ = rules.strip_settings(settings) catch Unsavable(error) {
      expect supplied_keys.map(written).has(error.path)
      continue
    }

    expect supplied_keys.is_empty()
  }
}

// Says whether filling would give another value for each null that stands for a none.
fn needs_its_nulls(rules: [ModelRule], file: Value) -> Bool {
  with_one_less(file).all(shorter => {
    removed = places(file).first_where(place => model.look_up(shorter, place) is none)
      else panic("one field is gone")
    removed.last() is not some("a" | "b")
      or model.look_up(file, removed) != null
      or model.look_up(model.fill(rules, shorter), removed) is some(given) and given != null
  })
}

fn expect_shortest(rules: [ModelRule], settings: Setting, file: Value) {
  expect needs_its_nulls(rules, file)
  for shorter in with_one_less(file) {
    expect load(rules, shorter) != settings or not needs_its_nulls(rules, shorter)
  }
}

test "a none is saved as null only where it has to be, and nothing else could be left out" (
  seed: u64,
) {
  var rng = random.new(seed)
  declared = any_rules(edit rng)
  rules = declare(declared)
  for _ in 0..4 {
    settings = random_settings(edit rng, declared)
    file = rules.strip_settings(settings) catch Unsavable(_) { continue }
    expect_shortest(declared, settings, file)
  }
}

// Each route takes a copy of `a`, and the routes are copied in turn. The copies have rules of their
// own, which a null in `a` may upset.
fn copying_rules(edit rng: Rng, all: Text, one: Text) -> List<ModelRule> {
  var rules: List<ModelRule> = [
    ModelRule { target: ["a", "a"], default: :constant(Value.of(1)) },
    ModelRule { target: ["c.d", all, "a"], default: :copy_of(["a"]) },
    ModelRule { target: ["b", "a"], default: :copy_of(["c.d"]) },
    ModelRule { target: ["b", "b"], default: :copy_of(pick(edit rng, [["c.d"], ["b", "a"]])) },
  ]
  for _ in 0..1 + rng.below(4) {
    route = pick(edit rng, [["b", "a", all], ["b", "b", all], ["b", "b", all], ["c.d", all]])
    asked = pick(edit rng, [route + ["b"], route + ["a", "a"], ["b", "a", one, "a", "a"]])
    default: ModelDefault = match rng.below(3) {
      0 => :constant(Value.of(0))
      1 => :when(asked, :is_set, :constant(Value.of(0)), :optional)
      else => :when(asked, :equals("null"), :optional, :constant(Value.of(0)))
    }

    target = route + pick(edit rng, [["a", "a"], ["a", "a"], ["a", "b"], ["b"]])
    rules = with_rule(rules, ModelRule { target, default })
  }

  rules
}

test "what's saved is as short as it can be when the items or entries are copied" (seed: u64) {
  var rng = random.new(seed)
  is_list = each(true, false)
  declared = if is_list {
    copying_rules(edit rng, "[]", "[0]")
  } else {
    copying_rules(edit rng, "*", "a")
  }

  usual =
    pick(edit rng, [[`{"a":{}}`, `{"a":{},"b":1}`], [`{}`, `{"a":{},"b":1}`], [`{}`, `{"a":{}}`]])
  routes = List.filled_by(2 + rng.below(4), _ => Value.parse(usual[rng.below(2)]))
  held: Value = if is_list {
    :list(routes)
  } else {
    names = ["other", "a", "c.d", "another", "b"]
    :section(Map.of_pairs(List.filled_by(routes.size, index => ("{names[index]}", routes[index]))))
  }

  stated = Value.section(Map.of_pairs([("a", Value.parse(`{"a":null}`)), ("c.d", held)]))
  settings = load(declared, stated)
  file = declare(declared).strip_settings(settings)
  expect load(declared, file) == settings
  expect_shortest(declared, settings, file)
}

test "saving keeps the fields of the record that the file would fill to anyway" (seed: u64) {
  var rng = random.new(seed)
  declared = any_rules(edit rng)
  plain = declare(declared)
  for _ in 0..4 {
    settings = random_settings(edit rng, declared)
    kept = random_kept(edit rng, plain.fill(Value.of(settings)).record)
    rules = declare(declared, kept)
    plain_file = plain.strip_settings(settings) catch Unsavable(_) {
      expect rules.strip_settings(settings) fails Unsavable { .. }
      continue
    }

    complete = model.fill(declared, plain_file)
    file = rules.strip_settings(settings)
    expect model.has_kept(kept, complete, file) and model.fill(declared, file) == complete
    expect file == rules.strip(plain_file)
  }
}
