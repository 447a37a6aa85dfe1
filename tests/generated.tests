// What has to hold of any rules and records, tried on random ones.

import defaults { Value }
import random
import ./helpers { places, with_one_less }
import ./model { ModelDefault, ModelRule }
import ./samples { declare, random_kept, random_record, random_rules, written }

test "filling agrees with the model, whatever the order of the rules" (seed: u64) {
  var rng = random.new(seed)
  var declared = random_rules(edit rng, has_stars: each(false, true))
  for _ in 0..12 {
    rng.shuffle(edit declared)
    stated = random_record(edit rng, declared)
    expect declare(declared).fill(stated).record == model.fill(declared, stated)
  }
}

// An entry that's written out inside a list would be created in every item.
fn can_be_written_out(rule: ModelRule) -> Bool {
  not (rule.target.has("[]") and rule.target.has("*"))
}

test "rules with * fill as their winners do, written out for the entries that are there" (
  seed: u64,
) {
  var rng = random.new(seed)
  declared = random_rules(edit rng, has_stars: true).filter(can_be_written_out)
  for _ in 0..4 {
    stated = random_record(edit rng, declared)
    complete = declare(declared).fill(stated).record
    winners = model.write_out(declared, section => names_at(complete, section))
    expect declare(winners.map(winner => winner.rule)).fill(stated).record == complete
  }
}

test "a value is marked exactly when it wasn't stated" (seed: u64) {
  var rng = random.new(seed)
  declared = random_rules(edit rng, has_stars: each(false, true))
  stated = random_record(edit rng, declared)
  filled = declare(declared).fill(stated)
  added = places(filled.record).filter(place => model.look_up(stated, place) is none)
  expect filled.supplied() == added.map(written)
  expect added.all(place => filled.origin(written(place)) == :supplied)
  expect places(stated).all(place => filled.origin(written(place)) == :stated)
}

test "stripping loses nothing, invents nothing and keeps nothing that it could drop" (seed: u64) {
  var rng = random.new(seed)
  declared = random_rules(edit rng, has_stars: each(false, true))
  rules = declare(declared)
  for _ in 0..4 {
    stated = random_record(edit rng, declared)
    complete = rules.fill(stated).record
    short = rules.strip(complete)
    expect rules.fill(complete).record == complete
    expect rules.fill(short).record == complete
    expect rules.strip(stated) == short
    expect places(short).all(place => model.look_up(stated, place) is not none)
    expect with_one_less(short).all(shorter => rules.fill(shorter).record != complete)
  }
}

// Each section of `after` begins with the fields that it has in `before`, in the same order.
fn adds_at_ends(before: Value, after: Value) -> Bool {
  ([[]] + places(before)).all(place => {
    names = names_at(before, place)
    names_at(after, place).first_items(names.size) == names
  })
}

fn names_at(record: Value, place: [Text]) -> List<Text> {
  if model.look_up(record, place) is some(:section(fields)) { fields.keys() } else { [] }
}

// Neither `==` nor the proofs look at the order of fields.
test "filling adds fields at the end, and stripping keeps the order of the rest" (seed: u64) {
  var rng = random.new(seed)
  declared = random_rules(edit rng, has_stars: each(false, true))
  rules = declare(declared)
  stated = random_record(edit rng, declared)
  complete = rules.fill(stated).record
  expect adds_at_ends(stated, complete)

  short = rules.strip(complete)
  expect places(short) == places(complete).filter(place => model.look_up(short, place) is not none)
}

// A record that a program has edited may have values that filling would never have given it.
test "a complete record that has been changed comes back from stripping" (seed: u64) {
  var rng = random.new(seed)
  declared = random_rules(edit rng, has_stars: each(false, true))
  rules = declare(declared)
  var record = rules.fill(random_record(edit rng, declared)).record
  samples.reshape(edit rng, edit record, declared)
  complete = model.fill(declared, record)
  short = rules.strip(complete)
  expect model.fill(declared, Value.parse(short.json())) == complete
  expect with_one_less(short).all(shorter => model.fill(declared, shorter) != complete)
}

test "kept fields stay, in order, with nothing else that could be dropped" (seed: u64) {
  var rng = random.new(seed)
  declared = random_rules(edit rng, has_stars: each(false, true))
  plain = declare(declared)
  for _ in 0..4 {
    stated = random_record(edit rng, declared)
    complete = plain.fill(stated).record
    kept = random_kept(edit rng, complete)
    rules = declare(declared, kept)
    expect rules.fill(stated).record.json() == complete.json()
    expect rules.fill(stated).supplied() == plain.fill(stated).supplied()

    short = rules.strip(stated)
    expect model.has_kept(kept, complete, short) and plain.fill(short).record == complete
    expect with_one_less(short).all(shorter => {
      plain.fill(shorter).record != complete or not model.has_kept(kept, complete, shorter)
    })

    expect places(short)
      == places(complete).filter(place => model.look_up(short, place) is not none)
  }
}

// What the package could get wrong unnoticed, if the samples stopped depending on it.
type Feature =
  | later_case
  | equals_other_than_zero
  | later_index
  | list_in_list
  | entry_name
  | own_entry

fn without(feature: Feature, default: ModelDefault) -> ModelDefault {
  match (feature, default) {
    (:later_case, :choose(source, cases, otherwise)) =>
      :choose(source, cases.first_items(1), otherwise)
    (:equals_other_than_zero, :when(source, :equals(_), then, otherwise)) =>
      :when(source, :equals("0"), then, otherwise)
    (:later_index, :copy_of(source)) =>
      :copy_of(source.map(step => if step is "[1]" | "[2]" { "[0]" } else { step }))
    (:entry_name, :name_of(_)) => :optional
    (:own_entry, :when(source, _, _, otherwise)) if source.has("*") => otherwise
    else => default
  }
}

test "at least one sample in 100 depends on each rare feature" {
  feature = each(Feature.all)
  has_stars = feature is :entry_name | :own_entry
  count = if has_stars { 200 } else { 1000 }
  var rng = random.new(1), changed = 0
  for _ in 0..count {
    declared = random_rules(edit rng, has_stars)
    stated = random_record(edit rng, declared)
    simpler = declared
      .filter(rule => feature != :list_in_list or not written(rule.target).contains("[][]"))
      .map(rule => ModelRule { ..rule, default: without(feature, rule.default) })
    if model.fill(simpler, stated) != model.fill(declared, stated) { changed += 1 }
  }

  expect changed >= count / 100
}
