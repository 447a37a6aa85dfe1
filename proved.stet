// The rules in NOTES.md, as claims on functions that make the calls that a user would. This file is
// only here for its proofs.

import json { Json }
import ./default { Default, depends_on, worked_out }
import ./defaults { Keep, Origin, Rule, Rules }
import ./filled as marks { spells, unstated_places }
import ./kept { has_kept, leads_to }
import ./meaning { Place, default_for, fills_to, follow, is_same, is_within }
import ./order { is_around }
import ./outline { pattern_in }
import ./path { Path, Step, matches, without_indexes, spelled }
import ./plan { Plan, is_made_of }
import ./rule { are_well_formed }
import ./save
import ./value { Value, at, surface }
import ./winners { has_rule, is_on_the_way, leads_to_rule, wins }

part proofs/laws

pub data RoundTrip { filled: Value, refilled: Value }

pub fn stripping_loses_nothing(rules: Rules, record: Value) -> RoundTrip {
  claim is_same(result.refilled, result.filled)

  // So a complete record comes back as it was.
  claim if is_same(result.filled, record) { is_same(result.refilled, record) }

  short = rules.strip(record)
  filled = rules.fill(record).record
  refilled = rules.fill(short).record
  proof meaning.filled_form_is_unique(rules.plan, short, refilled, filled)
  RoundTrip { filled, refilled }
}

pub fn filled_record_is_complete(rules: Rules, stated: Value) -> RoundTrip {
  claim is_same(result.refilled, result.filled)

  filled = rules.fill(stated).record
  refilled = rules.fill(filled).record
  proof meaning.filled_is_complete(rules.plan, stated, filled)
  proof meaning.filled_form_is_unique(rules.plan, filled, refilled, filled)
  RoundTrip { filled, refilled }
}

pub data Rivals { filled: Value, other_filled: Value, stripped: Value }

// Any record that fills the same way, and has the kept fields if there are any, has to state all
// that the stripped one does.
pub fn stripping_keeps_only_what_is_needed(rules: Rules, record: Value, other: Value) -> Rivals {
  claim if is_same(result.other_filled, result.filled)
      and (rules.kept.is_empty() or has_kept(rules.kept, [], other, result.filled)) {
    is_within(result.stripped, other)
  }

  filled = rules.fill(record).record
  other_filled = rules.fill(other).record
  proof fills_to_same(rules.plan, other, other_filled, filled)
  Rivals { filled, other_filled, stripped: rules.strip(record) }
}

// `short` has the same value as `complete` at each place that a kept path matches. So it has
// nothing where that has nothing.
pub spec fn keeps_all(keeps: [Keep], short: Value, complete: Value) -> Bool {
  every place: Place {
    if any keep in keeps { matches(keep.target, place.steps) } {
      is_same(at(short, place.steps), at(complete, place.steps))
    }
  }
}

pub fn stripping_keeps_just_the_kept_fields(
  declared: [Rule],
  keeps: [Keep],
  record: Value,
  other: Value,
) -> Rivals {
  claim if succeeds { keeps_all(keeps, result.stripped, result.filled) }
  claim if succeeds
      and is_same(result.other_filled, result.filled)
      and keeps_all(keeps, other, result.filled) {
    is_within(result.stripped, other)
  }

  rules = Rules.new(declared, keeps)
  filled = rules.fill(record).record
  other_filled = rules.fill(other).record
  stripped = rules.strip(record)
  proof kept_are_the_same(keeps, rules, stripped, filled)
  proof fills_to_same(rules.plan, other, other_filled, filled)
  proof same_are_kept(keeps, rules, other, filled)
  Rivals { filled, other_filled, stripped }
}

pub data Saved { file: Value, filled: Value, plain_filled: Value }

// The complete record is the one that the file would fill to if nothing were kept.
pub fn saving_keeps_the_kept_fields<T: Json + Owned>(
  declared: [Rule],
  keeps: [Keep],
  settings: T,
) -> Saved {
  claim if succeeds { keeps_all(keeps, result.file, result.filled) }
  claim if succeeds { is_same(result.filled, result.plain_filled) }

  rules = Rules.new(declared, keeps)
  plain = Rules.new(declared)
  file = rules.strip_settings(settings)
  plain_file = plain.strip_settings(settings)
  filled = rules.fill(file).record
  plain_filled = plain.fill(plain_file).record
  spec complete = save.stripped_plainly(rules.plan, settings).complete
  proof meaning.filled_form_is_unique(rules.plan, file, filled, complete)
  proof meaning.filled_form_is_unique(rules.plan, plain_file, plain_filled, complete)
  proof kept_are_the_same(keeps, rules, file, filled)
  Saved { file, filled, plain_filled }
}

// The marks are worked out from the two records in a `Filled`, so they're the same too.
pub fn keeping_changes_no_filling(
  declared: [Rule],
  keeps: [Keep],
  stated: Value,
) -> ProofOnly<Bool> {
  claim if succeeds { result }

  with_kept = Rules.new(declared, keeps).fill(stated)
  plain = Rules.new(declared).fill(stated)
  proof_only(identical(with_kept, plain))
}

// A scalar is unchanged, a list keeps its size, and a section is still a section.
pub fn stated_value_is_never_replaced(rules: Rules, stated: Value, place: [Step]) -> Value {
  claim if at(stated, place) is not none {
    surface(at(result, place)) == surface(at(stated, place))
  }

  record = rules.fill(stated).record
  proof keeps_stated(rules.plan, stated, record, place)
  record
}

// What the winning rule for this place gives, if there is one.
pub spec fn declared_default(declared: [Rule], record: Value, place: [Step]) -> Value? {
  index = declared.find_where(rule => wins(declared, rule.target, place)) else return none
  worked_out(declared[index].default, record, place)
}

// The place is a field of one of the filled record's sections, and it's up to that field's own
// rule: it wasn't stated, and it didn't come with a default that something around it took.
pub spec fn is_left_out(declared: [Rule], stated: Value, record: Value, place: [Step]) -> Bool {
  decreases place.size

  place.last() is some(:field(_))
    and surface(at(record, place[..place.size - 1])) is :section
    and at(stated, place) is none
    and every size in 1..place.size {
      not is_left_out(declared, stated, record, place[..size])
        or at(declared_default(declared, record, place[..size]), place[size..]) is none
    }
}

// Something around the place was left out, and took a default that has a value at this very place.
pub spec fn came_with_outer_default(
  declared: [Rule],
  stated: Value,
  record: Value,
  place: [Step],
) -> Bool {
  any size in 1..place.size {
    is_left_out(declared, stated, record, place[..size])
      and at(declared_default(declared, record, place[..size]), place[size..]) is not none
  }
}

// The one way for it to be there is that it came with a default around it.
pub fn absent_optional_section_stays_absent(
  declared: [Rule],
  stated: Value,
  place: [Step],
) -> Value {
  proved require at(stated, place) is none
  proved require any rule in declared {
    wins(declared, rule.target, place) and rule.default is :nothing
  }

  claim if succeeds {
    (at(result, place) is not none) == came_with_outer_default(declared, stated, result, place)
  }

  rules = Rules.new(declared)
  record = rules.fill(stated).record
  proof optional_is_spelled_out(declared, rules.plan, stated, record, place)
  record
}

// The default is worked out from the filled record, and so from its sources' final values. The
// field's section may have been stated, created or supplied by a default.
pub fn absent_field_gets_its_default(
  declared: [Rule],
  index: Size,
  stated: Value,
  place: [Step],
) -> Value {
  proved require index < declared.size and wins(declared, declared[index].target, place)

  claim if succeeds and is_left_out(declared, stated, result, place) {
    takes(result, place, declared[index].default)
  }

  rules = Rules.new(declared)
  record = rules.fill(stated).record
  proof takes_declared(declared, index, rules.plan, stated, record, place)
  record
}

// The field is absent if the default gives nothing, and otherwise has all that the default holds.
pub spec fn takes(record: Value, place: [Step], default: Default) -> Bool {
  given = worked_out(default, record, place)
  every rest: Place {
    if rest.steps.size == 0 or at(given, rest.steps) is not none {
      surface(at(record, place + rest.steps)) == surface(at(given, rest.steps))
    }
  }
}

pub fn ordinary_section_is_created(declared: [Rule], stated: Value, place: [Step]) -> Value {
  proved require is_ordinary_section(declared, place)

  claim if succeeds and is_left_out(declared, stated, result, place) {
    surface(at(result, place)) is :section
  }

  rules = Rules.new(declared)
  record = rules.fill(stated).record
  proof section_is_created(declared, rules.plan, stated, record, place)
  record
}

pub spec fn is_ordinary_section(declared: [Rule], place: [Step]) -> Bool {
  leads_to_rule(declared, place) and not has_rule(declared, place)
}

// This is the usual case, such as `log.level` from {}, with no condition on the filled record. The
// first `depth` steps lead to a stated section that lacks the next. The rest are names, and only
// the last of those has a rule.
pub fn field_in_absent_sections_gets_its_default(
  declared: [Rule],
  index: Size,
  stated: Value,
  place: [Step],
  depth: Size,
) -> Value {
  proved require index < declared.size and wins(declared, declared[index].target, place)
  proved require starts_afresh(declared, stated, place, depth)
  proved require not declared[index].target[depth..].has(:entry)  // A * creates nothing.

  claim if succeeds { takes(result, place, declared[index].default) }

  rules = Rules.new(declared)
  record = rules.fill(stated).record
  proof gaps_all_the_way(declared, index, rules.plan, stated, record, place, depth, place.size)
  proof gap_is_left_out(declared, rules.plan, stated, record, place)
  proof takes_declared(declared, index, rules.plan, stated, record, place)
  record
}

pub spec fn starts_afresh(declared: [Rule], stated: Value, place: [Step], depth: Int) -> Bool {
  0 <= depth < place.size
    and meaning.lacks(at(stated, place[..depth]), place[depth])
    and every size in depth + 1..place.size {
      place[size] is :field(_) and not has_rule(declared, place[..size])
    }
}

// Each value that wasn't stated is an ordinary section, or else is just what a declared default has
// there. That's the default of the field itself, or of something around it.
pub fn filling_invents_nothing(declared: [Rule], stated: Value, place: [Step]) -> Value {
  proved require at(stated, place) is none

  claim if succeeds and at(result, place) is not none {
    is_accounted_for(declared, stated, result, place)
  }

  rules = Rules.new(declared)
  record = rules.fill(stated).record
  proof comes_from_a_rule(declared, rules.plan, stated, record, place)
  record
}

pub spec fn is_accounted_for(
  declared: [Rule],
  stated: Value,
  record: Value,
  place: [Step],
) -> Bool {
  found = surface(at(record, place))
  found is :section and is_ordinary_section(declared, place) or any size in 1..=place.size {
    is_left_out(declared, stated, record, place[..size])
      and found == surface(at(declared_default(declared, record, place[..size]), place[size..]))
  }
}

// An entry that wasn't stated is there only if some rule has its very name, or a default around it
// holds it.
pub fn star_invents_no_entry(declared: [Rule], stated: Value, place: [Step]) -> Value {
  proved require at(stated, place) is none
  proved require every rule in declared { not is_named_by(place, rule.target) }

  claim if succeeds and at(result, place) is not none {
    came_with_outer_default(declared, stated, result, place)
  }

  filling_invents_nothing(declared, stated, place)
}

pub spec fn is_named_by(place: [Step], target: [Step]) -> Bool {
  0 < place.size <= target.size
    and matches(target[..place.size], place)
    and target[place.size - 1] == place[place.size - 1]
}

pub data BothFilled { first: Value, second: Value }

pub fn order_of_rules_is_ignored(first: [Rule], second: [Rule], stated: Value) -> BothFilled {
  proved require has_all(first, second) and has_all(second, first)

  claim if succeeds { is_same(result.first, result.second) }

  both = only_winners_count(first, second, stated)
  prove every place: Place { give_the_same(first, second, both.first, place.steps) } by {
    same_rules_give_the_same(first, second, both.first, place.steps)
  }

  both
}

pub spec fn has_all(rules: [Rule], others: [Rule]) -> Bool {
  every other in others {
    any rule in rules { identical(rule, other) }
  }
}

// Two sets of rules fill a record alike if their winners agree in each section that's there. So
// rules with * can be replaced by their winners, written out for just the entries that are there.
pub fn only_winners_count(first: [Rule], second: [Rule], stated: Value) -> BothFilled {
  claim if succeeds { are_well_formed(first) and are_well_formed(second) }
  claim if succeeds and agree_in(first, second, result.first) {
    is_same(result.first, result.second)
  }

  first_rules = Rules.new(first)
  second_rules = Rules.new(second)
  record = first_rules.fill(stated).record
  other = second_rules.fill(stated).record
  proof agreeing_rules_fill(first, second, first_rules.plan, second_rules.plan, stated, record)
  prove if agree_in(first, second, record) { is_same(record, other) } by {
    meaning.filled_form_is_unique(second_rules.plan, stated, record, other)
  }

  BothFilled { first: record, second: other }
}

pub spec fn agree_in(first: [Rule], second: [Rule], record: Value) -> Bool {
  every place: Place {
    if place.steps.last() is some(:field(_))
        and surface(at(record, place.steps[..place.steps.size - 1])) is :section {
      give_the_same(first, second, record, place.steps)
    }
  }
}

pub spec fn give_the_same(first: [Rule], second: [Rule], record: Value, place: [Step]) -> Bool {
  identical(declared_default(first, record, place), declared_default(second, record, place))
    and is_ordinary_section(first, place) == is_ordinary_section(second, place)
}

// The rule at `index`, written out for the entries that `place` is in.
pub data Written { index: Size, place: Path }

// Each rule of `circle` wins its place. It's inside the next one's field or reads what that may
// change, and the last does so with the first.
pub fn circle_is_refused(declared: [Rule], circle: [Written]) {
  proved require is_circle(declared, circle)

  claim fails

  rules = Rules.new(declared)
  proof goes_back(declared, rules.plan, circle, circle.size - 1)
}

pub spec fn is_circle(declared: [Rule], circle: [Written]) -> Bool {
  circle.size > 0
    and (every i in 1..circle.size { rule_waits_for(declared, circle[i - 1], circle[i]) })
    and rule_waits_for(declared, circle[circle.size - 1], circle[0])
}

spec fn rule_waits_for(declared: [Rule], first: Written, second: Written) -> Bool {
  rule = declared.get(first.index) else return false
  needed = declared.get(second.index) else return false
  field = without_indexes(second.place)
  wins(declared, rule.target, first.place)
    and wins(declared, needed.target, second.place)
    and (is_around(field, without_indexes(first.place))
      or depends_on(rule.default, first.place, field))
}

pub data Marked { record: Value, origin: Origin }

pub fn marks_are_exact(rules: Rules, stated: Value, place: [Step]) -> Marked {
  claim (result.origin is :stated) == (at(stated, place) is not none)
  claim (result.origin is :absent) == (at(result.record, place) is none)

  filled = rules.fill(stated)
  proof keeps_stated(rules.plan, stated, filled.record, place)
  Marked { record: filled.record, origin: filled.origin_at(place) }
}

pub data Listed { record: Value, paths: List<Text> }

pub fn supplied_list_is_exact(rules: Rules, stated: Value) -> Listed {
  // It has the path of each value that was supplied, and no other.
  claim every place: Place {
    if is_supplied(stated, result.record, place.steps) {
      any text in result.paths { text == spelled(place.steps) }
    }
  }

  claim every text in result.paths {
    any place: Place {
      text == spelled(place.steps) and is_supplied(stated, result.record, place.steps)
    }
  }

  // They're in the record's order, and no value is listed twice.
  claim spells(result.paths, unstated_places(result.record, stated, [])) and every place: Place {
    unstated_places(result.record, stated, []).count_of(place.steps) <= 1
  }

  marked = rules.fill(stated)
  paths = marked.supplied()
  spec places = unstated_places(marked.record, stated, [])
  prove every place: Place {
    places.count_of(place.steps)
      == if is_supplied(stated, marked.record, place.steps) { 1 } else { 0 }
  } by {
    marks.listed_once(marked.record, stated, [], place.steps)
  }

  Listed { record: marked.record, paths }
}

pub spec fn is_supplied(stated: Value, record: Value, place: [Step]) -> Bool {
  at(record, place) is not none and at(stated, place) is none
}
