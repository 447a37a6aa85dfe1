// Filling, which applies one rule at a time to the whole record.

import ./default { Default, worked_out }
import ./meaning { Place, lacks }
import ./order { is_around }
import ./outline as outlines { Outline, pattern_in }
import ./path { Path, Step }
import ./plan { Plan }
import ./value { Value, at, child, surface }
import ./winners { is_field_pattern }

part proofs/fill

pub fn fill(plan: Plan, stated: Value) -> Value {
  claim meaning.fills_to(plan, stated, result)

  var record = copy stated
  for count in 0..plan.defaults.size {
    // The record is what the rules so far make of the stated one.
    invariant meaning.grows_into(plan, count, record, [], stated, record)

    spec before = record
    apply(edit record, plan.outline, plan.defaults.key_at(count), plan.defaults.value_at(count))
    proof after_one_rule(plan, count, stated, before, record)
  }

  record
}

data Addition { place: Path, value: Value }

// The defaults are all worked out first, since they read the record that's about to be changed.
fn apply(edit record: Value, outline: Outline, target: [Step], default: Default) {
  proved require is_field_pattern(outline, target)

  claim is_applied(old record, outline, target, default, record)

  additions = find_additions(record, outline, target, default)
  for done, addition in additions {
    invariant every place: Place {
      if is_added(additions[..done], target.size, place.steps) {
        surface(at(record, place.steps))
          == surface(inside_default(old record, target, default, place.steps))
      } else {
        surface(at(record, place.steps)) == surface(at(old record, place.steps))
      }
    }

    proof gap_has_room(old record, outline, target, addition.place)
    add_field(edit record, addition.place, addition.value)
  }

  prove every place: Place {
    surface(at(record, place.steps))
      == surface(applied(old record, outline, target, default, place.steps))
  } by {
    if is_in_gap(old record, outline, target, place.steps) {
      gap_is_empty(old record, outline, place.steps, target.size)
    }

    if place.steps.size >= target.size {
      start = Place { steps: place.steps[..target.size] }
      prove if is_gap_for(old record, outline, target, start.steps)
          and worked_out(default, old record, start.steps) is not none {
        is_added(additions, target.size, place.steps)
      }
    }
  }
}

fn find_additions(
  record: Value,
  outline: Outline,
  target: [Step],
  default: Default,
) -> List<Addition> {
  proved require is_field_pattern(outline, target)

  claim every addition in result {
    is_gap_for(record, outline, target, addition.place)
      and identical(worked_out(default, record, addition.place), some(addition.value))
  }

  claim every place: Place {
    if is_gap_for(record, outline, target, place.steps)
        and worked_out(default, record, place.steps) is not none {
      any addition in result { addition.place == place.steps }
    }
  }

  var additions = List<Addition>()
  for place in find_gaps(record, outline, target) {
    if default.evaluate(record, place) is some(given) {
      additions.push(Addition { place, value: given.value() })
    }
  }

  additions
}

// Returns the places whose pattern is the target, at which a section lacks its field.
pub fn find_gaps(record: Value, outline: Outline, target: [Step]) -> List<Path> {
  proved require target.is_empty() or is_field_pattern(outline, target)

  claim every gap in result { is_gap_for(record, outline, target, gap) }
  claim every place: Place {
    if is_gap_for(record, outline, target, place.steps) { result.has(place.steps) }
  }

  if target.is_empty() { return [] }
  match (record, target[0]) {
    (:section(fields), :field(name)) => match fields.get(name) {
      some(field) => gaps_under(record, outline, target, target[0], field)
      none => if target.size == 1 { [copy target] } else { [] }
    }
    (:section(fields), :entry) => {
      var gaps = List<Path>()
      for name, field in fields {
        invariant every place: Place {
          if is_gap_for(record, outline, target, place.steps)
              and place.steps[0] is :field(earlier)
              and not _rest.has(earlier) {
            gaps.has(place.steps)
          }
        }

        step = Step.field(name)
        if outline.pattern_step(step) is :entry {
          gaps.append(gaps_under(record, outline, target, step, field))
        }
      }

      gaps
    }
    (:list(items), :each) => {
      var gaps = List<Path>()
      for index, item in items {
        invariant every place: Place {
          if is_gap_for(record, outline, target, place.steps)
              and place.steps[0] is :item(earlier)
              and earlier < index {
            gaps.has(place.steps)
          }
        }

        gaps.append(gaps_under(record, outline, target, :item(index), item))
      }

      gaps
    }
    else => []
  }
}

// Returns the gaps inside `inner`, which is one step down from the record.
fn gaps_under(
  record: Value,
  outline: Outline,
  target: [Step],
  step: Step,
  inner: Value,
) -> List<Path> {
  proved require target.size > 0 and outline.pattern_step(step) == target[0]
  proved require is_field_pattern(outline, target)
  proved require identical(child(record, step), some(inner))

  claim every gap in result { is_gap_for(record, outline, target, gap) }
  claim every place: Place {
    if is_gap_for(record, outline, target, place.steps) and place.steps[0] == step {
      result.has(place.steps)
    }
  }

  inner_gaps = find_gaps(inner, outline.inside(target[0]), target[1..])
  gaps = inner_gaps.map(rest => [step] + rest)

  prove every place: Place {
    if is_gap_for(record, outline, target, place.steps) and place.steps[0] == step {
      gaps.has(place.steps)
    }
  } by {
    rest = Place { steps: place.steps[1..] }
    prove is_gap_for(inner, outline.inside(target[0]), target[1..], rest.steps)
  }

  gaps
}

fn add_field(edit record: Value, place: [Step], take value: Value) {
  proved require has_room(record, place)

  claim every other: Place { is_put(old record, place, old value, record, other.steps) }

  match edit record {
    :section(fields) => {
      :field(name) = place[0] else panic("a gap's path names a field of each section")
      if place.size == 1 {
        fields[name] = value
      } else {
        add_field(edit fields[name], place[1..], value)
      }
    }
    :list(items) => {
      :item(index) = place[0] else panic("a gap's path has an index for each list")
      add_field(edit items[index], place[1..], value)
    }
    :scalar(_) => panic("a gap is never inside a scalar")
  }

  proof put_in_child(old record, place, old value, record)
}
