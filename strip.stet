// Stripping. Every default is worked out against the complete record, which is what it would see
// during a fill, so the fields can be considered one at a time and in any order.

import ./path { Step }
import ./plan { Plan }
import ./value { Value }

// The record has to be complete.
pub fn strip(plan: Plan, record: Value) -> Value { strip_at(plan, record, [], record) }

// Returns `here`, the record's value at `place`, without the fields that filling would put back.
fn strip_at(plan: Plan, record: Value, place: [Step], here: Value) -> Value {
  match here {
    :scalar(_) => here
    :list(items) => :list(List.filled_by(items.size, index => {
      strip_at(plan, record, place + [:item(index)], items[index])
    }))
    :section(fields) => {
      var kept = Map<Text, Value>()
      for name, field in fields {
        inner = place + [:field(name)]
        if not is_restored(plan, record, inner, field) {
          kept[name] = strip_at(plan, record, inner, field)
        }
      }

      :section(kept)
    }
  }
}

// Says whether filling would put `wanted` at `place`, if that field were left out.
fn is_restored(plan: Plan, record: Value, place: [Step], wanted: Value) -> Bool {
  plan.default_at(record, place) is some(start) and grows_into(plan, record, place, start, wanted)
}

// Says whether filling would turn `start` into `wanted`. Comparing the two isn't enough, since a
// default that's a section or a list may have fields with defaults of their own.
fn grows_into(plan: Plan, record: Value, place: [Step], start: Value, wanted: Value) -> Bool {
  match (start, wanted) {
    (:scalar(given), :scalar(scalar)) => given == scalar
    (:list(given), :list(items)) => {
      if given.size != items.size { return false }
      for index, item in items {
        if not grows_into(plan, record, place + [:item(index)], given[index], item) { return false }
      }

      true
    }
    (:section(given), :section(fields)) => {
      if given.any((name, _) => not fields.has(name)) { return false }
      for name, field in fields {
        inner = place + [:field(name)]
        inner_start = given.get(name) else plan.default_at(record, inner) else return false
        if not grows_into(plan, record, inner, inner_start, field) { return false }
      }

      true
    }
    else => false
  }
}
