// Stripping. Every default is worked out against the complete record, which is what it would see
// during a fill, so the fields can be considered one at a time and in any order.

import ./default { Given }
import ./kept as keeping { Kept, has_kept, is_needed }
import ./meaning { Place, enter, fills_to }
import ./outline
import ./path { Step }
import ./plan { Plan, has_no_rules_inside }
import ./value { Value, at, child, surface }

part proofs/strip

pub fn strip(plan: Plan, kept: Kept, record: Value) -> Value {
  proved require fills_to(plan, record, record)  // The record is complete.

  claim meaning.is_minimal(plan, kept, result, record)

  strip_at(plan, kept, record, [], record)
}

// Returns `here`, the record's value at `place`, without the fields that filling would put back,
// apart from those that are kept or on the way to one.
fn strip_at(plan: Plan, kept: Kept, record: Value, place: [Step], here: Value) -> Value {
  proved require fully_grows_into(plan, record, place, here, here)

  claim is_shortest(plan, kept, record, place, result, here)

  // Stopping where the rules do gives `place` no more steps than they have, whatever the record
  // holds.
  if not plan.reaches_inside(place) {
    proof shortest_without_rules(plan, kept, record, place, here)
    return here
  }

  proof by_parts(plan, record, place, here, here)
  match here {
    :scalar(_) => here
    :list(items) => {
      var short = List<Value>()
      for index, item in items {
        short.push(strip_at(plan, kept, record, place + [:item(index)], item))
      }

      // A list is shortest if each of its items is.
      proof shortest_by_parts(plan, kept, record, place, :list(short), here)
      :list(short)
    }
    :section(fields) => {
      var short = Map<Text, Value>()
      for name, field in fields {
        // Each field so far is stripped, and no other has been kept.
        invariant every other: Text {
          if fields.has(other) and not _rest.has(other) {
            is_stripped(
              plan,
              kept,
              record,
              place + [:field(other)],
              short.get(other),
              fields[other],
            )
          } else {
            not short.has(other)
          }
        }

        inner = place + [:field(name)]
        if kept.needs(inner, field) or not is_restored(plan, record, inner, field) {
          short[name] = strip_at(plan, kept, record, inner, field)
        }
      }

      // A section is shortest if it has just the fields that have to stay, each shortest.
      proof shortest_by_parts(plan, kept, record, place, :section(short), here)
      :section(short)
    }
  }
}

// Says whether filling would put `wanted` at `place`, if that field were left out.
fn is_restored(plan: Plan, record: Value, place: [Step], wanted: Value) -> Bool {
  proved require fully_grows_into(plan, record, place, wanted, wanted)

  claim result == comes_back(plan, record, place, wanted)

  plan.default_at(record, place) is some(start)
    and would_fill_to(plan, record, place, start.value(), wanted)
}

// Says whether filling would turn `start` into `wanted`. Comparing the two isn't enough, since a
// default that's a section or a list may have fields with defaults of their own.
fn would_fill_to(plan: Plan, record: Value, place: [Step], start: Value, wanted: Value) -> Bool {
  proved require fully_grows_into(plan, record, place, wanted, wanted)

  claim result == fully_grows_into(plan, record, place, start, wanted)

  if not plan.reaches_inside(place) {
    proof without_rules(plan, record, place, start, wanted)
    return are_same(start, wanted)
  }

  proof by_parts(plan, record, place, wanted, wanted)
  proof by_parts(plan, record, place, start, wanted)
  match (start, wanted) {
    (:scalar(given), :scalar(scalar)) => given == scalar
    (:list(given), :list(items)) => {
      if given.size != items.size { return false }
      for index, item in items {
        if not would_fill_to(plan, record, place + [:item(index)], given[index], item) {
          return false
        }
      }

      true
    }
    (:section(given), :section(fields)) => {
      for name, _ in given {
        prove fields.has(name)
          or not part_fully_grows(plan, record, place, start, wanted, :field(name))
        if not fields.has(name) { return false }
      }

      for name, field in fields {
        inner = place + [:field(name)]
        inner_start = match given.get(name) {
          some(held) => Given.borrowed(held)
          none => plan.default_at(record, inner) else return false
        }

        if not would_fill_to(plan, record, inner, inner_start.value(), field) { return false }
      }

      true
    }
    else => false
  }
}

// This is `==`, which is written out because a proof can't see into `==` on a recursive Map.
fn are_same(a: Value, b: Value) -> Bool {
  claim result == meaning.is_same(a, b)

  proof same_by_parts(a, b)
  match (a, b) {
    (:scalar(left), :scalar(right)) => left == right
    (:list(left), :list(right)) => {
      if left.size != right.size { return false }
      for index, item in left {
        prove meaning.is_same(item, right[index]) == have_same(a, b, :item(index))
        if not are_same(item, right[index]) { return false }
      }

      true
    }
    (:section(left), :section(right)) => {
      for name, _ in right {
        prove left.has(name) or not have_same(a, b, :field(name))
        if not left.has(name) { return false }
      }

      for name, field in left {
        prove meaning.is_same(field, right.get(name)) == have_same(a, b, :field(name))
        if not are_same(field, right.get(name) else return false) { return false }
      }

      true
    }
    else => false
  }
}
