// What it means for a record to be the filled form of another. Nothing here is compiled.

import ./default { Default, depends_on, is_met, worked_out }
import ./kept as keeping { Kept, has_kept }
import ./order { is_around }
import ./outline as outlines { pattern_in }
import ./path { Step, without_indexes, resolved }
import ./plan { Plan }
import ./value { Value, at, child, surface }

part proofs/meaning

// `every` over a plain list would only cover those that fit in memory, and proofs join paths.
pub spec data Place { steps: List<Step> }

// The same record, apart from the order of its sections' fields.
pub spec fn is_same(a: Value?, b: Value?) -> Bool {
  every place: Place { surface(at(a, place.steps)) == surface(at(b, place.steps)) }
}

// Wherever `a` has a value, so does `b`.
pub spec fn is_within(a: Value?, b: Value?) -> Bool {
  every place: Place {
    if at(a, place.steps) is not none { at(b, place.steps) is not none }
  }
}

// Each value in `record` is the one that was stated, or else its default as worked out from
// `record` itself, and no field that has a default is missing.
pub spec fn fills_to(plan: Plan, stated: Value, record: Value) -> Bool {
  grows_into(plan, plan.defaults.size, record, [], stated, record)
}

// The same for the part of a record at `place`, using only the first `count` rules.
pub spec fn grows_into(
  plan: Plan,
  count: Int,
  record: Value,
  place: [Step],
  start: Value?,
  end: Value?,
) -> Bool {
  every rest: Place {
    surface(at(end, rest.steps)) == surface(follow(plan, count, record, place, start, rest.steps))
  }
}

// Goes down from `here`, the value at `place`, taking the default wherever a field is absent.
pub spec fn follow(
  plan: Plan,
  count: Int,
  record: Value,
  place: [Step],
  here: Value?,
  rest: [Step],
) -> Value? {
  claim if here is none { result is none }

  if rest.size == 0 { return here }
  next = enter(plan, count, record, place, here, rest[0])
  follow(plan, count, record, place + [rest[0]], next, rest[1..])
}

pub spec fn enter(
  plan: Plan,
  count: Int,
  record: Value,
  place: [Step],
  here: Value?,
  step: Step,
) -> Value? {
  if lacks(here, step) {
    default_for(plan, count, record, place + [step])
  } else {
    child(here, step)
  }
}

pub spec fn lacks(here: Value?, step: Step) -> Bool {
  surface(here) is :section and step is :field(_) and child(here, step) is none
}

pub spec fn default_for(plan: Plan, count: Int, record: Value, place: [Step]) -> Value? {
  position = plan.defaults.position(pattern_in(plan.outline, place)) else return none
  if position < count { worked_out(plan.defaults.value_at(position), record, place) } else { none }
}

// `stated` fills to `record`, and has that one's kept fields. Any other that does both has to state
// all that it does.
pub spec fn is_minimal(plan: Plan, kept: Kept, stated: Value, record: Value) -> Bool {
  fills_to(plan, stated, record) and has_kept(kept, [], stated, record) and every other: Value {
    if fills_to(plan, other, record) and has_kept(kept, [], other, record) {
      is_within(stated, other)
    }
  }
}
