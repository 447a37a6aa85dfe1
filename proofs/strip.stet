// Why stripping gives the shortest record that fills to the original and has its kept fields.

part of strip

// Filling turns `start`, at this place in the record, into `end`. This is `meaning.grows_into` with
// all of the rules.
spec fn fully_grows_into(
  plan: Plan,
  record: Value,
  place: [Step],
  start: Value?,
  end: Value?,
) -> Bool {
  opaque

  claim if start is none or end is none { result == (start is none and end is none) } by {
    root = Place { steps: [] }
    prove surface(at(end, root.steps)) == surface(end)
    prove identical(
      meaning.follow(plan, plan.defaults.size, record, place, start, root.steps),
      start,
    )
  }

  meaning.grows_into(plan, plan.defaults.size, record, place, start, end)
}

spec fn comes_back(plan: Plan, record: Value, place: [Step], wanted: Value) -> Bool {
  fully_grows_into(
    plan,
    record,
    place,
    meaning.default_for(plan, plan.defaults.size, record, place),
    wanted,
  )
}

spec fn is_shortest(
  plan: Plan,
  kept: Kept,
  record: Value,
  place: [Step],
  short: Value,
  whole: Value,
) -> Bool {
  fully_grows_into(plan, record, place, short, whole)
    and has_kept(kept, place, short, whole)
    and every other: Value {
      if fully_grows_into(plan, record, place, other, whole)
          and has_kept(kept, place, other, whole) {
        meaning.is_within(short, other)
      }
    }
}

// What stripping leaves of a field.
spec fn is_stripped(
  plan: Plan,
  kept: Kept,
  record: Value,
  place: [Step],
  left: Value?,
  field: Value,
) -> Bool {
  can_go = comes_back(plan, record, place, field) and not is_needed(kept, place, field)
  match left {
    none => can_go
    some(short) => not can_go and is_shortest(plan, kept, record, place, short, field)
  }
}

spec fn part_fully_grows(
  plan: Plan,
  record: Value,
  place: [Step],
  start: Value?,
  end: Value?,
  step: Step,
) -> Bool {
  next = enter(plan, plan.defaults.size, record, place, start, step)
  fully_grows_into(plan, record, place + [step], next, child(end, step))
}

proof fn by_parts(plan: Plan, record: Value, place: [Step], start: Value?, end: Value?) {
  claim fully_grows_into(plan, record, place, start, end)
    == (surface(start) == surface(end)
      and every step: Step { part_fully_grows(plan, record, place, start, end, step) })

  count = plan.defaults.size
  if fully_grows_into(plan, record, place, start, end) {
    meaning.grows_at(plan, count, record, place, start, end, [])
    prove every step: Step { part_fully_grows(plan, record, place, start, end, step) } by {
      meaning.grows_inside(plan, count, record, place, start, end, step)
    }
  }
}

spec fn has_shortest_parts(
  plan: Plan,
  kept: Kept,
  record: Value,
  place: [Step],
  short: Value,
  whole: Value,
) -> Bool {
  match (short, whole) {
    (:scalar(a), :scalar(b)) => a == b
    (:list(left), :list(items)) => left.size == items.size and every i in 0..items.size {
      is_shortest(plan, kept, record, place + [:item(i)], left[i], items[i])
    }
    (:section(left), :section(fields)) => every name: Text {
      match fields.get(name) {
        some(field) =>
          is_stripped(plan, kept, record, place + [:field(name)], left.get(name), field)
        none => not left.has(name)
      }
    }
    else => false
  }
}

proof fn shortest_by_parts(
  plan: Plan,
  kept: Kept,
  record: Value,
  place: [Step],
  short: Value,
  whole: Value,
) {
  require fully_grows_into(plan, record, place, whole, whole),
    has_shortest_parts(plan, kept, record, place, short, whole)

  claim is_shortest(plan, kept, record, place, short, whole)

  by_parts(plan, record, place, whole, whole)
  prove every step: Step { part_fully_grows(plan, record, place, short, whole, step) }
  keeping.has_kept_by_parts(kept, place, short, whole)

  prove every other: Value {
    if fully_grows_into(plan, record, place, other, whole) and has_kept(kept, place, other, whole) {
      meaning.is_within(short, other)
    }
  } by {
    keeping.has_kept_by_parts(kept, place, other, whole)
    prove every rest: Place {
      if at(short, rest.steps) is not none { at(other, rest.steps) is not none }
    } by {
      if rest.steps.size > 0 {
        step = rest.steps[0]
        prove part_fully_grows(plan, record, place, other, whole, step)
        prove has_kept(kept, place + [step], child(other, step), child(whole, step))
        prove child(short, step) is not none
        prove child(other, step) is not none
        prove meaning.is_within(child(short, step), child(other, step))
      }
    }
  }
}

// Where no rule reaches, filling changes nothing.
proof fn without_rules(plan: Plan, record: Value, place: [Step], start: Value, end: Value) {
  require has_no_rules_inside(plan, place)

  claim fully_grows_into(plan, record, place, start, end) == meaning.is_same(start, end)

  prove every rest: Place {
    identical(
      meaning.follow(plan, plan.defaults.size, record, place, start, rest.steps),
      at(start, rest.steps),
    )
  } by {
    outline.pattern_keeps_prefix(plan.outline, place, place + rest.steps)
    meaning.other_rules(plan, 0, plan.defaults.size, record, place, start, rest.steps)
    meaning.no_rules(plan, record, place, start, rest.steps)
  }
}

proof fn shortest_without_rules(plan: Plan, kept: Kept, record: Value, place: [Step], here: Value) {
  require has_no_rules_inside(plan, place)

  claim is_shortest(plan, kept, record, place, here, here)

  prove every other: Value {
    if fully_grows_into(plan, record, place, other, here) { meaning.is_within(here, other) }
  } by {
    without_rules(plan, record, place, other, here)
  }
}

spec fn have_same(a: Value, b: Value, step: Step) -> Bool {
  claim if result { surface(child(a, step)) == surface(child(b, step)) } by {
    root = Place { steps: [] }
    prove surface(at(child(a, step), root.steps)) == surface(child(a, step))
    prove surface(at(child(b, step), root.steps)) == surface(child(b, step))
  }

  meaning.is_same(child(a, step), child(b, step))
}

proof fn same_by_parts(a: Value, b: Value) {
  claim meaning.is_same(a, b)
    == (surface(a) == surface(b) and every step: Step { have_same(a, b, step) })

  if meaning.is_same(a, b) {
    prove surface(at(a, [])) == surface(at(b, []))
    prove every step: Step { have_same(a, b, step) } by { meaning.same_children(a, b, step) }
  }
}
