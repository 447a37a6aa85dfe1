// Why applying the rules one at a time gives the filled form.

part of fill

// The place matches the target, and is that of a field which its section lacks.
spec fn is_gap_for(here: Value?, outline: Outline, target: [Step], place: [Step]) -> Bool {
  claim if result { place.size > 0 and pattern_in(outline, place) == target }
  decreases place.size

  if place.size == 0 or target.size == 0 { return false }
  if target[0] != outline.pattern_step(place[0]) { return false }
  if place.size == 1 { return target.size == 1 and lacks(here, place[0]) }
  child(here, place[0]) is not none
    and is_gap_for(child(here, place[0]), outline.inside(target[0]), target[1..], place[1..])
}

spec fn is_in_gap(record: Value, outline: Outline, target: [Step], place: [Step]) -> Bool {
  place.size >= target.size and is_gap_for(record, outline, target, place[..target.size])
}

spec fn is_added(additions: [Addition], size: Int, place: [Step]) -> Bool {
  0 <= size <= place.size and any addition in additions { addition.place == place[..size] }
}

spec fn inside_default(record: Value, target: [Step], default: Default, place: [Step]) -> Value? {
  if place.size < target.size { return none }
  at(worked_out(default, record, place[..target.size]), place[target.size..])
}

// What's at a place once a rule has been applied to the record.
spec fn applied(
  record: Value,
  outline: Outline,
  target: [Step],
  default: Default,
  place: [Step],
) -> Value? {
  if is_in_gap(record, outline, target, place) {
    inside_default(record, target, default, place)
  } else {
    at(record, place)
  }
}

spec fn is_applied(
  before: Value,
  outline: Outline,
  target: [Step],
  default: Default,
  after: Value,
) -> Bool {
  every place: Place {
    surface(at(after, place.steps))
      == surface(applied(before, outline, target, default, place.steps))
  }
}

proof fn gap_by_parent(here: Value?, outline: Outline, place: [Step], last: Step) {
  decreases place.size

  claim is_gap_for(here, outline, pattern_in(outline, place + [last]), place + [last])
    == lacks(at(here, place), last)

  if place.size > 0 {
    gap_by_parent(
      child(here, place[0]),
      outline.inside(outline.pattern_step(place[0])),
      place[1..],
      last,
    )
  }
}

proof fn gap_is_empty(record: Value, outline: Outline, place: [Step], size: Int) {
  require 0 < size <= place.size,
    is_gap_for(record, outline, pattern_in(outline, place[..size]), place[..size])

  claim at(record, place) is none

  gap_by_parent(record, outline, place[..size - 1], place[size - 1])
  meaning.at_joined(record, place[..size - 1], place[size - 1..])
}

proof fn after_one_rule(plan: Plan, count: Int, stated: Value, before: Value, after: Value) {
  require 0 <= count < plan.defaults.size
  require meaning.grows_into(plan, count, before, [], stated, before)
  require is_applied(
    before,
    plan.outline,
    plan.defaults.key_at(count),
    plan.defaults.value_at(count),
    after,
  )

  claim meaning.grows_into(plan, count + 1, after, [], stated, after)

  // The rule changes nothing that it, or an earlier rule, reads.
  prove meaning.agree_where_settled(plan, count, before, after)
  prove every place: Place {
    surface(at(after, place.steps))
      == surface(meaning.follow(plan, count + 1, after, [], stated, place.steps))
  } by {
    one_rule_at(plan, count, stated, before, place.steps)
    meaning.same_follow(plan, count, before, after, [], stated, stated, place.steps)
  }
}

proof fn one_rule_at(plan: Plan, count: Int, stated: Value, record: Value, place: [Step]) {
  require 0 <= count < plan.defaults.size
  require meaning.grows_into(plan, count, record, [], stated, record)

  claim surface(
    applied(record, plan.outline, plan.defaults.key_at(count), plan.defaults.value_at(count), place)
  ) == surface(meaning.follow(plan, count + 1, record, [], stated, place))

  outline = plan.outline
  target = plan.defaults.key_at(count)
  if target.size > 0 and target.is_prefix_of(pattern_in(outline, place)) {
    outer = place[..target.size - 1]
    step = place[target.size - 1]
    gap = place[..target.size]
    rest = place[target.size..]
    outlines.pattern_of_prefix(outline, place, target.size)
    prove outer + [step] == gap and gap + rest == place and pattern_in(outline, gap) == target

    // Up to the target's section, this rule makes no difference.
    meaning.other_rules(plan, count, count + 1, record, [], stated, outer)
    meaning.follow_one_more(plan, count, record, stated, outer, step)
    meaning.follow_one_more(plan, count + 1, record, stated, outer, step)
    meaning.grows_at(plan, count, record, [], stated, record, outer)
    meaning.at_joined(record, outer, [step])
    gap_by_parent(record, outline, outer, step)

    // The rules for what's inside the target all come later.
    prove every j in 0..=count { not is_around(target, plan.defaults.key_at(j)) }

    field = meaning.follow(plan, count + 1, record, [], stated, gap)
    meaning.follow_joined(plan, count, record, [], stated, gap, rest)
    meaning.follow_joined(plan, count + 1, record, [], stated, gap, rest)
    meaning.other_rules(plan, 0, count, record, gap, field, rest)
    meaning.other_rules(plan, 0, count + 1, record, gap, field, rest)
    meaning.no_rules(plan, record, gap, field, rest)
  } else {
    meaning.other_rules(plan, count, count + 1, record, [], stated, place)
  }
}

// What `after` has at `other`, if it's `before` with `value` put at `place`.
spec fn is_put(before: Value?, place: [Step], value: Value, after: Value?, other: [Step]) -> Bool {
  expected = if place.is_prefix_of(other) {
    at(value, other[place.size..])
  } else {
    at(before, other)
  }

  surface(at(after, other)) == surface(expected)
}

proof fn put_in_child(before: Value, place: [Step], value: Value, after: Value) {
  require place.size > 0, surface(after) == surface(before)
  require every step: Step {
    step == place[0] or identical(child(after, step), child(before, step))
  }

  require every other: Place {
    is_put(child(before, place[0]), place[1..], value, child(after, place[0]), other.steps)
  }

  claim every other: Place { is_put(before, place, value, after, other.steps) }

  prove every other: Place { is_put(before, place, value, after, other.steps) } by {
    if other.steps.size > 0 and other.steps[0] == place[0] {
      rest = Place { steps: other.steps[1..] }
      prove is_put(child(before, place[0]), place[1..], value, child(after, place[0]), rest.steps)
    }
  }
}

// The place is that of a field, in a section that's there.
spec fn has_room(record: Value, place: [Step]) -> Bool {
  place.last() is some(:field(_)) and surface(at(record, place[..place.size - 1])) is :section
}

proof fn gap_has_room(record: Value, outline: Outline, target: [Step], place: [Step]) {
  require is_gap_for(record, outline, target, place)

  claim has_room(record, place)

  gap_by_parent(record, outline, place[..place.size - 1], place[place.size - 1])
}
