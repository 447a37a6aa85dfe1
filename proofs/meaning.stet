// Lemmas about the filled form. The main one is filled_form_is_unique.

part of meaning

// None of the rules from `first` on can add this place, or anything around it.
pub spec fn is_settled(plan: Plan, first: Int, place: [Step]) -> Bool {
  every j in 0..plan.defaults.size {
    if j >= first {
      not plan.defaults.key_at(j).is_prefix_of(pattern_in(plan.outline, place))
    }
  }
}

pub spec fn agree_where_settled(plan: Plan, first: Int, a: Value, b: Value) -> Bool {
  every place: Place {
    if is_settled(plan, first, place.steps) {
      surface(at(a, place.steps)) == surface(at(b, place.steps))
    }
  }
}

pub proof fn at_joined(value: Value?, place: [Step], rest: [Step]) {
  claim identical(at(value, place + rest), at(at(value, place), rest))

  if place.size > 0 { at_joined(child(value, place[0]), place[1..], rest) }
}

pub proof fn follow_joined(
  plan: Plan,
  count: Int,
  record: Value,
  place: [Step],
  here: Value?,
  first: [Step],
  rest: [Step],
) {
  claim identical(
    follow(plan, count, record, place, here, first + rest),
    follow(
      plan,
      count,
      record,
      place + first,
      follow(plan, count, record, place, here, first),
      rest,
    ),
  )

  if first.size > 0 {
    next = enter(plan, count, record, place, here, first[0])
    follow_joined(plan, count, record, place + [first[0]], next, first[1..], rest)
  }
}

pub proof fn same_children(a: Value?, b: Value?, step: Step) {
  require is_same(a, b)

  claim is_same(child(a, step), child(b, step))
  claim lacks(a, step) == lacks(b, step)

  prove every rest: Place {
    surface(at(child(a, step), rest.steps)) == surface(at(child(b, step), rest.steps))
  } by {
    at_joined(a, [step], rest.steps)
  }
}

// At this place, the default depends on none of the rules from `first` on.
spec fn depends_only_before(plan: Plan, first: Int, default: Default, place: [Step]) -> Bool {
  every other: Place {
    if depends_on(default, place, without_indexes(other.steps))
        and plan.defaults.position(pattern_in(plan.outline, other.steps)) is some(position) {
      position < first
    }
  }
}

proof fn source_is_settled(
  plan: Plan,
  first: Int,
  default: Default,
  place: [Step],
  source: [Step],
) {
  require depends_only_before(plan, first, default, place)
  require every size in 0..=source.size {
    depends_on(default, place, without_indexes(source)[..size])
  }

  claim is_settled(plan, first, source)

  prove every j in 0..plan.defaults.size {
    if plan.defaults.key_at(j).is_prefix_of(pattern_in(plan.outline, source)) { j < first }
  } by {
    size = plan.defaults.key_at(j).size
    outer = Place { steps: source[..size] }
    outlines.pattern_of_prefix(plan.outline, source, size)
    prove without_indexes(outer.steps) == without_indexes(source)[..size]
  }
}

// A default reads only what the rules that it doesn't depend on can't change.
proof fn settled_default_is_same(
  plan: Plan,
  first: Int,
  default: Default,
  a: Value,
  b: Value,
  place: [Step],
) {
  require agree_where_settled(plan, first, a, b)
  require depends_only_before(plan, first, default, place)

  claim is_same(worked_out(default, a, place), worked_out(default, b, place))

  match default {
    :nothing | :constant(_) | :name_of(_) => {}
    :copy_of(source) => {
      from_place = resolved(source, place)
      prove every rest: Place {
        surface(at(at(a, from_place), rest.steps)) == surface(at(at(b, from_place), rest.steps))
      } by {
        prove without_indexes(from_place + rest.steps)
          == without_indexes(from_place) + without_indexes(rest.steps)
        source_is_settled(plan, first, default, place, from_place + rest.steps)
        at_joined(a, from_place, rest.steps)
      }
    }
    :choice(cases, otherwise) => {
      prove every case in cases {
        is_met(case.condition, a, place) == is_met(case.condition, b, place)
      } by {
        source_is_settled(plan, first, default, place, resolved(case.condition.source, place))
      }

      taken = cases.find_where(case => is_met(case.condition, a, place))
      if taken is some(index) {
        settled_default_is_same(plan, first, cases[index].default, a, b, place)
      } else {
        settled_default_is_same(plan, first, otherwise, a, b, place)
      }
    }
  }
}

// So one more rule gives the same values in two records that agree on what's settled so far.
pub proof fn same_follow(
  plan: Plan,
  count: Int,
  a: Value,
  b: Value,
  place: [Step],
  left: Value?,
  right: Value?,
  rest: [Step],
) {
  require agree_where_settled(plan, count, a, b), is_same(left, right)

  claim surface(follow(plan, count + 1, a, place, left, rest))
    == surface(follow(plan, count + 1, b, place, right, rest))

  if rest.size == 0 {
    prove surface(at(left, [])) == surface(at(right, []))
  } else {
    inner = place + [rest[0]]
    same_children(left, right, rest[0])
    if plan.defaults.position(pattern_in(plan.outline, inner)) is some(position)
        and position <= count {
      settled_default_is_same(plan, count, plan.defaults.value_at(position), a, b, inner)
    }

    same_follow(
      plan,
      count,
      a,
      b,
      inner,
      enter(plan, count + 1, a, place, left, rest[0]),
      enter(plan, count + 1, b, place, right, rest[0]),
      rest[1..],
    )
  }
}

// Rules that aren't for any field on the way make no difference.
pub proof fn other_rules(
  plan: Plan,
  fewer: Int,
  more: Int,
  record: Value,
  place: [Step],
  here: Value?,
  rest: [Step],
) {
  require fewer <= more
  require every j in 0..plan.defaults.size {
    if fewer <= j < more {
      plan.defaults.key_at(j).size <= place.size
        or not plan.defaults.key_at(j).is_prefix_of(pattern_in(plan.outline, place + rest))
    }
  }

  claim identical(
    follow(plan, fewer, record, place, here, rest),
    follow(plan, more, record, place, here, rest),
  )

  if rest.size > 0 {
    inner = place + [rest[0]]
    outlines.pattern_keeps_prefix(plan.outline, inner, place + rest)
    other_rules(
      plan,
      fewer,
      more,
      record,
      inner,
      enter(plan, more, record, place, here, rest[0]),
      rest[1..],
    )
  }
}

pub proof fn no_rules(plan: Plan, record: Value, place: [Step], here: Value?, rest: [Step]) {
  claim identical(follow(plan, 0, record, place, here, rest), at(here, rest))

  if rest.size > 0 {
    no_rules(plan, record, place + [rest[0]], child(here, rest[0]), rest[1..])
  }
}

// A record has only one filled form. This is where the dependency order is needed.
pub proof fn filled_form_is_unique(plan: Plan, stated: Value, a: Value, b: Value) {
  require fills_to(plan, stated, a), fills_to(plan, stated, b)

  claim is_same(a, b)

  agree_up_to(plan, plan.defaults.size, stated, a, b)
}

proof fn agree_up_to(plan: Plan, count: Int, stated: Value, a: Value, b: Value) {
  require 0 <= count <= plan.defaults.size, fills_to(plan, stated, a), fills_to(plan, stated, b)

  claim agree_where_settled(plan, count, a, b)

  if count > 0 { agree_up_to(plan, count - 1, stated, a, b) }
  prove every place: Place {
    if is_settled(plan, count, place.steps) {
      surface(at(a, place.steps)) == surface(at(b, place.steps))
    }
  } by {
    other_rules(plan, count, plan.defaults.size, a, [], stated, place.steps)
    other_rules(plan, count, plan.defaults.size, b, [], stated, place.steps)
    if count > 0 {
      same_follow(plan, count - 1, a, b, [], stated, stated, place.steps)
    } else {
      no_rules(plan, a, [], stated, place.steps)
      no_rules(plan, b, [], stated, place.steps)
    }
  }
}

pub proof fn follow_one_more(
  plan: Plan,
  count: Int,
  record: Value,
  stated: Value,
  place: [Step],
  step: Step,
) {
  claim identical(
    follow(plan, count, record, [], stated, place + [step]),
    enter(plan, count, record, place, follow(plan, count, record, [], stated, place), step),
  )

  follow_joined(plan, count, record, [], stated, place, [step])
}

// Applies `grows_into` to one path.
pub proof fn grows_at(
  plan: Plan,
  count: Int,
  record: Value,
  place: [Step],
  start: Value?,
  end: Value?,
  rest: [Step],
) {
  require grows_into(plan, count, record, place, start, end)

  claim surface(at(end, rest)) == surface(follow(plan, count, record, place, start, rest))
}

// What filling gives is complete.
pub proof fn filled_is_complete(plan: Plan, stated: Value, record: Value) {
  require fills_to(plan, stated, record)

  claim fills_to(plan, record, record)

  prove every place: Place {
    surface(at(record, place.steps))
      == surface(follow(plan, plan.defaults.size, record, [], record, place.steps))
  } by {
    adds_nothing(plan, record, [], stated, record, place.steps)
  }
}

proof fn adds_nothing(
  plan: Plan,
  record: Value,
  place: [Step],
  start: Value?,
  end: Value?,
  rest: [Step],
) {
  require grows_into(plan, plan.defaults.size, record, place, start, end)

  claim identical(follow(plan, plan.defaults.size, record, place, end, rest), at(end, rest))

  if rest.size > 0 {
    count = plan.defaults.size
    next = enter(plan, count, record, place, start, rest[0])
    grows_at(plan, count, record, place, start, end, [])
    grows_at(plan, count, record, place, start, end, [rest[0]])
    grows_inside(plan, count, record, place, start, end, rest[0])
    adds_nothing(plan, record, place + [rest[0]], next, child(end, rest[0]), rest[1..])
  }
}

pub proof fn grows_inside(
  plan: Plan,
  count: Int,
  record: Value,
  place: [Step],
  start: Value?,
  end: Value?,
  step: Step,
) {
  require grows_into(plan, count, record, place, start, end)

  claim grows_into(
    plan,
    count,
    record,
    place + [step],
    enter(plan, count, record, place, start, step),
    child(end, step),
  )

  next = enter(plan, count, record, place, start, step)
  prove every rest: Place {
    surface(at(child(end, step), rest.steps))
      == surface(follow(plan, count, record, place + [step], next, rest.steps))
  } by {
    grows_at(plan, count, record, place, start, end, [step] + rest.steps)
  }
}
