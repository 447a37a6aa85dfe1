// Lemmas for proved.stet.

part of proved

proof fn fills_to_same(plan: Plan, stated: Value, a: Value, b: Value) {
  require fills_to(plan, stated, a)

  claim if is_same(a, b) { fills_to(plan, stated, b) }

  if not is_same(a, b) { return }
  count = plan.defaults.size
  prove every place: meaning.Place {
    surface(at(b, place.steps)) == surface(follow(plan, count, b, [], stated, place.steps))
  } by {
    meaning.same_follow(plan, count - 1, a, b, [], stated, stated, place.steps)
  }
}

proof fn keeps_stated(plan: Plan, stated: Value, record: Value, place: [Step]) {
  require fills_to(plan, stated, record)

  claim if at(stated, place) is not none {
    surface(at(record, place)) == surface(at(stated, place))
  }

  if at(stated, place) is not none { follows_stated(plan, record, [], stated, place) }
}

proof fn follows_stated(plan: Plan, record: Value, place: [Step], here: Value?, rest: [Step]) {
  require at(here, rest) is not none

  claim identical(follow(plan, plan.defaults.size, record, place, here, rest), at(here, rest))

  if rest.size > 0 {
    follows_stated(plan, record, place + [rest[0]], value.child(here, rest[0]), rest[1..])
  }
}

proof fn kept_are_the_same(keeps: [Keep], rules: Rules, short: Value, complete: Value) {
  require kept.is_tree_of(rules.kept, keeps)
  require fills_to(rules.plan, short, complete), has_kept(rules.kept, [], short, complete)

  claim keeps_all(keeps, short, complete)

  prove every place: Place {
    if any keep in keeps { matches(keep.target, place.steps) } {
      is_same(at(short, place.steps), at(complete, place.steps))
    }
  } by {
    prove every rest: Place {
      surface(at(at(short, place.steps), rest.steps))
        == surface(at(at(complete, place.steps), rest.steps))
    } by {
      inner = Place { steps: place.steps + rest.steps }
      prove any keep in keeps { leads_to(keep.target, inner.steps) }
      keeps_stated(rules.plan, short, complete, inner.steps)
      meaning.at_joined(short, place.steps, rest.steps)
    }
  }
}

proof fn same_are_kept(keeps: [Keep], rules: Rules, short: Value, complete: Value) {
  require kept.is_tree_of(rules.kept, keeps)

  claim if keeps_all(keeps, short, complete) { has_kept(rules.kept, [], short, complete) }

  if not keeps_all(keeps, short, complete) { return }
  prove every place: Place {
    every keep in keeps {
      if leads_to(keep.target, place.steps) {
        surface(at(short, place.steps)) == surface(at(complete, place.steps))
      }
    }
  } by {
    field = Place { steps: place.steps[..keep.target.size] }
    rest = Place { steps: place.steps[keep.target.size..] }
    meaning.at_joined(short, field.steps, rest.steps)
  }
}

// The value that filling starts from at a place, before anything inside it is filled.
spec fn start_at(plan: Plan, stated: Value, record: Value, place: [Step]) -> Value? {
  follow(plan, plan.defaults.size, record, [], stated, place)
}

// Filling finds this field missing. This is `is_left_out`, in the plan's terms.
spec fn is_gap(plan: Plan, stated: Value, record: Value, place: [Step]) -> Bool {
  place.size > 0
    and meaning.lacks(
      start_at(plan, stated, record, place[..place.size - 1]),
      place[place.size - 1],
    )
}

// What the plan's default for the first `size` steps of a place has at that place.
spec fn held_by(plan: Plan, record: Value, place: [Step], size: Int) -> Value? {
  if not (0 < size <= place.size) { return none }
  at(default_for(plan, plan.defaults.size, record, place[..size]), place[size..])
}

// The number of steps to the last gap on the way to a place, or 0 if there's none.
spec fn last_gap(plan: Plan, stated: Value, record: Value, place: [Step]) -> Int {
  claim 0 <= result <= place.size

  if place.size == 0 or is_gap(plan, stated, record, place) { return place.size }
  last_gap(plan, stated, record, place[..place.size - 1])
}

// Every value comes from the last gap on the way to it, or else from what was stated.
proof fn comes_from_last_gap(plan: Plan, stated: Value, record: Value, place: [Step]) {
  spec size = last_gap(plan, stated, record, place)

  decreases place.size

  claim if size == 0 {
    identical(start_at(plan, stated, record, place), at(stated, place))
  }

  claim if size > 0 {
    is_gap(plan, stated, record, place[..size])
      and identical(start_at(plan, stated, record, place), held_by(plan, record, place, size))
  }

  if place.size == 0 { return }
  outer = place[..place.size - 1]
  step = place[place.size - 1]
  meaning.follow_one_more(plan, plan.defaults.size, record, stated, outer, step)
  if is_gap(plan, stated, record, place) { return }
  comes_from_last_gap(plan, stated, record, outer)
  meaning.at_joined(stated, outer, [step])
  meaning.at_joined(default_for(plan, plan.defaults.size, record, place[..size]), outer[size..], [
    step,
  ])
}

// A gap gets all that its default holds.
proof fn gap_gets_default(plan: Plan, stated: Value, record: Value, place: [Step], size: Int) {
  require 0 < size <= place.size, is_gap(plan, stated, record, place[..size])

  claim if size == place.size or held_by(plan, record, place, size) is not none {
    identical(start_at(plan, stated, record, place), held_by(plan, record, place, size))
  }

  count = plan.defaults.size
  gap = place[..size]
  default = default_for(plan, count, record, gap)
  meaning.follow_one_more(plan, count, record, stated, gap[..size - 1], gap[size - 1])
  meaning.follow_joined(plan, count, record, [], stated, gap, place[size..])
  if held_by(plan, record, place, size) is not none {
    follows_stated(plan, record, gap, default, place[size..])
  }
}

proof fn plan_has_winner(declared: [Rule], plan: Plan, index: Int, place: [Step]) {
  require is_made_of(plan, declared)
  require 0 <= index < declared.size and wins(declared, declared[index].target, place)

  claim identical(plan.defaults.get(pattern_in(plan.outline, place)), some(declared[index].default))
}

// The plan's default is the declared one, or else an empty section on the way to one.
proof fn plan_gives_declared(declared: [Rule], plan: Plan, record: Value, place: [Step]) {
  require is_made_of(plan, declared)

  spec default = default_for(plan, plan.defaults.size, record, place)

  claim if has_rule(declared, place) or not leads_to_rule(declared, place) {
    identical(default, declared_default(declared, record, place))
  } else {
    default is some(:section(fields))
      and fields.size == 0
      and declared_default(declared, record, place) is none
  }
}

// So the two hold the same below their own place.
proof fn holds_as_declared(declared: [Rule], plan: Plan, record: Value, place: [Step], size: Int) {
  require is_made_of(plan, declared), 0 < size < place.size

  claim identical(
    held_by(plan, record, place, size),
    at(declared_default(declared, record, place[..size]), place[size..]),
  )
}

proof fn gap_is_left_out(
  declared: [Rule],
  plan: Plan,
  stated: Value,
  record: Value,
  place: [Step],
) {
  require is_made_of(plan, declared), fills_to(plan, stated, record)
  decreases place.size

  claim is_left_out(declared, stated, record, place) == is_gap(plan, stated, record, place)

  if place.size == 0 { return }
  outer = place[..place.size - 1]
  step = place[place.size - 1]
  meaning.grows_at(plan, plan.defaults.size, record, [], stated, record, outer)
  meaning.at_joined(stated, outer, [step])
  if is_gap(plan, stated, record, place) {
    if at(stated, outer) is not none { follows_stated(plan, record, [], stated, outer) }
    prove every size in 1..place.size {
      not is_left_out(declared, stated, record, place[..size])
        or at(declared_default(declared, record, place[..size]), place[size..]) is none
    } by {
      gap_is_left_out(declared, plan, stated, record, place[..size])
      holds_as_declared(declared, plan, record, place, size)
      held_in_parent(plan, record, place, size)
      if is_gap(plan, stated, record, place[..size]) {
        gap_gets_default(plan, stated, record, outer, size)
      }
    }
  } else {
    // If its section has the field, that came from the same source as the section.
    comes_from_last_gap(plan, stated, record, outer)
    last = last_gap(plan, stated, record, outer)
    if last > 0 {
      gap_is_left_out(declared, plan, stated, record, place[..last])
      held_in_parent(plan, record, place, last)
    }
  }
}

proof fn held_in_parent(plan: Plan, record: Value, place: [Step], size: Int) {
  require 0 < size < place.size

  spec outer = place[..place.size - 1]
  spec step = place[place.size - 1]

  claim outer[..size] == place[..size]
  claim identical(
    held_by(plan, record, place, size),
    value.child(held_by(plan, record, outer, size), step),
  )

  meaning.at_joined(default_for(plan, plan.defaults.size, record, place[..size]), outer[size..], [
    step,
  ])
}

proof fn optional_is_spelled_out(
  declared: [Rule],
  plan: Plan,
  stated: Value,
  record: Value,
  place: [Step],
) {
  require is_made_of(plan, declared), fills_to(plan, stated, record)
  require at(stated, place) is none
  require any rule in declared {
    wins(declared, rule.target, place) and rule.default is :nothing
  }

  claim (at(record, place) is not none) == came_with_outer_default(declared, stated, record, place)

  meaning.grows_at(plan, plan.defaults.size, record, [], stated, record, place)
  if at(record, place) is not none {
    comes_from_last_gap(plan, stated, record, place)
    prove default_for(plan, plan.defaults.size, record, place) is none

    // The section's own rule gives nothing, so it came from a gap further out.
    last = last_gap(plan, stated, record, place)
    prove 0 < last < place.size
  } else {
    prove every size in 1..place.size {
      not is_left_out(declared, stated, record, place[..size])
        or at(declared_default(declared, record, place[..size]), place[size..]) is none
    } by {
      gap_is_left_out(declared, plan, stated, record, place[..size])
      if is_gap(plan, stated, record, place[..size]) {
        gap_gets_default(plan, stated, record, place, size)
      }
    }
  }
}

proof fn takes_declared(
  declared: [Rule],
  index: Int,
  plan: Plan,
  stated: Value,
  record: Value,
  place: [Step],
) {
  require is_made_of(plan, declared), fills_to(plan, stated, record)
  require 0 <= index < declared.size and wins(declared, declared[index].target, place)

  claim if is_left_out(declared, stated, record, place) {
    takes(record, place, declared[index].default)
  }

  if not is_left_out(declared, stated, record, place) { return }
  gap_is_left_out(declared, plan, stated, record, place)
  given = worked_out(declared[index].default, record, place)
  prove every rest: Place {
    if rest.steps.size == 0 or at(given, rest.steps) is not none {
      surface(at(record, place + rest.steps)) == surface(at(given, rest.steps))
    }
  } by {
    inner = place + rest.steps
    gap_gets_default(plan, stated, record, inner, place.size)
  }
}

proof fn section_is_created(
  declared: [Rule],
  plan: Plan,
  stated: Value,
  record: Value,
  place: [Step],
) {
  require is_made_of(plan, declared), fills_to(plan, stated, record)
  require is_ordinary_section(declared, place)

  claim if is_left_out(declared, stated, record, place) { surface(at(record, place)) is :section }

  if not is_left_out(declared, stated, record, place) { return }
  gap_is_left_out(declared, plan, stated, record, place)
  plan_gives_declared(declared, plan, record, place)
  gap_gets_default(plan, stated, record, place, place.size)
}

// Each section that's created is empty, so it lacks the next name in its turn.
proof fn gaps_all_the_way(
  declared: [Rule],
  index: Int,
  plan: Plan,
  stated: Value,
  record: Value,
  place: [Step],
  depth: Int,
  size: Int,
) {
  require is_made_of(plan, declared), starts_afresh(declared, stated, place, depth)
  require 0 <= index < declared.size and wins(declared, declared[index].target, place)
  require depth < size <= place.size, not declared[index].target[depth..].has(:entry)
  decreases size

  claim is_gap(plan, stated, record, place[..size])

  outer = place[..size - 1]
  if size == depth + 1 {
    follows_stated(plan, record, [], stated, outer)
  } else {
    gaps_all_the_way(declared, index, plan, stated, record, place, depth, size - 1)
    prove is_on_the_way(outer, declared[index].target)
    plan_gives_declared(declared, plan, record, outer)
    gap_gets_default(plan, stated, record, outer, outer.size)
  }
}

proof fn comes_from_a_rule(
  declared: [Rule],
  plan: Plan,
  stated: Value,
  record: Value,
  place: [Step],
) {
  require is_made_of(plan, declared), fills_to(plan, stated, record)
  require at(stated, place) is none

  claim if at(record, place) is not none { is_accounted_for(declared, stated, record, place) }

  if at(record, place) is none { return }
  comes_from_last_gap(plan, stated, record, place)
  last = last_gap(plan, stated, record, place)
  gap_is_left_out(declared, plan, stated, record, place[..last])
  plan_gives_declared(declared, plan, record, place[..last])
}

proof fn same_rules_give_the_same(first: [Rule], second: [Rule], record: Value, place: [Step]) {
  require has_all(first, second), has_all(second, first), are_well_formed(first)

  claim give_the_same(first, second, record, place)

  if first.find_where(rule => wins(first, rule.target, place)) is some(i)
      and second.find_where(rule => wins(second, rule.target, place)) is some(j) {
    winners.more_specific_in_turn(first[i].target, second[j].target, first[i].target)
  }
}

proof fn agreeing_rules_fill(
  first: [Rule],
  second: [Rule],
  a: Plan,
  b: Plan,
  stated: Value,
  record: Value,
) {
  require is_made_of(a, first), is_made_of(b, second), fills_to(a, stated, record)

  claim if agree_in(first, second, record) { fills_to(b, stated, record) }

  if not agree_in(first, second, record) { return }
  prove every place: Place {
    surface(at(record, place.steps)) == surface(start_at(b, stated, record, place.steps))
  } by {
    same_start(first, second, a, b, stated, record, place.steps)
    root = Place { steps: [] }
    prove surface(at(start_at(a, stated, record, place.steps), root.steps))
      == surface(at(start_at(b, stated, record, place.steps), root.steps))
  }
}

proof fn same_start(
  first: [Rule],
  second: [Rule],
  a: Plan,
  b: Plan,
  stated: Value,
  record: Value,
  place: [Step],
) {
  require is_made_of(a, first), is_made_of(b, second), fills_to(a, stated, record)
  require agree_in(first, second, record)
  decreases place.size

  claim is_same(start_at(a, stated, record, place), start_at(b, stated, record, place))

  if place.size == 0 { return }
  outer = place[..place.size - 1]
  step = place[place.size - 1]
  same_start(first, second, a, b, stated, record, outer)
  meaning.same_children(
    start_at(a, stated, record, outer),
    start_at(b, stated, record, outer),
    step,
  )
  meaning.follow_one_more(a, a.defaults.size, record, stated, outer, step)
  meaning.follow_one_more(b, b.defaults.size, record, stated, outer, step)
  if is_gap(a, stated, record, place) {
    agreeing_plans_give_the_same(first, second, a, b, record, place)
  }
}

proof fn agreeing_plans_give_the_same(
  first: [Rule],
  second: [Rule],
  a: Plan,
  b: Plan,
  record: Value,
  place: [Step],
) {
  require is_made_of(a, first), is_made_of(b, second), give_the_same(first, second, record, place)

  claim is_same(
    default_for(a, a.defaults.size, record, place),
    default_for(b, b.defaults.size, record, place),
  )
}

// Where the rule for a place comes in the plan.
spec fn turn_of(plan: Plan, place: [Step]) -> Int {
  plan.defaults.position(pattern_in(plan.outline, place)) else 0
}

proof fn waits_for_earlier(declared: [Rule], plan: Plan, first: Written, second: Written) {
  require is_made_of(plan, declared), rule_waits_for(declared, first, second)

  claim turn_of(plan, second.place) < turn_of(plan, first.place)

  plan_has_winner(declared, plan, first.index, first.place)
  if is_around(without_indexes(second.place), without_indexes(first.place)) {
    outline.pattern_keeps_prefix(plan.outline, second.place, first.place)
  }
}

// Each step around a circle goes to an earlier rule of the plan, so it can never close.
proof fn goes_back(declared: [Rule], plan: Plan, circle: [Written], last: Int) {
  require is_made_of(plan, declared), is_circle(declared, circle), 0 <= last < circle.size
  decreases last

  claim turn_of(plan, circle[last].place) < turn_of(plan, circle[circle.size - 1].place)

  waits_for_earlier(
    declared,
    plan,
    circle[if last > 0 { last - 1 } else { circle.size - 1 }],
    circle[last],
  )
  if last > 0 { goes_back(declared, plan, circle, last - 1) }
}
