// Lemmas for proved.stet.

part of proved

proof fn fills_to_same(plan: Plan, stated: Value, a: Value, b: Value) {
  require fills_to(plan, stated, a)

  claim if is_same(a, b) { fills_to(plan, stated, b) }

  if not is_same(a, b) { return }
  count = plan.defaults.size
  prove every place: meaning.Place {
    surface(at(b, place.steps)) == surface(follow(plan, count, b, [], stated, place.steps))
  } by {
    meaning.same_follow(plan, count - 1, a, b, [], stated, stated, place.steps)
  }
}

proof fn keeps_stated(plan: Plan, stated: Value, record: Value, place: [Step]) {
  require fills_to(plan, stated, record)

  claim if at(stated, place) is not none {
    surface(at(record, place)) == surface(at(stated, place))
  }

  if at(stated, place) is not none { follows_stated(plan, record, [], stated, place) }
}

proof fn follows_stated(plan: Plan, record: Value, place: [Step], here: Value?, rest: [Step]) {
  require at(here, rest) is not none

  claim identical(follow(plan, plan.defaults.size, record, place, here, rest), at(here, rest))

  if rest.size > 0 {
    follows_stated(plan, record, place + [rest[0]], value.child(here, rest[0]), rest[1..])
  }
}

// Where nothing was stated, such rules give at most an empty section, and only by a rule for it.
proof fn adds_only_sections(plan: Plan, record: Value, stated: Value, place: [Step]) {
  require every target, default in plan.defaults {
    if target.is_prefix_of(pattern_of(place)) { gives_no_fields(default) }
  }

  require at(stated, place) is none
  decreases place.size

  claim if follow(plan, plan.defaults.size, record, [], stated, place) is some(found) {
    found is :section(fields)
      and fields.size == 0
      and plan.defaults.get(pattern_of(place)) is not some(:nothing)
  }

  if place.size > 0 {
    outer = place[..place.size - 1]
    step = place[place.size - 1]
    prove outer + [step] == place
    prove pattern_of(outer).is_prefix_of(pattern_of(place))
    meaning.follow_one_more(plan, plan.defaults.size, record, stated, outer, step)
    meaning.at_joined(stated, outer, [step])
    if at(stated, outer) is none {
      adds_only_sections(plan, record, stated, outer)
    } else {
      follows_stated(plan, record, [], stated, outer)
    }
  }
}
