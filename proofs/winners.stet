// Why a few patterns are enough to give every place its winning rule.

part of winners

pub spec fn are_outlined(outline: Outline, rules: [Rule]) -> Bool {
  every rule in rules { is_well_formed(rule) and fits(outline, rule.target) }
}

// The targets that match one place are in a strict order.

proof fn one_is_more_specific(a: [Step], b: [Step], place: [Step]) {
  require matches(a, place), matches(b, place)
  require every step in a { step is not :item(_) }
  require every step in b { step is not :item(_) }

  claim a == b or is_more_specific(a, b) or is_more_specific(b, a)

  if place.size > 0 { one_is_more_specific(a[1..], b[1..], place[1..]) }
}

pub proof fn more_specific_in_turn(a: [Step], b: [Step], c: [Step]) {
  claim if is_more_specific(a, b) and is_more_specific(b, c) { is_more_specific(a, c) and a != c }

  if a.size > 0 and b.size > 0 and c.size > 0 { more_specific_in_turn(a[1..], b[1..], c[1..]) }
}

spec fn better(best: Rule?, rule: Rule) -> Rule {
  if best is some(other) and is_more_specific(other.target, rule.target) { other } else { rule }
}

spec fn is_winner(found: Rule?, rules: [Rule], place: [Step]) -> Bool {
  match found {
    none => not has_rule(rules, place)
    some(winner) => wins(rules, winner.target, place)
      and any rule in rules { identical(rule, winner) }
  }
}

pub spec fn has_winners(winners: Map<Path, read Rule>, outline: Outline, rules: [Rule]) -> Bool {
  (every pattern, _ in winners { is_field_pattern(outline, pattern) }) and every place: Place {
    is_winner(winners.get(pattern_in(outline, place.steps)), rules, place.steps)
  }
}

proof fn winner_with_one_more(best: Rule?, rules: [Rule], done: Int, place: [Step]) {
  require 0 <= done < rules.size, is_winner(best, rules[..done], place)
  require every rule in rules { is_well_formed(rule) }

  claim is_winner(
    if matches(rules[done].target, place) { some(better(best, rules[done])) } else { best },
    rules[..done + 1],
    place,
  )

  target = rules[done].target
  if best is some(other) and matches(target, place) and not is_more_specific(other.target, target) {
    one_is_more_specific(target, other.target, place)
    prove every rule in rules[..done] {
      if matches(rule.target, place) {
        rule.target == target or is_more_specific(target, rule.target)
      }
    } by {
      more_specific_in_turn(target, other.target, rule.target)
    }
  }
}

proof fn winners_with_one_more(
  before: Map<Path, read Rule>,
  after: Map<Path, read Rule>,
  outline: Outline,
  rules: [Rule],
  done: Int,
) {
  require 0 <= done < rules.size,
    are_outlined(outline, rules),
    has_winners(before, outline, rules[..done])
  require every pattern: Place {
    identical(
      after.get(pattern.steps),
      if is_written_out(outline, rules[done].target, pattern.steps) {
        some(better(before.get(pattern.steps), rules[done]))
      } else {
        before.get(pattern.steps)
      },
    )
  }

  claim has_winners(after, outline, rules[..done + 1])

  prove every pattern, _ in after { is_field_pattern(outline, pattern) } by {
    if not before.has(pattern) {
      written_out_is_for_field(outline, rules[done].target, pattern)
    }
  }

  prove every place: Place {
    is_winner(after.get(pattern_in(outline, place.steps)), rules[..done + 1], place.steps)
  } by {
    outlines.written_out_if_matched(outline, rules[done].target, place.steps)
    winner_with_one_more(before.get(pattern_in(outline, place.steps)), rules, done, place.steps)
  }
}

proof fn written_out_is_for_field(outline: Outline, target: [Step], pattern: [Step]) {
  require fits(outline, target),
    target.last() is some(:field(_)),
    is_written_out(outline, target, pattern)

  claim is_field_pattern(outline, pattern)
}

spec fn only_adds_sections(
  before: Map<Path, Default>,
  after: Map<Path, Default>,
  outline: Outline,
) -> Bool {
  (every pattern, default in before { identical(after.get(pattern), some(default)) })
    and every pattern, default in after {
      before.has(pattern) or is_empty_section(default) and is_field_pattern(outline, pattern)
    }
}

spec fn is_winner_or_section(
  declared: Map<Path, Default>,
  winners: Map<Path, read Rule>,
  outline: Outline,
  rules: [Rule],
  place: [Step],
) -> Bool {
  found = declared.get(pattern_in(outline, place))
  if winners.get(pattern_in(outline, place)) is some(winner) {
    identical(found, some(winner.default))
  } else if leads_to_rule(rules, place) {
    found is some(default) and is_empty_section(default)
  } else {
    found is none
  }
}

proof fn gives_default(
  declared: Map<Path, Default>,
  winners: Map<Path, read Rule>,
  outline: Outline,
  rules: [Rule],
  place: [Step],
) {
  require are_well_formed(rules), is_winner(winners.get(pattern_in(outline, place)), rules, place)
  require is_winner_or_section(declared, winners, outline, rules, place)

  claim is_default_for(declared.get(pattern_in(outline, place)), rules, place)

  if winners.get(pattern_in(outline, place)) is some(winner) {
    // There's only one winner, since two would each be more specific than the other.
    prove every rule in rules {
      if wins(rules, rule.target, place) { rule.target == winner.target }
    } by {
      more_specific_in_turn(rule.target, winner.target, rule.target)
    }
  }
}
