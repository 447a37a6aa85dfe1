// Picks the default for each of the outline's patterns, where several rules or none may match.

import ./default { Default }
import ./meaning { Place }
import ./outline as outlines { Outline, fits, is_written_out, pattern_in }
import ./path { Path, Step, is_more_specific, matches }
import ./rule { Rule, are_well_formed, is_well_formed }

part proofs/winners

// Returns the rule that counts for each pattern that some rule matches.
pub fn find_winners(outline: Outline, rules: [Rule]) -> Map<Path, read Rule> {
  from rules
  proved require are_outlined(outline, rules)

  claim has_winners(result, outline, rules)

  var winners = Map<Path, read Rule>()
  for done, rule in rules {
    // Each place has its winner among the rules so far.
    invariant has_winners(winners, outline, rules[..done])

    spec before = winners
    patterns = outline.written_out(rule.target)
    for count, pattern in patterns {
      invariant every other: Place {
        identical(
          winners.get(other.steps),
          if patterns[..count].has(other.steps) {
            some(better(before.get(other.steps), rule))
          } else {
            before.get(other.steps)
          },
        )
      }

      if winners.get(pattern) is some(other) and path.beats(other.target, rule.target) { continue }
      winners[pattern] = rule
    }

    proof winners_with_one_more(before, winners, outline, rules, done)
  }

  winners
}

// Each section on the way to a target is empty by default, unless some rule matches it. That is
// what keeps an optional section absent: its own rule gives nothing.
pub fn with_sections(
  winners: Map<Path, read Rule>,
  outline: Outline,
  rules: [Rule],
) -> Map<Path, Default> {
  proved require are_outlined(outline, rules) and are_well_formed(rules)
  proved require has_winners(winners, outline, rules)

  claim every target, _ in result { is_field_pattern(outline, target) }
  claim every place: Place {
    is_default_for(result.get(pattern_in(outline, place.steps)), rules, place.steps)
  }

  var declared = Map<Path, Default>()
  for pattern, rule in winners { declared[pattern] = rule.default }
  for done, rule in rules {
    // A place without a winner is a section just if it's on the way to one of the rules so far.
    invariant every place: Place {
      is_winner_or_section(declared, winners, outline, rules[..done], place.steps)
    }

    add_sections(edit declared, outline, rule.target)
  }

  prove every place: Place {
    is_default_for(declared.get(pattern_in(outline, place.steps)), rules, place.steps)
  } by {
    gives_default(declared, winners, outline, rules, place.steps)
  }

  declared
}

fn add_sections(edit declared: Map<Path, Default>, outline: Outline, target: Path) {
  proved require fits(outline, target)

  claim only_adds_sections(old declared, declared, outline)
  claim every place: Place {
    declared.has(pattern_in(outline, place.steps))
      == ((old declared).has(pattern_in(outline, place.steps))
        or is_on_the_way(place.steps, target))
  }

  for size in 1..target.size {
    if target[size - 1] is :field(_) and target[size] is :field(_) | :entry {
      proof outlines.prefix_fits(outline, target, size)
      add_section(edit declared, outline, target[..size])
    }
  }
}

fn add_section(edit declared: Map<Path, Default>, outline: Outline, section: [Step]) {
  proved require fits(outline, section) and section.last() is some(:field(_))

  claim only_adds_sections(old declared, declared, outline)
  claim every place: Place {
    declared.has(pattern_in(outline, place.steps))
      == ((old declared).has(pattern_in(outline, place.steps)) or matches(section, place.steps))
  } by {
    outlines.written_out_if_matched(outline, section, place.steps)
  }

  patterns = outline.written_out(section)
  for done, pattern in patterns {
    invariant every other: Place {
      declared.has(other.steps)
        == ((old declared).has(other.steps) or patterns[..done].has(other.steps))
    }

    proof written_out_is_for_field(outline, section, pattern)
    _ = declared.get_or_insert(pattern, :constant(:section(Map())))
  }
}

// What winning means, for the claims.

// A place's default is its winner's. Only if no rule matches is a section on the way to one empty.
pub spec fn is_default_for(found: Default?, rules: [Rule], place: [Step]) -> Bool {
  if has_rule(rules, place) {
    (any rule in rules { wins(rules, rule.target, place) }) and every rule in rules {
      if wins(rules, rule.target, place) { identical(found, some(rule.default)) }
    }
  } else if leads_to_rule(rules, place) {
    found is some(default) and is_empty_section(default)
  } else {
    found is none
  }
}

// The target matches the place, and is more specific than any other that does.
pub spec fn wins(rules: [Rule], target: [Step], place: [Step]) -> Bool {
  matches(target, place) and every other in rules {
    if matches(other.target, place) {
      other.target == target or is_more_specific(target, other.target)
    }
  }
}

pub spec fn has_rule(rules: [Rule], place: [Step]) -> Bool {
  any rule in rules { matches(rule.target, place) }
}

pub spec fn leads_to_rule(rules: [Rule], place: [Step]) -> Bool {
  any rule in rules { is_on_the_way(place, rule.target) }
}

// The target goes through this field by its name, and takes it to be a section and not a list.
pub spec fn is_on_the_way(place: [Step], target: [Step]) -> Bool {
  0 < place.size < target.size
    and matches(target[..place.size], place)
    and target[place.size - 1] is :field(_)
    and target[place.size] is :field(_) | :entry
}

pub spec fn is_field_pattern(outline: Outline, target: [Step]) -> Bool {
  pattern_in(outline, target) == target and target.last() is some(:field(_))
}

pub spec fn is_empty_section(default: Default) -> Bool {
  default is :constant(:section(fields)) and fields.size == 0
}
