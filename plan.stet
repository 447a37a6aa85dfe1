// Checks the user's rules, and puts them in the order in which they have to be applied.

import ./default {
  Default, Given, Source, depends_on, is_changed_by, is_bound_by, read_for, reads, reads_own_items,
}
import ./meaning { Place }
import ./order { in_dependency_order, is_around, is_in_order, is_index_of, rules_inside }
import ./outline as outlines { Outline, fits, is_written_out, pattern_in }
import ./path { Path, Step, is_more_specific, matches, pattern_of, resolved }
import ./rule { BadRules, Rule, are_well_formed, check_rules, is_well_formed }
import ./value { Value }

part proofs/plan

// The winning default for each of the outline's patterns. A rule comes after those for the sections
// around it, and after any that could change what it reads.
pub type Plan {
  pub readonly outline: Outline,
  pub readonly defaults: Map<Path, Default>,
  inside: Map<Path, List<Int>>,
}
  claim is_in_order(@defaults)
  claim is_index_of(@inside, @defaults)
  claim every target, _ in @defaults { is_field_pattern(@outline, target) }
  claim every place: Place {
    if @defaults.get(pattern_in(@outline, place.steps)) is some(default) {
      depends_as_its_pattern(@outline, default, place.steps)
    }
  }

// Every place has just the default that the rules give it.
pub spec fn is_made_of(plan: Plan, rules: [Rule]) -> Bool {
  every place: Place {
    is_default_for(plan.defaults.get(pattern_in(plan.outline, place.steps)), rules, place.steps)
  }
}

// That's the winner's. Only if no rule matches is a section on the way to one empty.
pub spec fn is_default_for(found: Default?, rules: [Rule], place: [Step]) -> Bool {
  if has_rule(rules, place) {
    (any rule in rules { wins(rules, rule.target, place) }) and every rule in rules {
      if wins(rules, rule.target, place) { identical(found, some(rule.default)) }
    }
  } else if leads_to_rule(rules, place) {
    found is some(default) and is_empty_section(default)
  } else {
    found is none
  }
}

// The target matches the place, and is more specific than any other that does.
pub spec fn wins(rules: [Rule], target: [Step], place: [Step]) -> Bool {
  matches(target, place) and every other in rules {
    if matches(other.target, place) {
      other.target == target or is_more_specific(target, other.target)
    }
  }
}

pub spec fn has_rule(rules: [Rule], place: [Step]) -> Bool {
  any rule in rules { matches(rule.target, place) }
}

pub spec fn leads_to_rule(rules: [Rule], place: [Step]) -> Bool {
  any rule in rules { is_on_the_way(place, rule.target) }
}

// The target goes through this field by its name, and takes it to be a section and not a list.
pub spec fn is_on_the_way(place: [Step], target: [Step]) -> Bool {
  0 < place.size < target.size
    and matches(target[..place.size], place)
    and target[place.size - 1] is :field(_)
    and target[place.size] is :field(_) | :entry
}

pub spec fn is_field_pattern(outline: Outline, target: [Step]) -> Bool {
  pattern_in(outline, target) == target and target.last() is some(:field(_))
}

// So an order that suits the patterns suits every entry.
pub spec fn depends_as_its_pattern(outline: Outline, default: Default, place: [Step]) -> Bool {
  every other: Place {
    if depends_on(default, place, pattern_of(other.steps)) {
      depends_on(default, pattern_in(outline, place), pattern_in(outline, other.steps))
    }
  }
}

pub spec fn is_empty_section(default: Default) -> Bool {
  default is :constant(:section(fields)) and fields.size == 0
}

pub fn Plan.new(rules: [Rule]) -> Plan fails BadRules {
  claim if succeeds { is_made_of(result, rules) }
  claim are_well_formed(rules) == (succeeds or fails BadRules.cycle(_))

  check_rules(rules)
  outline = Outline.new(paths_in(rules))
  winners = find_winners(outline, rules)
  declared = with_sections(winners, outline, rules)
  defaults = in_dependency_order(declared) catch cycle {
    // A section that's merely on the way has no declared path, and the circle closes without it.
    patterns = declared.keys()
    fail :cycle(cycle.nodes.filter_map(node => {
      winner = try winners.get(patterns.get(node) else panic("a node is a pattern"))
      path.format(winner.target)
    }))
  }

  prove every place: Place {
    if defaults.get(pattern_in(outline, place.steps)) is some(default) {
      depends_as_its_pattern(outline, default, place.steps)
    }
  } by {
    if defaults.get(pattern_in(outline, place.steps)) is some(default) {
      winner_depends_as_its_pattern(outline, rules, default, place.steps)
    }
  }

  Plan { outline, defaults, inside: rules_inside(defaults) }
}

// Returns what the field at `place` would get if it were absent.
pub fn Plan.default_at(self, record: Value, place: [Step]) -> Given? {
  from self, record
  claim identical(result?.value(), meaning.default_for(self, @defaults.size, record, place))

  (try @defaults.get(@outline.pattern(place))).evaluate(record, place)
}

// Says whether any rule is for a field inside the value at `place`.
pub fn Plan.reaches_inside(self, place: [Step]) -> Bool {
  claim result or has_no_rules_inside(self, place)

  @inside.has(@outline.pattern(place))
}

pub spec fn has_no_rules_inside(plan: Plan, place: [Step]) -> Bool {
  every j in 0..plan.defaults.size {
    not is_around(pattern_in(plan.outline, place), plan.defaults.key_at(j))
  }
}

// An entry that's only read by name counts too, since it may have to be filled before the others.
fn paths_in(rules: [Rule]) -> List<Path> {
  claim every rule in rules { has_paths_of(result, rule) }

  var paths = List<Path>()
  for rule in rules {
    paths.push(rule.target)
    paths.append(rule.default.sources().map(source => source.path))
  }

  paths
}

// Returns the rule that counts for each pattern that some rule matches.
fn find_winners(outline: Outline, rules: [Rule]) -> Map<Path, read Rule> {
  from rules
  proved require are_outlined(outline, rules)

  claim has_winners(result, outline, rules)

  var winners = Map<Path, read Rule>()
  for done, rule in rules {
    // Each place has its winner among the rules so far.
    invariant has_winners(winners, outline, rules[..done])

    spec before = winners
    patterns = outline.written_out(rule.target)
    for count, pattern in patterns {
      invariant every other: Place {
        identical(
          winners.get(other.steps),
          if patterns[..count].has(other.steps) {
            some(better(before.get(other.steps), rule))
          } else {
            before.get(other.steps)
          },
        )
      }

      if winners.get(pattern) is some(other) and path.beats(other.target, rule.target) { continue }
      winners[pattern] = rule
    }

    proof winners_with_one_more(before, winners, outline, rules, done)
  }

  winners
}

// Each section on the way to a target is empty by default, unless some rule matches it. That is
// what keeps an optional section absent: its own rule gives nothing.
fn with_sections(
  winners: Map<Path, read Rule>,
  outline: Outline,
  rules: [Rule],
) -> Map<Path, Default> {
  proved require are_outlined(outline, rules) and are_well_formed(rules)
  proved require has_winners(winners, outline, rules)

  claim every target, _ in result { is_field_pattern(outline, target) }
  claim every place: Place {
    is_default_for(result.get(pattern_in(outline, place.steps)), rules, place.steps)
  }

  var declared = Map<Path, Default>()
  for pattern, rule in winners { declared[pattern] = rule.default }
  for done, rule in rules {
    // A place without a winner is a section just if it's on the way to one of the rules so far.
    invariant every place: Place {
      is_winner_or_section(declared, winners, outline, rules[..done], place.steps)
    }

    add_sections(edit declared, outline, rule.target)
  }

  prove every place: Place {
    is_default_for(declared.get(pattern_in(outline, place.steps)), rules, place.steps)
  } by {
    gives_default(declared, winners, outline, rules, place.steps)
  }

  declared
}

fn add_sections(edit declared: Map<Path, Default>, outline: Outline, target: Path) {
  proved require fits(outline, target)

  claim only_adds_sections(old declared, declared, outline)
  claim every place: Place {
    declared.has(pattern_in(outline, place.steps))
      == ((old declared).has(pattern_in(outline, place.steps))
        or is_on_the_way(place.steps, target))
  }

  for size in 1..target.size {
    if target[size - 1] is :field(_) and target[size] is :field(_) | :entry {
      proof outlines.prefix_fits(outline, target, size)
      add_section(edit declared, outline, target[..size])
    }
  }
}

fn add_section(edit declared: Map<Path, Default>, outline: Outline, section: [Step]) {
  proved require fits(outline, section) and section.last() is some(:field(_))

  claim only_adds_sections(old declared, declared, outline)
  claim every place: Place {
    declared.has(pattern_in(outline, place.steps))
      == ((old declared).has(pattern_in(outline, place.steps)) or matches(section, place.steps))
  } by {
    outlines.written_out_if_matched(outline, section, place.steps)
  }

  patterns = outline.written_out(section)
  for done, pattern in patterns {
    invariant every other: Place {
      declared.has(other.steps)
        == ((old declared).has(other.steps) or patterns[..done].has(other.steps))
    }

    proof written_out_is_for_field(outline, section, pattern)
    _ = declared.get_or_insert(pattern, :constant(:section(Map())))
  }
}
