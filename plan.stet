// The user's rules, once they've been checked, and are ready to be applied or looked up.

import ./default { Default, Given, depends_on, is_bound_by, read_for, reads, reads_own_items }
import ./meaning { Place }
import ./order { in_dependency_order, is_around, is_in_order, is_index_of, rules_inside }
import ./outline as outlines { Outline, fits, pattern_in }
import ./path { Path, Step, matches, without_indexes, resolved }
import ./rule { BadRules, Rule, are_well_formed, check_rules, is_well_formed }
import ./value { Value }
import ./winners { find_winners, is_default_for, is_field_pattern, wins, with_sections }

part proofs/plan

// The winning default for each of the outline's patterns. A rule comes after those for the sections
// around it, and after any that could change what it reads.
pub type Plan {
  pub readonly outline: Outline,
  pub readonly defaults: Map<Path, Default>,
  inside: Map<Path, List<Int>>,
}
  claim is_in_order(@defaults)
  claim is_index_of(@inside, @defaults)
  claim every target, _ in @defaults { is_field_pattern(@outline, target) }
  claim every place: Place {
    if @defaults.get(pattern_in(@outline, place.steps)) is some(default) {
      depends_as_its_pattern(@outline, default, place.steps)
    }
  }

pub fn Plan.new(rules: [Rule]) -> Plan fails BadRules {
  claim if succeeds { is_made_of(result, rules) }
  claim are_well_formed(rules) == (succeeds or fails BadRules.cycle(_))

  check_rules(rules)
  outline = Outline.new(paths_in(rules))
  winners = find_winners(outline, rules)
  declared = with_sections(winners, outline, rules)
  defaults = in_dependency_order(declared) catch cycle {
    // A section that's merely on the way has no declared path, and the circle closes without it.
    patterns = declared.keys()
    fail :cycle(cycle.nodes.filter_map(node => {
      winner = try winners.get(patterns.get(node) else panic("a node is a pattern"))
      path.format(winner.target)
    }))
  }

  prove every place: Place {
    if defaults.get(pattern_in(outline, place.steps)) is some(default) {
      depends_as_its_pattern(outline, default, place.steps)
    }
  } by {
    if defaults.get(pattern_in(outline, place.steps)) is some(default) {
      winner_depends_as_its_pattern(outline, rules, default, place.steps)
    }
  }

  Plan { outline, defaults, inside: rules_inside(defaults) }
}

// An entry that's only read by name counts too, since it may have to be filled before the others.
fn paths_in(rules: [Rule]) -> List<Path> {
  claim every rule in rules { has_paths_of(result, rule) }

  var paths = List<Path>()
  for rule in rules {
    paths.push(rule.target)
    paths.append(rule.default.sources().map(source => source.path))
  }

  paths
}

// Returns what the field at `place` would get if it were absent.
pub fn Plan.default_at(self, record: Value, place: [Step]) -> Given? {
  from self, record
  claim identical(result?.value(), meaning.default_for(self, @defaults.size, record, place))

  (try @defaults.get(@outline.pattern(place))).evaluate(record, place)
}

// Says whether any rule is for a field inside the value at `place`.
pub fn Plan.reaches_inside(self, place: [Step]) -> Bool {
  claim result or has_no_rules_inside(self, place)

  @inside.has(@outline.pattern(place))
}

// What a plan means, for the claims.

// Every place has just the default that the rules give it.
pub spec fn is_made_of(plan: Plan, rules: [Rule]) -> Bool {
  every place: Place {
    is_default_for(plan.defaults.get(pattern_in(plan.outline, place.steps)), rules, place.steps)
  }
}

// Whatever the default depends on at this place, it does at the place's pattern. So an order that
// suits the patterns suits every entry.
pub spec fn depends_as_its_pattern(outline: Outline, default: Default, place: [Step]) -> Bool {
  every other: Place {
    if depends_on(default, place, without_indexes(other.steps)) {
      depends_on(default, pattern_in(outline, place), pattern_in(outline, other.steps))
    }
  }
}

pub spec fn has_no_rules_inside(plan: Plan, place: [Step]) -> Bool {
  every j in 0..plan.defaults.size {
    not is_around(pattern_in(plan.outline, place), plan.defaults.key_at(j))
  }
}
