// A declared rule, and the reasons for refusing some.

import ./default { Default, reads_own_items }
import ./path { Path, Step }

// The target is the path of the field that gets the default.
pub data Rule { target: Path, default: Default }

// Each case holds the paths at fault.
pub type BadRules =
  | duplicate(Text)
  | bad_target(Text)
  | unrelated_list(target: Text, source: Text)
  | unrelated_entry(target: Text, source: Text)
  | not_an_entry(target: Text, source: Text)
  | cycle(List<Text>)  // Each depends on the next, and the last on the first.

pub BadRules is Shown {
  fn text(self) -> Text {
    match self {
      :duplicate(target) => "{target} has more than one rule"
      :bad_target(target) => "{target} can't have a rule: it must end in a name, and have no index"
      :unrelated_list(target, source) => "{target} reads {source}, but isn't inside that list"
      :unrelated_entry(target, source) =>
        "{target} reads {source}, but they differ up to its last *"
      :not_an_entry(target, source) => "{target} takes the name of {source}, which must end in *"
      :cycle(targets) => "these defaults depend on themselves: {targets.join(", ")}"
    }
  }
}

// Refuses all that can be wrong with the rules but a cycle, which only ordering them shows.
pub fn check_rules(rules: [Rule]) fails BadRules {
  claim succeeds == are_well_formed(rules)
  claim never fails BadRules.cycle(_)

  var targets = Set<Path>()
  for done, rule in rules {
    invariant every earlier in rules[..done] { targets.has(earlier.target) }
    invariant every target in targets {
      any earlier in rules[..done] { earlier.target == target }
    }

    invariant are_well_formed(rules[..done])

    check(rule)
    if targets.has(rule.target) { fail :duplicate(path.format(rule.target)) }
    targets.add(rule.target)
  }
}

fn check(rule: Rule) fails BadRules {
  claim succeeds == is_well_formed(rule)
  claim never fails BadRules.cycle(_)

  check_target(rule.target)

  // A [] or a * in a source means what's being filled, so the target has to be in that too.
  for source in rule.default.sources() {
    if source.reading is :name and source.path.last() is not some(:entry) {
      fail :not_an_entry(path.format(rule.target), path.format(source.path))
    }

    last = source.path.find_last_where(step => step is :each | :entry) else continue
    if rule.target.first_items(last + 1) == source.path[..=last] { continue }
    target = path.format(rule.target)
    if source.path[last] is :each { fail :unrelated_list(target, path.format(source.path)) }
    fail :unrelated_entry(target, path.format(source.path))
  }
}

pub fn check_target(target: [Step]) fails BadRules {
  claim succeeds == is_target(target)
  claim never fails BadRules.cycle(_)

  // Only a section's fields can be absent, so a default for a list's item could never apply. A rule
  // for just one item would compete with the rule for all of them.
  if target.last() is not some(:field(_)) or target.any(step => step is :item(_)) {
    fail :bad_target(path.format(target))
  }
}

// Nothing is wrong with these rules, unless it's a cycle.
pub spec fn are_well_formed(rules: [Rule]) -> Bool {
  every i, rule in rules {
    is_well_formed(rule) and every earlier in rules[..i] { earlier.target != rule.target }
  }
}

pub spec fn is_well_formed(rule: Rule) -> Bool {
  is_target(rule.target) and reads_own_items(rule.default, rule.target)
}

pub spec fn is_target(target: [Step]) -> Bool {
  target.last() is some(:field(_)) and every step in target { step is not :item(_) }
}
