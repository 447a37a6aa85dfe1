// Checks the user's rules, and puts them in the order in which they have to be applied.

import ./default { Default }
import ./path { Path }

// The target is the path of the field that gets the default.
pub data Rule { target: Path, default: Default }

// Each case holds the paths at fault.
pub type BadRules = duplicate(Text) | bad_target(Text)

pub BadRules is Shown {
  fn text(self) -> Text {
    match self {
      :duplicate(target) => "{target} has more than one rule"
      :bad_target(target) => "{target} can't have a rule: it must end in a name, and have no index"
    }
  }
}

// The default for each target. A section comes before the fields in it.
pub type Plan { pub readonly defaults: Map<Path, Default> }

pub fn Plan.new(rules: [Rule]) -> Plan fails BadRules {
  var declared = Map<Path, Default>()
  for rule in rules {
    check(rule)
    if declared.has(rule.target) { fail :duplicate(path.format(rule.target)) }
    declared[rule.target] = rule.default
  }

  for rule in rules { add_sections(edit declared, rule.target) }
  targets = declared.keys().sorted_by(target => target.size)
  Plan { defaults: Map.of(targets, target => (target, declared[target])) }
}

// Only a section's fields can be absent, so a default for a list's item could never apply. A rule
// for just one item would compete with the rule for all of them.
fn check(rule: Rule) fails BadRules {
  if rule.target.last() is not some(:field(_)) or rule.target.any(step => step is :item(_)) {
    fail :bad_target(path.format(rule.target))
  }
}

// Each section on the way to a target is empty by default, unless it has a rule of its own. That
// is what keeps an optional section absent: its own rule gives nothing.
fn add_sections(edit declared: Map<Path, Default>, target: Path) {
  for size in 1..target.size {
    if target[size - 1] is :field(_) and target[size] is :field(_) {
      _ = declared.get_or_insert(target[..size], :constant(:section(Map())))
    }
  }
}
