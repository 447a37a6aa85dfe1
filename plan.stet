// Checks the user's rules, and puts them in the order in which they have to be applied.

import graph { Graph }
import ./default { Default }
import ./path { Path, Step }
import ./value { Value }

// The target is the path of the field that gets the default.
pub data Rule { target: Path, default: Default }

// Each case holds the paths at fault.
pub type BadRules =
  | duplicate(Text)
  | bad_target(Text)
  | unrelated_list(target: Text, source: Text)
  | cycle(List<Text>)  // Each depends on the next, and the last on the first.

pub BadRules is Shown {
  fn text(self) -> Text {
    match self {
      :duplicate(target) => "{target} has more than one rule"
      :bad_target(target) => "{target} can't have a rule: it must end in a name, and have no index"
      :unrelated_list(target, source) => "{target} reads {source}, but isn't inside that list"
      :cycle(targets) => "these defaults depend on themselves: {targets.join(", ")}"
    }
  }
}

// The default for each target. A rule comes after those for the sections around it, and after any
// that could change what it reads.
pub type Plan { pub readonly defaults: Map<Path, Default> }

pub fn Plan.new(rules: [Rule]) -> Plan fails BadRules {
  var declared = Map<Path, Default>()
  for rule in rules {
    check(rule)
    if declared.has(rule.target) { fail :duplicate(path.format(rule.target)) }
    declared[rule.target] = rule.default
  }

  for rule in rules { add_sections(edit declared, rule.target) }
  Plan { defaults: in_dependency_order(declared) }
}

// Returns what the field at `place` would get if it were absent.
pub fn Plan.default_at(self, record: Value, place: [Step]) -> read Value? {
  from self, record

  (try @defaults.get(path.pattern(place))).evaluate(record, place)
}

fn check(rule: Rule) fails BadRules {
  // Only a section's fields can be absent, so a default for a list's item could never apply. A rule
  // for just one item would compete with the rule for all of them.
  if rule.target.last() is not some(:field(_)) or rule.target.any(step => step is :item(_)) {
    fail :bad_target(path.format(rule.target))
  }

  // A [] in a source means the item that's being filled, so the target has to be in that list too.
  for source in rule.default.sources() {
    last = source.path.find_last_where(step => step is :each) else continue
    if rule.target.first_items(last + 1) != source.path[..=last] {
      fail :unrelated_list(path.format(rule.target), path.format(source.path))
    }
  }
}

// Each section on the way to a target is empty by default, unless it has a rule of its own. That
// is what keeps an optional section absent: its own rule gives nothing.
fn add_sections(edit declared: Map<Path, Default>, target: Path) {
  for size in 1..target.size {
    if target[size - 1] is :field(_) and target[size] is :field(_) {
      _ = declared.get_or_insert(target[..size], :constant(:section(Map())))
    }
  }
}

fn in_dependency_order(declared: Map<Path, Default>) -> Map<Path, Default> fails BadRules {
  inside = rules_inside(declared)
  needs = declared.map((target, default) => prerequisites(declared, inside, target, default))
  order = Graph.of_lists(needs).reverse_toposort() catch cycle {
    fail :cycle(cycle.nodes.map(node => path.format(declared.key_at(node))))
  }

  Map.of(order, node => (declared.key_at(node), declared.value_at(node)))
}

// For each path, the positions of the rules for what's inside it.
fn rules_inside(declared: Map<Path, Default>) -> Map<Path, List<Int>> {
  var inside = Map<Path, List<Int>>()
  for position in 0..declared.size {
    target = declared.key_at(position)
    for size in 0..target.size { inside.get_or_insert(target[..size], []).push(position) }
  }

  inside
}

// The positions of the rules that have to be applied before this one.
fn prerequisites(
  declared: Map<Path, Default>,
  inside: Map<Path, List<Int>>,
  target: [Step],
  default: Default,
) -> List<Int> {
  var needs = rules_around(declared, target)
  for source in default.sources() {
    pattern = path.pattern(source.path)
    needs.append(rules_around(declared, pattern))
    if declared.position(pattern) is some(position) { needs.push(position) }
    if source.is_whole and inside.get(pattern) is some(positions) { needs.extend(positions) }
  }

  needs
}

// The positions of the rules for the sections and lists that a path goes through.
fn rules_around(declared: Map<Path, Default>, pattern: [Step]) -> List<Int> {
  var positions = List<Int>()
  for size in 0..pattern.size {
    if declared.position(pattern[..size]) is some(position) { positions.push(position) }
  }

  positions
}
