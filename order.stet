// Puts the rules in the order in which they have to be applied.

import graph { Graph }
import ./default { Default, Source, depends_on, is_changed_by }
import ./meaning { Place }
import ./path { Path, Step }

pub fn in_dependency_order(declared: Map<Path, Default>) -> Map<Path, Default> fails graph.Cycle {
  claim if succeeds { is_in_order(result) }
  claim if succeeds {
    every target: Place {
      identical(result.get(target.steps), declared.get(target.steps))
    }
  }

  edges = dependencies(declared)
  rule_graph =
    Graph.from_edges(declared.size, edges) else panic("the rules have over 2^30 dependencies")
  order = rule_graph.reverse_toposort()

  prove every j in 0..declared.size {
    any k in 0..order.size { order[k] == j }
  }

  var ordered = Map<Path, Default>()
  for done, node in order {
    // No rule that's been placed waits for one that hasn't, so each addition keeps the order.
    invariant is_in_order(ordered)
    invariant every target, default in ordered { identical(declared.get(target), default) }
    invariant every earlier in order[..done] { ordered.has(declared.key_at(earlier)) }
    invariant every target, default in ordered {
      every other, _ in declared {
        if waits_for(target, default, other) { ordered.has(other) }
      }
    }

    prove every j in 0..declared.size {
      if waits_for(declared.key_at(node), declared.value_at(node), declared.key_at(j)) {
        ordered.has(declared.key_at(j))
      }
    }

    ordered[declared.key_at(node)] = declared.value_at(node)
  }

  ordered
}

// Pairs each rule's position with those of the rules that have to be applied before it.
fn dependencies(declared: Map<Path, Default>) -> List<(Int, Int)> {
  claim every i in 0..declared.size {
    every j in 0..declared.size {
      if waits_for(declared.key_at(i), declared.value_at(i), declared.key_at(j)) {
        result.has((i, j))
      }
    }
  }

  inside = rules_inside(declared)
  var edges = List<(Int, Int)>()
  for position in 0..declared.size {
    needs = prerequisites(declared, inside, declared.key_at(position), declared.value_at(position))
    edges.append(needs.map(need => (position, need)))
  }

  edges
}

// For each path, the positions of the rules for what's inside it.
pub fn rules_inside(declared: Map<Path, Default>) -> Map<Path, List<Int>> {
  claim is_index_of(result, declared)

  var inside = Map<Path, List<Int>>()
  for position in 0..declared.size {
    target = declared.key_at(position)
    for size in 0..target.size { inside.get_or_insert(target[..size], []).push(position) }
  }

  inside
}

// The positions of the rules that have to be applied before this one.
fn prerequisites(
  declared: Map<Path, Default>,
  inside: Map<Path, List<Int>>,
  target: [Step],
  default: Default,
) -> List<Int> {
  proved require is_index_of(inside, declared)
  claim every j in 0..declared.size {
    if waits_for(target, default, declared.key_at(j)) { result.has(j) }
  }

  var needs = rules_around(declared, target)
  sources = default.sources()
  for done, source in sources {
    invariant every j in 0..declared.size {
      every earlier in sources[..done] {
        if is_changed_by(earlier, target, declared.key_at(j)) { needs.has(j) }
      }
    }

    needs.append(rules_changing(declared, inside, target, source))
  }

  needs
}

// The positions of the rules that could change what the target's default finds at this source.
fn rules_changing(
  declared: Map<Path, Default>,
  inside: Map<Path, List<Int>>,
  target: [Step],
  source: Source,
) -> List<Int> {
  proved require is_index_of(inside, declared)
  claim every j in 0..declared.size {
    if is_changed_by(source, target, declared.key_at(j)) { result.has(j) }
  }

  pattern = path.drop_indexes(path.resolve(source.path, target))
  var needs = rules_around(declared, pattern)
  if declared.position(pattern) is some(position) { needs.push(position) }
  if source.reading is :whole and inside.get(pattern) is some(positions) { needs.extend(positions) }
  needs
}

// The positions of the rules for the sections and lists that a path goes through.
fn rules_around(declared: Map<Path, Default>, pattern: [Step]) -> List<Int> {
  claim every j in 0..declared.size {
    if is_around(declared.key_at(j), pattern) { result.has(j) }
  }

  var positions = List<Int>()
  for size in 0..pattern.size {
    if declared.position(pattern[..size]) is some(position) { positions.push(position) }
  }

  positions
}

// What the order means, for the claims.

pub spec fn is_in_order(defaults: Map<Path, Default>) -> Bool {
  every i in 0..defaults.size {
    every j in i..defaults.size {
      not waits_for(defaults.key_at(i), defaults.value_at(i), defaults.key_at(j))
    }
  }
}

pub spec fn waits_for(target: [Step], default: Default, other: [Step]) -> Bool {
  is_around(other, target) or depends_on(default, target, other)
}

pub spec fn is_around(outer: [Step], inner: [Step]) -> Bool {
  outer.size < inner.size and outer.is_prefix_of(inner)
}

pub spec fn is_index_of(inside: Map<Path, List<Int>>, declared: Map<Path, Default>) -> Bool {
  every j in 0..declared.size {
    every size in 0..declared.key_at(j).size {
      inside.get(declared.key_at(j)[..size]) is some(positions) and positions.has(j)
    }
  }
}
