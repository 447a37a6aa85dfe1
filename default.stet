// What a field gets when it's absent, and which other fields that depends on.

import json
import ./path { Path, Step }
import ./value { Scalar, Value }

// With `nothing`, the field stays absent. A choice takes the first case whose condition holds.
pub type Default =
  | nothing
  | constant(Value)
  | copy_of(Path)
  | choice(cases: List<Case>, otherwise: Default)

pub data Case { condition: Condition, default: Default }
pub data Condition { source: Path, check: Check }

// No check looks at what's inside a section or an item. So a default inside a section may depend
// on a choice that asks about that section, without making a cycle.
pub type Check = is_set | equals(Scalar) | at_least(json.Number) | has_items

// Returns the value for the field at `place`, or none if the field should stay absent.
internal fn Default.evaluate(self, record: Value, place: [Step]) -> read Value? {
  from self, record

  match self {
    :nothing => none
    :constant(constant) => constant
    :copy_of(source) => value.find(record, path.resolve(source, place))
    :choice(cases, otherwise) => {
      for case in cases {
        if case.condition.holds(record, place) { return case.default.evaluate(record, place) }
      }

      otherwise.evaluate(record, place)
    }
  }
}

fn Condition.holds(self, record: Value, place: [Step]) -> Bool {
  value.find(record, path.resolve(@source, place)) is some(found) and @check.accepts(found)
}

fn Check.accepts(self, found: Value) -> Bool {
  match self {
    :is_set => found is not :scalar(:null)
    :equals(expected) => found is :scalar(scalar) and are_equal(scalar, expected)
    :at_least(bound) => found is :scalar(:number(number)) and is_at_least(number, bound)
    :has_items => found is :list(items) and not items.is_empty()
  }
}

// Numbers are compared by value, so an author who writes 0.0 gets the same choice as for 0.
fn are_equal(a: Scalar, b: Scalar) -> Bool {
  a == b or a is :number(left) and b is :number(right) and left.compare(right) == 0
}

fn is_at_least(number: json.Number, bound: json.Number) -> Bool {
  number.compare(bound) is some(order) and order >= 0
}

// A path that a default may read. A copy reads the whole value, with all that's inside it.
pub data Source { path: Path, is_whole: Bool }

// Includes the sources of every case of a choice, since any of them might be taken.
internal fn Default.sources(self) -> List<Source> {
  match self {
    :nothing | :constant(_) => []
    :copy_of(source) => [Source { path: source, is_whole: true }]
    :choice(cases, otherwise) => {
      var sources = otherwise.sources()
      for case in cases {
        sources.push(Source { path: case.condition.source, is_whole: false })
        sources.append(case.default.sources())
      }

      sources
    }
  }
}
