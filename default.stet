// What a field gets when it's absent, and which other fields that depends on.

import json
import ./path { Path, Step, pattern_of, resolved }
import ./value { Scalar, Surface, Value, at, surface }

// With `nothing`, the field stays absent. A choice takes the first case whose condition holds.
pub type Default =
  | nothing
  | constant(Value)
  | copy_of(Path)
  | name_of(Path)
  | choice(cases: List<Case>, otherwise: Default)

pub data Case { condition: Condition, default: Default }
pub data Condition { source: Path, check: Check }

// No check looks at what's inside a section or an item. So a default inside a section may depend
// on a choice that asks about that section, without making a cycle.
pub type Check = is_set | equals(Scalar) | at_least(json.Number) | has_items

// What a default gives. A constant or a copy is borrowed, since it may be large, and stripping only
// compares it.
pub type Given = borrowed(read Value) | made(Value)

pub fn Given.value(self) -> read Value {
  match self {
    :borrowed(found) => found
    :made(made) => made
  }
}

// Returns the value for the field at `place`, or none if the field should stay absent.
internal fn Default.evaluate(self, record: Value, place: [Step]) -> Given? {
  from self, record
  claim identical(result?.value(), worked_out(self, record, place))

  match self {
    :nothing => none
    :constant(constant) => :borrowed(constant)
    :copy_of(source) => :borrowed(try value.find(record, path.resolve(source, place)))
    :name_of(entry) => {
      some(:field(name)) = place.get(entry.size - 1) else panic("a field is inside its entry")
      :made(:scalar(:text(name)))
    }
    :choice(cases, otherwise) => {
      for case in cases {
        if case.condition.holds(record, place) { return case.default.evaluate(record, place) }
      }

      otherwise.evaluate(record, place)
    }
  }
}

fn Condition.holds(self, record: Value, place: [Step]) -> Bool {
  claim result == is_met(self, record, place)

  value.find(record, path.resolve(@source, place)) is some(found) and @check.accepts(found)
}

fn Check.accepts(self, found: Value) -> Bool {
  match self {
    :is_set => found is not :scalar(:null)
    :equals(expected) => found is :scalar(scalar) and are_equal(scalar, expected)
    :at_least(bound) => found is :scalar(:number(number)) and is_at_least(number, bound)
    :has_items => found is :list(items) and not items.is_empty()
  }
}

// Numbers are compared by value, so an author who writes 0.0 gets the same choice as for 0.
fn are_equal(a: Scalar, b: Scalar) -> Bool {
  a == b or a is :number(left) and b is :number(right) and left.compare(right) == 0
}

fn is_at_least(number: json.Number, bound: json.Number) -> Bool {
  number.compare(bound) is some(order) and order >= 0
}

// A path that a default may read. A copy reads the whole value, with all that's inside it.
pub data Source { path: Path, reading: Reading }
pub type Reading = whole | surface | name

// Includes the sources of every case of a choice, since any of them might be taken.
internal fn Default.sources(self) -> List<Source> {
  claim every target: [Step] {
    if depends_on(self, target) {
      any source in result { is_changed_by(source, target) }
    }
  }

  claim every target: [Step] {
    reads_own_items(self, target) == every source in result { is_in_lists_of(source.path, target) }
  }

  match self {
    :nothing | :constant(_) => []
    :copy_of(source) => [Source { path: source, reading: :whole }]
    :name_of(entry) => [Source { path: entry, reading: :name }]
    :choice(cases, otherwise) => {
      var sources = otherwise.sources()
      for case in cases {
        sources.push(Source { path: case.condition.source, reading: :surface })
        sources.append(case.default.sources())
      }

      sources
    }
  }
}

// What a default means, for the claims.

pub spec fn worked_out(default: Default, record: Value, place: [Step]) -> Value? {
  match default {
    :nothing => none
    :constant(constant) => constant
    :copy_of(source) => at(record, resolved(source, place))
    :name_of(entry) => if place.get(entry.size - 1) is some(:field(name)) {
      Value.scalar(:text(name))
    } else {
      none
    }
    :choice(cases, otherwise) => {
      first = cases.find_where(case => is_met(case.condition, record, place))
      if first is some(index) {
        worked_out(cases[index].default, record, place)
      } else {
        worked_out(otherwise, record, place)
      }
    }
  }
}

pub spec fn is_met(condition: Condition, record: Value, place: [Step]) -> Bool {
  passes(condition.check, surface(at(record, resolved(condition.source, place))))
}

pub spec fn passes(check: Check, found: Surface) -> Bool {
  match check {
    :is_set => found is not :absent and found is not :scalar(:null)
    :equals(expected) => found is :scalar(scalar) and are_equal(scalar, expected)
    :at_least(bound) => found is :scalar(:number(number)) and is_at_least(number, bound)
    :has_items => found is :list(size) and size > 0
  }
}

// Whether a rule with this target could change what the default gives.
pub spec fn depends_on(default: Default, target: [Step]) -> Bool {
  match default {
    :nothing | :constant(_) | :name_of(_) => false
    :copy_of(source) =>
      target.is_prefix_of(pattern_of(source)) or pattern_of(source).is_prefix_of(target)
    :choice(cases, otherwise) => depends_on(otherwise, target) or any case in cases {
      target.is_prefix_of(pattern_of(case.condition.source)) or depends_on(case.default, target)
    }
  }
}

pub spec fn is_changed_by(source: Source, target: [Step]) -> Bool {
  target.is_prefix_of(pattern_of(source.path))
    or source.reading is :whole and pattern_of(source.path).is_prefix_of(target)
}

// Each [] that the default reads through is a list that the target is inside.
pub spec fn reads_own_items(default: Default, target: [Step]) -> Bool {
  match default {
    :nothing | :constant(_) => true
    :copy_of(source) => is_in_lists_of(source, target)
    :name_of(entry) => entry.last() is some(:entry) and is_in_lists_of(entry, target)
    :choice(cases, otherwise) => reads_own_items(otherwise, target) and every case in cases {
      is_in_lists_of(case.condition.source, target) and reads_own_items(case.default, target)
    }
  }
}

pub spec fn is_in_lists_of(source: [Step], target: [Step]) -> Bool {
  every i in 0..source.size {
    if source[i] is :each { source[..=i].is_prefix_of(target) }
  }
}
