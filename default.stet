// What a field gets when it's absent, and which other fields that depends on.

import json
import ./meaning { Place }
import ./path { Path, Step, without_indexes, resolved }
import ./value { Scalar, Surface, Value, at, surface }

// With `nothing`, the field stays absent. A choice takes the first case whose condition holds.
pub type Default =
  | nothing
  | constant(Value)
  | copy_of(Path)
  | name_of(Path)
  | choice(cases: List<Case>, otherwise: Default)

pub data Case { condition: Condition, default: Default }
pub data Condition { source: Path, check: Check }

// No check looks at what's inside a section or an item. So a default inside a section may depend
// on a choice that asks about that section, without making a cycle.
pub type Check = is_set | equals(Scalar) | at_least(json.Number) | has_items

// What a default gives. A constant or a copy is borrowed, since it may be large, and stripping only
// compares it.
pub type Given = borrowed(read Value) | made(Value)

pub fn Given.value(self) -> read Value {
  match self {
    :borrowed(found) => found
    :made(made) => made
  }
}

// Returns the value for the field at `place`, or none if the field should stay absent.
internal fn Default.evaluate(self, record: Value, place: [Step]) -> Given? {
  from self, record
  claim identical(result?.value(), worked_out(self, record, place))

  match self {
    :nothing => none
    :constant(constant) => :borrowed(constant)
    :copy_of(source) => :borrowed(try value.find(record, path.resolve(source, place)))
    :name_of(entry) => {
      some(:field(name)) = place.get(entry.size - 1) else panic("a field is inside its entry")
      :made(:scalar(:text(name)))
    }
    :choice(cases, otherwise) => {
      for case in cases {
        if case.condition.holds(record, place) { return case.default.evaluate(record, place) }
      }

      otherwise.evaluate(record, place)
    }
  }
}

fn Condition.holds(self, record: Value, place: [Step]) -> Bool {
  claim result == is_met(self, record, place)

  value.find(record, path.resolve(@source, place)) is some(found) and @check.accepts(found)
}

fn Check.accepts(self, found: Value) -> Bool {
  match self {
    :is_set => found is not :scalar(:null)
    :equals(expected) => found is :scalar(scalar) and are_equal(scalar, expected)
    :at_least(bound) => found is :scalar(:number(number)) and is_at_least(number, bound)
    :has_items => found is :list(items) and not items.is_empty()
  }
}

// Numbers are compared by value, so an author who writes 0.0 gets the same choice as for 0.
fn are_equal(a: Scalar, b: Scalar) -> Bool {
  a == b or a is :number(left) and b is :number(right) and left.compare(right) == 0
}

fn is_at_least(number: json.Number, bound: json.Number) -> Bool {
  number.compare(bound) is some(order) and order >= 0
}

// A path that a default may read. A copy reads the whole value, with all that's inside it.
pub data Source { path: Path, reading: Reading }
pub type Reading = whole | surface | name

// Includes the sources of every case of a choice, since any of them might be taken.
internal fn Default.sources(self) -> List<Source> {
  claim every place: [Step] {
    every target: [Step] {
      if depends_on(self, place, target) {
        any source in result { is_changed_by(source, place, target) }
      }
    }
  }

  claim every wanted: Place {
    if reads(self, wanted.steps) {
      any source in result { source.path == wanted.steps }
    }
  }

  claim every target: [Step] {
    reads_own_items(self, target) == every source in result { is_allowed_for(source, target) }
  }

  match self {
    :nothing | :constant(_) => []
    :copy_of(source) => [Source { path: source, reading: :whole }]
    :name_of(entry) => [Source { path: entry, reading: :name }]
    :choice(cases, otherwise) => {
      var sources = otherwise.sources()
      for done, case in cases {
        invariant every target: [Step] {
          (every source in sources { is_allowed_for(source, target) })
            == (reads_own_items(otherwise, target) and every earlier in cases[..done] {
              is_bound_by(earlier.condition.source, target)
                and reads_own_items(earlier.default, target)
            })
        }

        invariant every place: [Step] {
          every target: [Step] {
            if depends_on(otherwise, place, target) or any earlier in cases[..done] {
              target.is_prefix_of(read_for(earlier.condition.source, place))
                or depends_on(earlier.default, place, target)
            } {
              any source in sources { is_changed_by(source, place, target) }
            }
          }
        }

        sources.push(Source { path: case.condition.source, reading: :surface })
        sources.append(case.default.sources())
      }

      sources
    }
  }
}

// What a default means, for the claims.

pub spec fn worked_out(default: Default, record: Value, place: [Step]) -> Value? {
  match default {
    :nothing => none
    :constant(constant) => constant
    :copy_of(source) => at(record, resolved(source, place))
    :name_of(entry) => if place.get(entry.size - 1) is some(:field(name)) {
      Value.scalar(:text(name))
    } else {
      none
    }
    :choice(cases, otherwise) => {
      first = cases.find_where(case => is_met(case.condition, record, place))
      if first is some(index) {
        worked_out(cases[index].default, record, place)
      } else {
        worked_out(otherwise, record, place)
      }
    }
  }
}

pub spec fn is_met(condition: Condition, record: Value, place: [Step]) -> Bool {
  passes(condition.check, surface(at(record, resolved(condition.source, place))))
}

pub spec fn passes(check: Check, found: Surface) -> Bool {
  match check {
    :is_set => found is not :absent and found is not :scalar(:null)
    :equals(expected) => found is :scalar(scalar) and are_equal(scalar, expected)
    :at_least(bound) => found is :scalar(:number(number)) and is_at_least(number, bound)
    :has_items => found is :list(size) and size > 0
  }
}

// Whether a rule that's written out for this target could change what the default gives at `place`.
pub spec fn depends_on(default: Default, place: [Step], target: [Step]) -> Bool {
  match default {
    :nothing | :constant(_) | :name_of(_) => false
    :copy_of(source) =>
      target.is_prefix_of(read_for(source, place)) or read_for(source, place).is_prefix_of(target)
    :choice(cases, otherwise) => depends_on(otherwise, place, target) or any case in cases {
      target.is_prefix_of(read_for(case.condition.source, place))
        or depends_on(case.default, place, target)
    }
  }
}

// The source with the place's names for its *, and with [] for every index.
pub spec fn read_for(source: [Step], place: [Step]) -> [Step] {
  opaque

  without_indexes(resolved(source, place))
}

pub spec fn is_changed_by(source: Source, place: [Step], target: [Step]) -> Bool {
  target.is_prefix_of(read_for(source.path, place))
    or source.reading is :whole and read_for(source.path, place).is_prefix_of(target)
}

// The path is that of one of the default's copies or conditions.
pub spec fn reads(default: Default, source: [Step]) -> Bool {
  match default {
    :nothing | :constant(_) | :name_of(_) => false
    :copy_of(copied) => copied == source
    :choice(cases, otherwise) => reads(otherwise, source) or any case in cases {
      case.condition.source == source or reads(case.default, source)
    }
  }
}

pub spec fn is_allowed_for(source: Source, target: [Step]) -> Bool {
  is_bound_by(source.path, target)
    and (source.reading is not :name or source.path.last() is some(:entry))
}

// Each [] or * that the default reads through is one that the target is inside, and each name that
// it takes is that of such an entry.
pub spec fn reads_own_items(default: Default, target: [Step]) -> Bool {
  match default {
    :nothing | :constant(_) => true
    :copy_of(source) => is_bound_by(source, target)
    :name_of(entry) => entry.last() is some(:entry) and is_bound_by(entry, target)
    :choice(cases, otherwise) => reads_own_items(otherwise, target) and every case in cases {
      is_bound_by(case.condition.source, target) and reads_own_items(case.default, target)
    }
  }
}

pub spec fn is_bound_by(source: [Step], target: [Step]) -> Bool {
  every i in 0..source.size {
    if source[i] is :each | :entry { source[..=i].is_prefix_of(target) }
  }
}
