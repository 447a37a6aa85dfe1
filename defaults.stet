// Fills in nested defaults that depend on other fields, and strips a complete record back to the
// values that its author needs to state.

pub module

must only panic explicitly
must terminate

import json { Json }
import ./default
import ./fill
import ./filled
import ./kept { Kept }
import ./load
import ./meaning { fills_to }
import ./path
import ./plan { Plan }
import ./rule as declared
import ./save
import ./strip
import ./value

pub type Value = value.Value
pub type Scalar = value.Scalar
pub type Default = default.Default
pub type Condition = default.Condition
pub type Rule = declared.Rule
pub type Keep = kept.Keep
pub type Filled = filled.Filled
pub type Origin = filled.Origin
pub type BadPath = path.BadPath
pub type BadRules = declared.BadRules
pub type Unloadable = load.Unloadable
pub type Unsavable = save.Unsavable

// The parts of a rule. The functions below build them, so most programs never name these.
pub type Case = default.Case
pub type Check = default.Check
pub type Step = path.Step

// Gives the field at a path such as "server.port", "routes[].timeout" or "services.*.port" a
// default. Of the rules that match a field, the one with a name where their paths first differ
// wins.
pub fn rule(target: Str, take default: Default) -> Rule fails BadPath {
  Rule { target: path.parse(target), default }
}

// Declares a section that stays absent if it's left out. Its fields get their defaults only when
// it's there.
pub fn optional(section: Str) -> Rule fails BadPath { rule(section, :nothing) }

// Declares a field that stripping and saving always keep, with all that it holds. The path is
// written as a rule's is, and the result goes in the second list that `Rules.new` takes.
pub fn keep(target: Str) -> Keep fails BadPath { Keep { target: path.parse(target) } }

// A default that's always the same. It can be anything that can be written as JSON.
pub fn constant<T: Json>(constant: T) -> Default fails json.Error | TooDeep {
  :constant(Value.of(constant))
}

// A default that copies another field, once that has been filled. If that field is absent, so is
// this one. A [] in the source, as in "routes[].port", means the item that's being filled, and
// a * means the entry.
pub fn copy_of(source: Str) -> Default fails BadPath { :copy_of(path.parse(source)) }

// A default that's the name of the entry being filled, as text. The entry's path, such as
// "services.*", has to end in * and begin the rule's own.
pub fn name_of(entry: Str) -> Default fails BadPath { :name_of(path.parse(entry)) }

// A choice between two defaults. Without `otherwise`, the field stays absent unless the condition
// holds.
pub fn when(
  take condition: Condition,
  take then: Default,
  take otherwise: Default = :nothing,
) -> Default {
  :choice([Case { condition, default: then }], otherwise)
}

// A choice by another field's value, which takes the first case that `equals` would accept.
pub fn choose<T: Json>(
  source: Str,
  cases: [(T, Default)],
  take otherwise: Default = :nothing,
) -> Default fails BadPath | BadOperand | json.Error | TooDeep {
  :choice(
    cases.map(((key, then)) => Case { condition: equals(source, key), default: then }),
    otherwise,
  )
}

// Holds if the field is there and isn't null.
pub fn is_set(source: Str) -> Condition fails BadPath {
  Condition { source: path.parse(source), check: :is_set }
}

// Holds if the field is this text, number, Bool or null. Numbers are compared by value.
pub fn equals<T: Json>(source: Str, expected: T) -> Condition
    fails BadPath | BadOperand | json.Error | TooDeep {
  :scalar(scalar) = Value.of(expected) else fail BadOperand.not_a_scalar(source)
  Condition { source: path.parse(source), check: :equals(scalar) }
}

// Holds if the field is a number that's no less than the bound.
pub fn at_least<T: Json>(source: Str, bound: T) -> Condition
    fails BadPath | BadOperand | json.Error | TooDeep {
  :scalar(:number(number)) = Value.of(bound) else fail BadOperand.not_a_number(source)
  Condition { source: path.parse(source), check: :at_least(number) }
}

// Holds if the field is a list that isn't empty.
pub fn has_items(source: Str) -> Condition fails BadPath {
  Condition { source: path.parse(source), check: :has_items }
}

// What a condition was given to compare its field with. Each case holds that field's path.
pub type BadOperand = not_a_scalar(Text) | not_a_number(Text)

pub BadOperand is Shown {
  fn text(self) -> Text {
    match self {
      :not_a_scalar(source) => "{source} can't be compared with a list or a section"
      :not_a_number(source) => "the bound for {source} isn't a finite number"
    }
  }
}

// A set of rules that has been checked, and can be used on any number of records.
pub type Rules { internal readonly plan: Plan, internal readonly kept: Kept }

// The rules can be in any order. So can the kept fields, which may repeat or overlap.
pub fn Rules.new(rules: [Rule], keeps: [Keep] = []) -> Rules fails BadRules {
  claim if succeeds {
    plan.is_made_of(result.plan, rules) and kept.is_tree_of(result.kept, keeps)
  }

  claim if succeeds {
    Plan.new(rules) returns made and identical(result.plan, made)
  }

  claim if succeeds and keeps.is_empty() { result.kept.is_empty() }
  claim (declared.are_well_formed(rules) and keeps.all(field => declared.is_target(field.target)))
    == (succeeds or fails BadRules.cycle(_))

  for field in keeps { declared.check_target(field.target) }
  Rules { plan: Plan.new(rules), kept: Kept.new(keeps) }
}

// Gives each absent field its default. The result has the complete record, and says which of its
// values were supplied.
pub fn Rules.fill(self, stated: Value) -> Filled {
  claim fills_to(@plan, stated, result.record) and identical(result.stated, stated)

  Filled.new(fill.fill(@plan, stated), stated)
}

// Removes each value that filling would put back, unless it's kept. The record doesn't have to be
// complete: the result fills to whatever the record itself does, and has that one's kept fields.
pub fn Rules.strip(self, record: Value) -> Value {
  claim meaning.is_minimal(@plan, @kept, result, @fill(record).record)

  complete = @fill(record).record
  proof meaning.filled_is_complete(@plan, record, complete)
  strip.strip(@plan, @kept, complete)
}

// Fills a file and decodes it as your own type. If that converts old versions of its sections, only
// what the file states is converted. An old file is refused if a supplied value would be as well.
pub fn Rules.load_settings<T: Json + Owned>(self, file: Value) -> T
    fails Unloadable | json.Error | TooDeep {
  load.load_settings<T>(@plan, file)
}

// Strips complete settings of your own type, so that filling and decoding the result gives the same
// settings. A none is saved as null where filling would otherwise give it some other value. Kept
// fields are saved as they are in the record that the file fills to. What the type's JSON never
// shows is lost: a skipped field, or an entry of a flattened map that has a field's name.
pub fn Rules.strip_settings<T: Json + Owned>(self, settings: T) -> Value
    fails Unsavable | json.Error | TooDeep {
  claim if succeeds {
    save.stripped_plainly(@plan, settings) returns plain
      and meaning.is_minimal(@plan, @kept, result, plain.complete)
  }

  save.strip_settings(@plan, @kept, settings)
}
