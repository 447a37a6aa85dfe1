// Fills in nested defaults that depend on other fields, and strips a complete record back to the
// values that its author needs to state.

pub module

import json { Json }
import ./default
import ./fill
import ./path
import ./plan { Plan }
import ./value

pub type Step = path.Step

pub type Value = value.Value
pub type Scalar = value.Scalar
pub type Default = default.Default
pub type Rule = plan.Rule
pub type BadPath = path.BadPath
pub type BadRules = plan.BadRules

// Gives the field at a path such as "server.port" or "routes[].timeout" a default.
pub fn rule(target: Str, take default: Default) -> Rule fails BadPath {
  Rule { target: path.parse(target), default }
}

// Declares a section that stays absent if it's left out. Its fields get their defaults only when
// it's there.
pub fn optional(section: Str) -> Rule fails BadPath { rule(section, :nothing) }

// A default that's always the same. It can be anything that can be written as JSON.
pub fn constant<T: Json>(constant: T) -> Default fails json.Error | TooDeep {
  :constant(Value.of(constant))
}

// A default that copies another field, once that has been filled. If that field is absent, so is
// this one. A [] in the source, as in "routes[].port", means the item that's being filled.
pub fn copy_of(source: Str) -> Default fails BadPath { :copy_of(path.parse(source)) }

// A set of rules that has been checked, and can be used on any number of records.
pub type Rules { plan: Plan }

// The rules can be in any order.
pub fn Rules.new(rules: [Rule]) -> Rules fails BadRules { Rules { plan: Plan.new(rules) } }

// Gives each absent field its default.
pub fn Rules.fill(self, stated: Value) -> Value { fill.fill(@plan, stated) }
