// What a field gets when it's absent.

import ./value { Value }

// With `nothing`, the field stays absent.
pub type Default = nothing | constant(Value)

pub fn Default.evaluate(self) -> read Value? {
  match self {
    :nothing => none
    :constant(constant) => constant
  }
}
