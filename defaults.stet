// Fills in nested defaults that depend on other fields, and strips a complete record back to the
// values that its author needs to state.

pub module

import ./path
import ./value

pub type Value = value.Value
pub type Scalar = value.Scalar
pub type BadPath = path.BadPath
