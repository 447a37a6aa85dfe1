// What a field gets when it's absent, and which other fields that depends on.

import ./path { Path, Step }
import ./value { Value }

// With `nothing`, the field stays absent.
pub type Default = nothing | constant(Value) | copy_of(Path)

// Returns the value for the field at `place`, or none if the field should stay absent.
pub fn Default.evaluate(self, record: Value, place: [Step]) -> read Value? {
  from self, record

  match self {
    :nothing => none
    :constant(constant) => constant
    :copy_of(source) => value.find(record, path.resolve(source, place))
  }
}

// The paths that `evaluate` may read.
pub fn Default.sources(self) -> List<Path> {
  match self {
    :nothing | :constant(_) => []
    :copy_of(source) => [source]
  }
}
