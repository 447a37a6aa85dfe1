// The records that are filled and stripped, and their conversions to and from JSON.

import json { Json, Tree }
import ./decoding
import ./path { BadPath, Step }

// A number keeps its spelling, so that none is ever rounded. 1 and 1.0 aren't `==`.
pub type Scalar = null | bool(Bool) | number(json.Number) | text(Text)

// Any JSON value. This isn't a json.Tree because `==` has to ignore the order of a section's
// fields, which stripping and filling again can change.
pub type Value = scalar(Scalar) | list(List<Value>) | section(Map<Text, Value>)

pub Value is StandIn {
  fn stand_in(self) -> Tree { @tree() }
  fn from_stand_in(take tree: Tree) -> Value? { Value.from_tree(tree) }
}

pub Value is Json

// Reads JSON text.
pub fn Value.parse(source: [u8]) -> Value fails json.Error {
  // json.parse would silently turn half of a surrogate pair into U+FFFD. The strict reader refuses
  // it and says where. It isn't used for the rest, since it doesn't say when nesting is too deep.
  if json.has_lone_surrogate(source) { return Value.from_tree(json.decode_strict<Tree>(source)) }
  Value.from_tree(json.parse(source).tree())
}

// Converts anything that can be written as JSON, such as a number or your own type of settings.
pub fn Value.of<T: Json>(value: T) -> Value fails json.Error | TooDeep {
  Value.parse(json.encode_deep(value))
}

// Reads the value as your own type. A field that T doesn't have is an error, so that a misspelled
// setting isn't silently passed over in favor of its default. An error has no line or offset,
// since a value doesn't keep the text that it came from. For a file that has to be filled, use
// `Rules.load_settings`, since this may take a supplied section for an old version and convert it.
pub fn Value.decode<T: Json + Owned>(self) -> T fails json.Error { decoding.decode<T>(self) }

// Returns JSON text with no whitespace, which json.pretty can indent.
pub fn Value.json(self) -> Text { @tree().json() }

// Returns the value at a path such as "routes[2].timeout", or none if nothing is there.
pub fn Value.get(self, text: Str) -> read Value? fails BadPath {
  from self

  find(self, path.parse_place(text))
}

pub fn find(root: Value, place: [Step]) -> read Value? {
  from root
  claim identical(result, at(root, place))

  if place.is_empty() { return root }
  match (root, place[0]) {
    (:section(fields), :field(name)) => find(try fields.get(name), place[1..])
    (:list(items), :item(index)) => find(try items.get(index), place[1..])
    else => none
  }
}

pub fn find_inside(outer: read Value?, step: Step) -> read Value? {
  from outer
  claim identical(result, child(outer, step))

  find(try outer, [step])
}

pub fn Value.from_tree(tree: Tree) -> Value {
  match tree {
    :null => :scalar(:null)
    :bool(flag) => :scalar(:bool(flag))
    :number(number) => :scalar(:number(number))
    :text(text) => :scalar(:text(text))
    :list(items) => :list(items.map(item => Value.from_tree(item)))
    :object(object) => {
      var fields = Map<Text, Value>()
      for index, name in object.names { fields[name] = Value.from_tree(object.values[index]) }
      :section(fields)
    }
  }
}

pub fn Value.tree(self) -> Tree {
  match self {
    :scalar(:null) => :null
    :scalar(:bool(flag)) => :bool(flag)
    :scalar(:number(number)) => :number(number)
    :scalar(:text(text)) => :text(text)
    :list(items) => :list(items.map(item => item.tree()))
    :section(fields) => {
      var members = List<(Str, Tree)>()
      for name, field in fields { members.push((name, field.tree())) }
      json.from_members(members)
    }
  }
}

// Claims describe a record by what it has at each place.

// All that there is to a value, apart from its items and fields.
pub spec type Surface = absent | scalar(Scalar) | list(Int) | section

pub spec fn surface(value: Value?) -> Surface {
  match value {
    none => :absent
    some(:scalar(scalar)) => :scalar(scalar)
    some(:list(items)) => :list(items.size)
    some(:section(_)) => :section
  }
}

pub spec fn child(value: Value?, step: Step) -> Value? {
  match (value, step) {
    (some(:section(fields)), :field(name)) => fields.get(name)
    (some(:list(items)), :item(index)) => items.get(index)
    else => none
  }
}

pub spec fn at(value: Value?, place: [Step]) -> Value? {
  claim if value is none { result is none }

  if place.size == 0 { value } else { at(child(value, place[0]), place[1..]) }
}
