// Decodes a value as the user's own type. The reader is given JSON text that nobody else sees, so a
// line or an offset in that would mislead. Its errors are restated to give just a path.

import json { Json }
import ./path { Path }
import ./value { Value }

pub fn decode<T: Json + Owned>(record: Value) -> T fails json.Error {
  json.decode_strict<T>(record.json()) catch error {
    if as_unknown_field<T>(record, error) is some(unknown) and error.offset is some(offset) {
      fail with_path(unknown, path.format(place_at(record, offset)))
    }

    fail json.Error { ..error, offset: none }
  }
}

// If this error in the text is about an unknown field, returns one that says so without a line.
//
// std has no `cause` for an unknown field. But that's the only error whose reason has a line when
// it's found in text, and so the only one that's worded differently when it's found in a tree.
fn as_unknown_field<T: Json + Owned>(record: Value, in_text: json.Error) -> json.Error? {
  _ = record.tree().root().decode_strict<T>() catch in_tree {
    return if "{in_tree.reason}" != "{in_text.reason}" { in_tree } else { none }
  }

  none
}

// std cuts an unknown field's path short, so that's replaced with the whole one.
fn with_path(take error: json.Error, whole: Str) -> json.Error {
  // The message puts the path in double quotes, and would escape any that it had.
  json.Error { ..error, path: whole }.with_logged_path("{whole.replace(`"`, "'")}")
}

// Returns the place of the innermost value whose text includes this byte of `here.json()`.
fn place_at(here: Value, offset: Size) -> Path {
  var rest = Size.of(offset - 1) else return []  // This is past the opening bracket.
  match here {
    :scalar(_) => {}
    :list(items) => for index, item in items {
      size = item.json().size
      if rest < size { return [:item(index)] + place_at(item, rest) }
      rest = Size.of(rest - size - ",".size) else break
    }
    :section(fields) => for name, field in fields {
      rest = Size.of(rest - json.quote(name).size - ":".size) else break
      size = field.json().size
      if rest < size { return [:field(name)] + place_at(field, rest) }
      rest = Size.of(rest - size - ",".size) else break
    }
  }

  []
}
