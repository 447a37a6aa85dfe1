// General changes to a value.

import ./path { Step }
import ./value { Value }

// Removes each field, at any depth, that `other` doesn't have.
pub fn keep_only(edit here: Value, other: Value) {
  match (edit here, other) {
    (:list(items), :list(others)) => for index, item in others {
      if edit items.get(index) is some(kept) { keep_only(edit kept, item) }
    }
    (:section(fields), :section(others)) => {
      fields.retain((name, _) => others.has(name))
      for name, field in others {
        if edit fields.get(name) is some(kept) { keep_only(edit kept, field) }
      }
    }
    else => {}
  }
}

// Calls `change` with the section that the field at `place` belongs in, and that field's name, if
// there's such a section.
pub fn edit_section(edit here: Value, place: [Step], change: fn(edit Map<Text, Value>, Str)) {
  match (edit here, place) {
    (:section(fields), [:field(name)]) => change(edit fields, name)
    (:section(fields), [:field(name), ..]) => if edit fields.get(name) is some(field) {
      edit_section(edit field, place[1..], change)
    }
    (:list(items), [:item(index), ..]) => if edit items.get(index) is some(item) {
      edit_section(edit item, place[1..], change)
    }
    else => {}
  }
}
