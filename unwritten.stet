// Finds the fields that a type leaves out of its JSON. The JSON alone can't tell a none from a key
// that a map doesn't have, so this reads it beside the type's layout.

import format { Declared, Written }
import json { Json }
import ./parts { Parts }
import ./value { Value }

// `written` is the JSON of a T. This adds each field that was left out: a null for a none, and the
// type's own default under `omits_defaults`.
pub fn spelled_out<T: Json>(written: Value) -> Value fails json.Error | TooDeep {
  layout = format.layout<T, json.Format>
  var whole = copy written
  spell_out(layout.types, layout.root, edit whole)
  whole
}

fn spell_out(types: [Declared], shape: Written, edit here: Value) fails json.Error | TooDeep {
  max_depth 256  // This is format.all_levels, past which nothing is written.

  if here is :scalar(_) { return }
  parts = Parts.new(types, shape, here)
  match edit here {
    :scalar(_) => {}
    :list(items) => for index in 0..items.size {
      inner = parts.item(index) else continue
      spell_out(types, inner, edit items[index])
    }
    :section(fields) => {
      for position in 0..fields.size {
        inner = parts.field(fields.key_at(position)) else continue
        spell_out(types, inner, edit fields.value_at(position))
      }

      for name, meant in parts.if_left_out { _ = fields.get_or_insert(name, meant) }
    }
  }
}
