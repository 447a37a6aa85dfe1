// The records that load as one value of the user's type, whose JSON leaves out a field that's none.

import json { Json }
import ./bounds { Bounds }
import ./edits { edit_section }
import ./fill
import ./layout
import ./path { Step }
import ./plan { Plan }
import ./value { Value, find }

// `written` is what the type writes, and `whole` also has each field that it leaves out.
pub data Wanted { written: Value, whole: Value }

pub fn Wanted.of<T: Json>(settings: T) -> Wanted fails json.Error | TooDeep {
  written = Value.of(settings)
  Wanted { written, whole: spelled_out<T>(written) }
}

// Adds each field that a T's JSON leaves out: a null for a none, and the type's own default under
// `omits_defaults`. That takes the type's layout, since the JSON alone can't tell a none from a key
// that a map doesn't have.
fn spelled_out<T: Json>(written: Value) -> Value fails json.Error | TooDeep {
  var whole = copy written
  layout.walk<T>(edit whole, none, (here, visit) => {
    if edit here is :section(fields) {
      for name, meant in visit.level.if_left_out { _ = fields.get_or_insert(name, meant) }
    }

    :go_inside
  })

  whole
}

// Each such record has all that the type writes, and may have any of the fields that it leaves out.
pub fn Wanted.bounds(self) -> Bounds { Bounds { required: @written, allowed: @whole } }

// Fills `stated`, which is some of what the type writes. But if one of its sections lacks a field
// that the type left out, that takes its own value in place of the default, and later defaults see
// it. If it has no value, as with a key that a map lacks, it takes a null, which is a mismatch.
pub fn Wanted.completed(self, plan: Plan, stated: Value) -> Value {
  var record = copy stated
  for target, default in plan.defaults {
    for gap in fill.find_gaps(record, plan.outline, target) {
      given = default.evaluate(record, gap) else continue
      is_unwritten = find(@written, gap) is none and find(stated, gap[..gap.size - 1]) is not none
      added = if is_unwritten {
        copy (find(@whole, gap) else Value.scalar(:null))
      } else {
        copy given.value()
      }

      edit_section(edit record, gap, (fields, name) => fields[name] = added)
    }
  }

  record
}

// Says whether this default might do for a field that plain stripping has kept.
pub fn Wanted.might_do(self, place: [Step], default: Value) -> Bool {
  // Plain stripping removes such a section, once the fields inside it have gone.
  if default is :section(fields) and fields.is_empty() { return false }
  whole = find(@whole, place)
  Bounds.at_most(whole).allow(default) and find(@written, place) != whole
}
