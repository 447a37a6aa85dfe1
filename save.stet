// Strips settings of the user's own type, whose JSON leaves out a field that's none.

import json { Json }
import ./fill
import ./meaning
import ./path { Path, Step }
import ./plan { Plan }
import ./strip
import ./unwritten
import ./value { Value, find, find_inside }

// The path is that of a field which wouldn't be read back as it is.
pub data Unsavable { path: Text }

pub Unsavable is Shown {
  fn text(self) -> Text {
    "these settings can't be saved, since {@path} wouldn't load as it is now"
  }
}

pub fn strip_settings<T: Json + Owned>(plan: Plan, settings: T) -> Value
    fails Unsavable | json.Error | TooDeep {
  written = Value.of(settings)
  whole = unwritten.spelled_out<T>(written)
  saved = shortest(plan, completed(plan, written, whole))

  // A type's own code may read its JSON in any way, so only loading it shows what was saved.
  loaded = Value.of(fill.fill(plan, saved).decode<T>())
  if mismatch(loaded, written, written) is some(place) {
    fail Unsavable { path: path.format(place) }
  }

  saved
}

// States each field that the type left out, if filling would give it a value. That's done in the
// rules' order, so that later defaults see those fields. `whole` has all that can be stated.
fn completed(plan: Plan, written: Value, whole: Value) -> Value fails Unsavable {
  var record = copy written
  for target, default in plan.defaults {
    for gap in fill.find_gaps(record, target) {
      if default.evaluate(record, gap) is none { continue }
      meant = find(whole, gap) else fail Unsavable { path: path.format(gap) }
      edit_section(edit record, gap, (fields, name) => fields[name] = meant)
    }
  }

  record
}

fn shortest(plan: Plan, stated: Value) -> Value {
  record = fill.fill(plan, stated)
  proof meaning.filled_is_complete(plan, stated, record)
  strip.strip(plan, record)
}

// Finds a place at which `found` lacks a value that `least` has, or has one that `most` doesn't.
fn mismatch(found: Value, least: read Value?, most: read Value?) -> Path? {
  match (found, most) {
    (:scalar(scalar), some(:scalar(allowed))) if scalar == allowed => none
    (:list(items), some(:list(allowed))) if items.size == allowed.size => {
      for index, item in items {
        step = Step.item(index)
        if mismatch(item, find_inside(least, step), allowed[index]) is some(rest) {
          return [step] + rest
        }
      }

      none
    }
    (:section(fields), some(:section(allowed))) => {
      for name, field in fields {
        step = Step.field(name)
        if mismatch(field, find_inside(least, step), allowed.get(name)) is some(rest) {
          return [step] + rest
        }
      }

      :section(needed) = try least else return none
      for name, _ in needed {
        if not fields.has(name) { return [:field(name)] }
      }

      none
    }
    else => Path()
  }
}

// Calls `change` with the section that the field at `place` belongs in, and that field's name, if
// there's such a section.
fn edit_section(edit here: Value, place: [Step], change: fn(edit Map<Text, Value>, Str)) {
  match (edit here, place) {
    (:section(fields), [:field(name)]) => change(edit fields, name)
    (:section(fields), [:field(name), ..]) => if edit fields.get(name) is some(field) {
      edit_section(edit field, place[1..], change)
    }
    (:list(items), [:item(index), ..]) => if edit items.get(index) is some(item) {
      edit_section(edit item, place[1..], change)
    }
    else => {}
  }
}
