// Loads a file as the user's own type, which may convert the old versions of its sections. A
// section with no version is read as the first, and filling knows nothing of versions.

import format { Declared, Written, version_member }
import json { Json }
import ./fill
import ./parts { Parts }
import ./path { Path, Step }
import ./plan { Plan }
import ./value { Value, find, find_inside }

// The path is that of a supplied value which would be converted along with what the file states.
pub data Unloadable { path: Text }

pub Unloadable is Shown {
  fn text(self) -> Text {
    "this file has a section in an old version, so it has to state {@path}, "
      + "whose default would be converted too"
  }
}

pub fn load_settings<T: Json + Owned>(plan: Plan, file: Value) -> T
    fails Unloadable | json.Error | TooDeep {
  layout = format.layout<T, json.Format>
  var record = fill.fill(plan, file), survey = Survey {}
  if layout.has_versions { survey.visit(layout.types, layout.root, edit record, file) }
  if survey.has_old_section and survey.first_supplied is some(place) {
    // The file's own mistake comes first, since a misspelled name may be why a default was needed.
    _ = record.decode<T>() catch error {
      if is_as_stated(error.path, record, file) { fail error }
    }

    fail Unloadable { path: path.format(place) }
  }

  record.decode<T>()
}

fn is_as_stated(text: Str, record: Value, file: Value) -> Bool {
  place = path.parse_place(text) catch _ { return false }  // It's about the whole record.
  find(file, place) is some(stated) and find(record, place) == stated
}

// What the type would convert if it read the record just as that was filled. `place` is that of the
// value being visited.
data Survey { place: Path = [], has_old_section: Bool = false, first_supplied: Path? = none }

// Also puts each supplied section in today's version, unless it's inside an old one.
fn Survey.visit(edit self, types: [Declared], shape: Written, edit here: Value, stated: read Value?)
    fails json.Error | TooDeep {
  max_depth 256  // This is format.all_levels, past which nothing is read.

  if here is :scalar(_) { return }
  parts = Parts.new(types, shape, here)
  if parts.version is some(today) and find_inside(here, :field(version_member)) != today {
    if @first_supplied is none and find_supplied(here, stated) is some(rest) {
      @first_supplied = @place + rest
    }

    // Today's layout says nothing of what's inside an old section.
    if stated is not none {
      @has_old_section = true
      return
    }

    if edit here is :section(fields) { fields[version_member] = today }
  }

  match edit here {
    :scalar(_) => {}
    :list(items) => for index in 0..items.size {
      inner = parts.item(index) else continue
      @place.push(:item(index))
      @visit(types, inner, edit items[index], find_inside(stated, :item(index)))
      _ = @place.pop()
    }
    :section(fields) => for position in 0..fields.size {
      inner = parts.field(fields.key_at(position)) else continue
      step = Step.field(fields.key_at(position))
      @place.push(step)
      @visit(types, inner, edit fields.value_at(position), find_inside(stated, step))
      _ = @place.pop()
    }
  }
}

// Finds a value that wasn't stated, which may be `here` itself. A version that a rule supplies
// doesn't count, since it's only read and never converted.
fn find_supplied(here: Value, stated: read Value?) -> Path? {
  if stated is none { return Path() }
  match here {
    :scalar(_) => {}
    :list(items) => for index, item in items {
      step = Step.item(index)
      if find_supplied(item, find_inside(stated, step)) is some(rest) { return [step] + rest }
    }
    :section(fields) => for name, field in fields {
      if name == version_member { continue }
      step = Step.field(name)
      if find_supplied(field, find_inside(stated, step)) is some(rest) { return [step] + rest }
    }
  }

  none
}
