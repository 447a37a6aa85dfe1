// Loads a file as the user's own type, which may convert the old versions of its sections. A
// section with no version is read as the first, and filling knows nothing of versions.

import format { version_member }
import json { Json }
import ./fill
import ./layout
import ./path { Path, Step }
import ./plan { Plan }
import ./value { Value, find, find_inside }

// The path is that of a supplied value which would be converted along with what the file states.
pub data Unloadable { path: Text }

pub Unloadable is Shown {
  fn text(self) -> Text {
    "this file has a section in an old version, so it has to state {@path}, "
      + "whose default would be converted too"
  }
}

pub fn load_settings<T: Json + Owned>(plan: Plan, file: Value) -> T
    fails Unloadable | json.Error | TooDeep {
  var record = fill.fill(plan, file)
  survey = update_supplied_versions<T>(edit record, file)
  if survey.has_old_section and survey.first_supplied is some(place) {
    // The file's own mistake comes first, since a misspelled name may be why a default was needed.
    _ = record.decode<T>() catch error {
      if is_as_stated(error.path, record, file) { fail error }
    }

    fail Unloadable { path: path.format(place) }
  }

  record.decode<T>()
}

fn is_as_stated(text: Str, record: Value, file: Value) -> Bool {
  place = path.parse_place(text) catch _ { return false }  // It's about the whole record.
  find(file, place) is some(stated) and find(record, place) == stated
}

// What the type would have converted if it had read the record just as that was filled.
data Survey { has_old_section: Bool = false, first_supplied: Path? = none }

// Puts each supplied section in today's version, unless it's inside an old one that the file
// states.
fn update_supplied_versions<T: Json>(edit record: Value, file: Value) -> Survey
    fails json.Error | TooDeep {
  var survey = Survey {}
  if not format.layout<T, json.Format>.has_versions { return survey }
  layout.walk<T>(edit record, file, (here, visit) => {
    today = visit.level.version else return :go_inside
    if find_inside(here, :field(version_member)) == today { return :go_inside }
    if survey.first_supplied is none and find_supplied(here, visit.stated) is some(rest) {
      survey.first_supplied = visit.place + rest
    }

    // Today's layout says nothing of what's inside an old section.
    if visit.stated is not none {
      survey.has_old_section = true
      return :skip_inside
    }

    if edit here is :section(fields) { fields[version_member] = today }
    :go_inside
  })

  survey
}

// Finds a value that wasn't stated, which may be `here` itself. A version that a rule supplies
// doesn't count, since it's only read and never converted.
fn find_supplied(here: Value, stated: read Value?) -> Path? {
  if stated is none { return Path() }
  match here {
    :scalar(_) => {}
    :list(items) => for index, item in items {
      step = Step.item(index)
      if find_supplied(item, find_inside(stated, step)) is some(rest) { return [step] + rest }
    }
    :section(fields) => for name, field in fields {
      if name == version_member { continue }
      step = Step.field(name)
      if find_supplied(field, find_inside(stated, step)) is some(rest) { return [step] + rest }
    }
  }

  none
}
