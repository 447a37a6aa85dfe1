// Strips settings of the user's own type, and checks that what's left loads as the same settings.

import json { Json }
import ./bounds { Bounds }
import ./fill
import ./kept { Kept }
import ./meaning
import ./path
import ./plan { Plan }
import ./search { Stripped }
import ./strip
import ./value { Value }
import ./wanted { Wanted }

// The path is that of a field which wouldn't be read back as it is.
pub data Unsavable { path: Text }

pub Unsavable is Shown {
  fn text(self) -> Text {
    "these settings can't be saved, since {@path} wouldn't load as it is now"
  }
}

pub fn strip_settings<T: Json + Owned>(plan: Plan, kept: Kept, settings: T) -> Value
    fails Unsavable | json.Error | TooDeep {
  claim if succeeds {
    stripped_plainly(plan, settings) returns plain
      and meaning.is_minimal(plan, kept, result, plain.complete)
  }

  // Kept fields have no say in which nones are nulls, so the file fills as it would without them.
  Stripped { written, complete, short } = stripped_plainly(plan, settings)
  saved = if kept.is_empty() { short } else { strip.strip(plan, kept, complete) }

  // A type's own code may read its JSON in any way, so only loading it shows what was saved.
  refuse_mismatch(Bounds.exactly(written), Value.of(fill.fill(plan, saved).decode<T>()))
  saved
}

// Strips the settings as if no field were kept.
pub fn stripped_plainly<T: Json + Owned>(plan: Plan, settings: T) -> Stripped
    fails Unsavable | json.Error | TooDeep {
  wanted = Wanted.of(settings)
  record = wanted.completed(plan, wanted.written)
  refuse_mismatch(wanted.bounds(), record)
  search.shortest(plan, wanted, record)
}

fn refuse_mismatch(bounds: Bounds, found: Value) fails Unsavable {
  bounds.for_each_mismatch(found, place => fail Unsavable { path: path.format(place) })
}
