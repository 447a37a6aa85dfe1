// Only what a file states in an old version is converted, tried on random rules and files.

import defaults { Unloadable, Unsavable, Value }
import format { Flat }
import json { Json }
import random { Rng }
import ./helpers { places }
import ./samples { declare, random_record, random_rules, written }
import ./model

// Any sample can be read as this type. Converting a section moves all that it has to `was_old`.
data SectionV1 is Json { all: Flat<Map<Text, Value>> }
data Section { a: Setting?, others: Flat<Map<Text, Setting?>>, was_old: Map<Text, Value>? }

Section is Json {
  version = 2
  fn upgrade(take old: SectionV1) -> Section {
    Section { a: none, others: Flat(Map<Text, Setting?>()), was_old: old.all.value }
  }
}

type Setting =
  | flag(Bool)
  | number(json.Number)
  | text(Text)
  | list(List<Setting?>)
  | section(Box<Section>)

Setting is Json {
  tag = :untagged
  is_saved = true
}

// Puts the sections in today's version, but leaves out about this percentage of them.
fn with_versions(edit rng: Rng, value: Value, old_percent: Int) -> Value {
  match value {
    :scalar(_) => value
    :list(items) => :list(items.map(item => with_versions(edit rng, item, old_percent)))
    :section(fields) => {
      var marked = Map<Text, Value>()
      for name, field in fields { marked[name] = with_versions(edit rng, field, old_percent) }
      if rng.below(100) >= old_percent { marked["stet_version"] = Value.of(2) }
      :section(marked)
    }
  }
}

fn old_sections(record: Value) -> List<List<Text>> {
  (places(record) + [[]]).filter(place => {
    model.look_up(record, place) is some(:section(fields)) and not fields.has("stet_version")
  })
}

test "no supplied value is converted, and only an old file is ever refused" (seed: u64) {
  var rng = random.new(seed)
  declared = random_rules(edit rng, has_stars: each(false, true))
  rules = declare(declared)
  for old_percent in [0, 10, 30, 100] {
    // A file that's complete, or nearly so, is likelier to load in an old version.
    var record = random_record(edit rng, declared)
    if old_percent > 0 and rng.below(2) == 0 { record = model.fill(declared, record) }
    file = with_versions(edit rng, record, old_percent)
    complete = model.fill(declared, file)
    converted = old_sections(complete)
    at_risk = places(complete).filter(place => {
      model.look_up(file, place) is none and converted.any(section => place.starts_with(section))
    })

    is_old = not old_sections(file).is_empty()
    settings = rules.load_settings<Setting>(file) catch Unloadable(error) {
      expect is_old and at_risk.map(written).has(error.path)
      continue
    }

    if is_old {
      expect at_risk.is_empty() and settings == complete.decode<Setting>()
    } else {
      expect not Value.of(settings).json().contains("was_old")
      expect settings == with_versions(edit rng, complete, 0).decode<Setting>()
    }

    to_save = rules.strip_settings(settings) catch Unsavable(_) { continue }
    expect rules.load_settings<Setting>(to_save) == settings
  }
}
