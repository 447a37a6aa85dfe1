// What has to hold when settings of the user's own type are saved, tried on random ones.

import defaults { Value }
import format { Flat }
import json { Json }
import random { Rng }
import ./helpers { saved }
import ./model { ModelRule }
import ./samples { declare, random_record, random_rules }

// Any sample can be read as this type. JSON leaves out `a` and `b` if they're none. The samples'
// third name is a key of the map, so there a null is written, and isn't the same as no key.
data Settings is Json { a: Setting?, b: Setting?, others: Flat<Map<Text, Setting?>> }

type Setting =
  | flag(Bool)
  | number(json.Number)
  | text(Text)
  | list(List<Setting?>)
  | section(Box<Settings>)

Setting is Json { tag = :untagged }

fn load(rules: [ModelRule], file: Value) -> Settings { model.fill(rules, file).decode<Settings>() }

// Turns some fields off, and removes some, which takes a key out of its map.
fn change(edit rng: Rng, edit here: Value) {
  match edit here {
    :scalar(_) => {}
    :list(items) => for edit item in items { change(edit rng, edit item) }
    :section(fields) => for name in fields.keys() {
      match rng.below(16) {
        0..=3 => fields[name] = :scalar(:null)
        4 => _ = fields.swap_remove(name)
        else => change(edit rng, edit fields[name])
      }
    }
  }
}

fn random_settings(edit rng: Rng, rules: [ModelRule]) -> Settings {
  var record = model.fill(rules, random_record(edit rng, rules))
  change(edit rng, edit record)
  record.decode<Settings>()
}

test "saved settings load as they were, or else saving fails" (seed: u64) {
  var rng = random.new(seed)
  declared = random_rules(edit rng)
  rules = declare(declared)
  for _ in 0..4 {
    settings = random_settings(edit rng, declared)
    file = saved(rules, settings) catch _ { continue }
    expect load(declared, file) == settings
  }
}
