// Saving settings of the user's own type, with fields that are always kept.

import defaults { Rules, Unsavable, Value, constant, keep, rule }
import json { Json }
import ./helpers { saved }

data App is Json { version: Int, timeout: Int?, retries: Int, owner: Text? }

test "kept fields are saved, but a none that has no default is still left out" {
  rules = Rules.new(
    [rule("version", constant(3)), rule("timeout", constant(30)), rule("retries", constant(2))],
    [keep("version"), keep("timeout"), keep("owner")],
  )

  expect saved(rules, App { version: 3, timeout: 30, retries: 5, owner: none }).json()
    == `{"version":3,"timeout":30,"retries":5}`
  expect saved(rules, App { version: 3, timeout: none, retries: 2, owner: none }).json()
    == `{"version":3,"timeout":null}`
}

data Terse { version: Int = 3 }

Terse is Json { omits_defaults = true }

test "a kept field that omits_defaults leaves out is saved only if a rule gives it a value" {
  keeps = [keep("version")]
  expect saved(Rules.new([rule("version", constant(each(3, 4)))], keeps), Terse {}).json()
    == `{"version":3}`
  expect saved(Rules.new([], keeps), Terse {}).json() == `{}`
}

data Labeled is Json { labels: Map<Text, Text> }

test "keeping a key that a map lacks fails only if a rule supplies it" {
  settings = Labeled { labels: Map() }
  keeps = [keep("labels.team")]
  expect saved(Rules.new([], keeps), settings).json() == `{"labels":{}}`
  rules = Rules.new([rule("labels.team", constant("ops"))], keeps)
  expect rules.strip_settings(settings) fails Unsavable { path: "labels.team" }
}
