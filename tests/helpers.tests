import defaults { Rules, Value }
import json { Json }

pub fn filled(rules: Rules, stated: Str) -> Text { rules.fill(Value.parse(stated)).record.json() }

// Also checks that the stripped record fills as the original does.
pub fn stripped(rules: Rules, text: Str) -> Text {
  record = Value.parse(text)
  short = rules.strip(record)
  expect rules.fill(short).record == rules.fill(record).record
  short.json()
}

// Strips settings for saving, in the way that README.md and the demo do.
pub fn saved<T: Json + Owned>(rules: Rules, settings: T) -> Value {
  rules.strip(Value.of(settings))
}
