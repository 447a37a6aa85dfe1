import defaults { Rules, Value }

pub fn filled(rules: Rules, stated: Str) -> Text { rules.fill(Value.parse(stated)).record.json() }

// Also checks that the stripped record fills as the original does.
pub fn stripped(rules: Rules, text: Str) -> Text {
  record = Value.parse(text)
  short = rules.strip(record)
  expect rules.fill(short).record == rules.fill(record).record
  short.json()
}
