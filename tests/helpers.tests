import defaults { Rules, Value }

pub fn filled(rules: Rules, stated: Str) -> Text { rules.fill(Value.parse(stated)).record.json() }
