// Loading a type that converts the old versions of its sections.

import defaults { Rule, Rules, Value, constant, copy_of, rule }
import json { Json }
import ./helpers { filled, loaded, saved }

data RetryV1 is Json { delay: u32 }  // In seconds.
data Retry { delay: Int }            // In milliseconds.

Retry is Json {
  version = 2
  fn upgrade(take old: RetryV1) -> Retry { Retry { delay: Int(old.delay) * 1000 } }
}

data Client { retry: Retry }
data BackedUp { retry: Retry, backup: Retry }

Client is Json { is_saved = true }
BackedUp is Json { is_saved = true }

fn delay_rules(more_rules: [Rule] = []) -> Rules {
  Rules.new([rule("retry.delay", constant(500))] + more_rules)
}

// Also checks that the settings come back from saving.
fn load<T: Json + Owned + Equal>(rules: Rules, file: Str) -> T {
  settings = loaded<T>(rules, Value.parse(file))
  expect loaded<T>(rules, saved(rules, settings)) == settings
  settings
}

fn expect_refused<T: Json + Owned>(rules: Rules, file: Str, path: Str) {
  _ = loaded<T>(rules, Value.parse(file)) catch error {
    expect "{error}"
      == "this file has a section in an old version, so it has to state {path}, "
        + "whose default would be converted too"
    return
  }

  expect false
}

test "a default isn't converted" {
  usual = Client { retry: Retry { delay: 500 } }
  expect load<Client>(delay_rules(), each(`{}`, `{"retry":{"stet_version":2}}`)) == usual
  expect load<Client>(Rules.new([rule("retry", constant(usual.retry))]), `{}`) == usual
  expect filled(delay_rules(), `{}`) == `{"retry":{"delay":500}}`
}

test "a section that's stated in an old version is converted, and can't take a default" {
  expect load<Client>(delay_rules(), `{"retry":{"delay":2}}`).retry.delay == 2000
  expect load<Client>(delay_rules(), `{"retry":{"stet_version":2,"delay":700}}`).retry.delay == 700
  expect_refused<Client>(delay_rules(), `{"retry":{}}`, "retry.delay")
}

fn both(retry: Int, backup: Int) -> BackedUp {
  BackedUp { retry: Retry { delay: retry }, backup: Retry { delay: backup } }
}

test "a copy isn't converted, and a copy of an old section is refused" {
  rules = delay_rules([rule("backup", copy_of("retry"))])
  expect load<BackedUp>(rules, `{}`) == both(500, 500)
  expect load<BackedUp>(rules, `{"retry":{"stet_version":2,"delay":700}}`) == both(700, 700)
  expect load<BackedUp>(rules, `{"retry":{"delay":2},"backup":{"delay":3}}`) == both(2000, 3000)
  expect_refused<BackedUp>(rules, `{"retry":{"delay":2}}`, "backup")
}
