// Loading a type that converts the old versions of its sections.

import defaults { Rule, Rules, Value, constant, copy_of, rule }
import format { Flat }
import json { Json }
import ./helpers { filled, loaded, saved }

data RetryV1 is Json { delay: u32 }  // In seconds.
data Retry { delay: Int }            // In milliseconds.

Retry is Json {
  version = 2
  fn upgrade(take old: RetryV1) -> Retry { Retry { delay: Int(old.delay) * 1000 } }
}

data Client { retry: Retry }
data BackedUp { retry: Retry, backup: Retry }

Client is Json { is_saved = true }
BackedUp is Json { is_saved = true }

fn delay_rules(more_rules: [Rule] = []) -> Rules {
  Rules.new([rule("retry.delay", constant(500))] + more_rules)
}

// Also checks that the settings come back from saving.
fn load<T: Json + Owned + Equal>(rules: Rules, file: Str) -> T {
  settings = loaded<T>(rules, Value.parse(file))
  expect loaded<T>(rules, saved(rules, settings)) == settings
  settings
}

fn expect_refused<T: Json + Owned>(rules: Rules, file: Str, path: Str) {
  _ = loaded<T>(rules, Value.parse(file)) catch error {
    expect "{error}"
      == "this file has a section in an old version, so it has to state {path}, "
        + "whose default would be converted too"
    return
  }

  expect false
}

test "a default isn't converted" {
  usual = Client { retry: Retry { delay: 500 } }
  expect load<Client>(delay_rules(), each(`{}`, `{"retry":{"stet_version":2}}`)) == usual
  expect load<Client>(Rules.new([rule("retry", constant(usual.retry))]), `{}`) == usual
  expect filled(delay_rules(), `{}`) == `{"retry":{"delay":500}}`
}

test "a section that's stated in an old version is converted, and can't take a default" {
  expect load<Client>(delay_rules(), `{"retry":{"delay":2}}`).retry.delay == 2000
  expect load<Client>(delay_rules(), `{"retry":{"stet_version":2,"delay":700}}`).retry.delay == 700
  expect_refused<Client>(delay_rules(), `{"retry":{}}`, "retry.delay")
}

fn both(retry: Int, backup: Int) -> BackedUp {
  BackedUp { retry: Retry { delay: retry }, backup: Retry { delay: backup } }
}

test "a copy isn't converted, and a copy of an old section is refused" {
  rules = delay_rules([rule("backup", copy_of("retry"))])
  expect load<BackedUp>(rules, `{}`) == both(500, 500)
  expect load<BackedUp>(rules, `{"retry":{"stet_version":2,"delay":700}}`) == both(700, 700)
  expect load<BackedUp>(rules, `{"retry":{"delay":2},"backup":{"delay":3}}`) == both(2000, 3000)
  expect_refused<BackedUp>(rules, `{"retry":{"delay":2}}`, "backup")
}

data Unsaved<T: Json> is Json { held: T }
data Holder<T: Json> { held: T }

Holder<T: Json> is Json { is_saved = true }

// The default is written with no versions, as any type is that isn't saved.
fn expect_unconverted<T: Json + Owned + Equal + Copy>(held: T) {
  default = Value.of(Unsaved { held }).get("held") else panic("it was written")
  expect load<Holder<T>>(Rules.new([rule("held", constant(default))]), `{}`).held == held
}

type Named = one(Retry) | two(Int, Retry)
type Tagged = timed(Retry) | never_again
type Untagged = count(Int) | timed(Retry)
type Distinct = distinct Retry
type Hidden { retry: Retry }
data Flattened { client: Flat<Client>, others: Flat<Map<Text, Retry>> }

Tagged is Json { tag = :member("kind") }
Untagged is Json { tag = :untagged }

Hidden is StandIn {
  fn stand_in(self) -> Retry { @retry }
  fn from_stand_in(take retry: Retry) -> Hidden? { Hidden { retry } }
}

test "a default isn't converted, in whatever shape it's held" {
  retry = Retry { delay: 500 }
  named = Map<Text, Retry>.of_pairs([("a", retry)])
  expect_unconverted<List<List<Retry>>>([[retry], [retry, retry]])
  expect_unconverted(Set.of([retry]))
  expect_unconverted((0, retry))
  expect_unconverted(named)
  expect_unconverted(Map.of_pairs([(retry, retry)]))
  expect_unconverted<Box<Retry>?>(Box.of(retry))
  expect_unconverted(Frozen.of(retry))
  expect_unconverted(json.AsText(retry))
  expect_unconverted(Distinct(retry))
  expect_unconverted(Hidden { retry })
  expect_unconverted<List<Named>>([:one(retry), :two(0, retry)])
  expect_unconverted<List<Tagged>>([:timed(retry), :never_again])
  expect_unconverted<List<Untagged>>([:timed(retry), :count(1)])
  expect_unconverted(Flattened { client: Flat(Client { retry }), others: Flat(named) })
}
