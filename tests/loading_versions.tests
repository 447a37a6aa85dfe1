// Loading a type that converts the old versions of its sections.

import defaults { Rule, Rules, Unloadable, Value, constant, copy_of, rule }
import format { Flat }
import json { Json }
import ./helpers { filled, saved }

data RetryV1 is Json { delay: u32 }  // In seconds.
data Retry { delay: Int }            // In milliseconds.

Retry is Json {
  version = 2
  fn upgrade(take old: RetryV1) -> Retry { Retry { delay: Int(old.delay) * 1000 } }
}

data Client { retry: Retry }
data BackedUp { retry: Retry, backup: Retry }

Client is Json { is_saved = true }
BackedUp is Json { is_saved = true }

fn delay_rules(more_rules: [Rule] = []) -> Rules {
  Rules.new([rule("retry.delay", constant(500))] + more_rules)
}

// Also checks that the settings come back from saving.
fn load<T: Json + Owned + Equal>(rules: Rules, file: Str) -> T {
  settings = rules.load_settings<T>(Value.parse(file))
  _ = saved(rules, settings)
  settings
}

fn expect_refused<T: Json + Owned>(rules: Rules, file: Str, path: Str) {
  message = "this file has a section in an old version, so it has to state {path}, "
    + "whose default would be converted too"
  expect rules.load_settings<T>(Value.parse(file)) fails Unloadable(error)
    and error.path == path
    and "{error}" == message
}

test "a default isn't converted" {
  usual = Client { retry: Retry { delay: 500 } }
  expect load<Client>(delay_rules(), each(`{}`, `{"retry":{"stet_version":2}}`)) == usual
  expect load<Client>(Rules.new([rule("retry", constant(usual.retry))]), `{}`) == usual
  expect filled(delay_rules(), `{}`) == `{"retry":{"delay":500}}`
}

test "a section that's stated in an old version is converted, and can't take a default" {
  expect load<Client>(delay_rules(), `{"retry":{"delay":2}}`).retry.delay == 2000
  expect load<Client>(delay_rules(), `{"retry":{"stet_version":2,"delay":700}}`).retry.delay == 700
  expect_refused<Client>(delay_rules(), `{"retry":{}}`, "retry.delay")
}

fn both(retry: Int, backup: Int) -> BackedUp {
  BackedUp { retry: Retry { delay: retry }, backup: Retry { delay: backup } }
}

test "a copy isn't converted, and a copy of an old section is refused" {
  rules = delay_rules([rule("backup", copy_of("retry"))])
  expect load<BackedUp>(rules, `{}`) == both(500, 500)
  expect load<BackedUp>(rules, `{"retry":{"stet_version":2,"delay":700}}`) == both(700, 700)
  expect load<BackedUp>(rules, `{"retry":{"delay":2},"backup":{"delay":3}}`) == both(2000, 3000)
  expect_refused<BackedUp>(rules, `{"retry":{"delay":2}}`, "backup")
}

test "an old file may take the defaults that aren't converted, and no others" {
  rules = delay_rules([rule("backup.delay", constant(600))])
  expect load<BackedUp>(rules, `{"retry":{"delay":2},"backup":{"stet_version":2}}`)
    == both(2000, 600)
  expect_refused<BackedUp>(rules, `{"retry":{"delay":2}}`, "backup")
}

test "a section that's stated with just today's version doesn't take its own default" {
  rules = delay_rules([rule("backup", copy_of("retry"))])
  file = `{"retry":{"delay":2},"backup":{"stet_version":2}}`
  expect load<BackedUp>(rules, file) fails json.Error(error)
    and "{error}" == `"backup.delay": is needed`
}

data Waiting { retry: Retry, wait: Int }

Waiting is Json { is_saved = true }

test "a copy of an old value, in a field that isn't converted, keeps the old unit" {
  rules = delay_rules([rule("wait", copy_of("retry.delay"))])
  expect load<Waiting>(rules, `{}`) == Waiting { retry: Retry { delay: 500 }, wait: 500 }

  settings = load<Waiting>(rules, `{"retry":{"delay":2}}`)
  expect settings == Waiting { retry: Retry { delay: 2000 }, wait: 2 }
  expect saved(rules, settings) == Value.parse(`{"retry":{"stet_version":2,"delay":2000},"wait":2}`)
}

data Tries { tries: List<Retry> }

Tries is Json { is_saved = true }

test "each item of a list is in its own version" {
  rules = Rules.new([rule("tries[].delay", constant(500))])
  settings = load<Tries>(rules, `{"tries":[{"delay":2},{"stet_version":2}]}`)
  expect settings.tries == [Retry { delay: 2000 }, Retry { delay: 500 }]
  expect saved(rules, settings)
    == Value.parse(`{"tries":[{"stet_version":2,"delay":2000},{"stet_version":2}]}`)
  expect_refused<Tries>(rules, `{"tries":[{"delay":2},{}]}`, "tries[1].delay")
}

test "a mistake in an old file is reported before the default that it may have brought" {
  (fields, message) = each(
    (`{"dealy":2}`, `"retry.dealy": isn't allowed here. Did you mean delay?`),
    (`{"stet_version":3}`, `"retry.stet_version": isn't a version that can be read here`),
  )
  expect load<Client>(delay_rules(), `{"retry":` + fields + `}`) fails json.Error(error)
    and "{error}" == message
}

test "a default that the old version can't read is refused as any other is" {
  rules = Rules.new([rule("retry.delay", constant(-1))])
  expect_refused<Client>(rules, `{"retry":{}}`, "retry.delay")
}

// This is a third version of Retry, in microseconds.
data Pause { delay: Int }
data Pauses { retry: Retry, pause: Pause }

Pauses is Json { is_saved = true }

Pause is Json {
  version = 3
  fn upgrade(take old: Retry) -> Pause { Pause { delay: old.delay * 1000 } }
}

test "a supplied section is in today's version, whichever came with it" {
  rules = delay_rules([rule("pause", copy_of("retry"))])
  expect load<Pauses>(rules, `{"retry":{"stet_version":2,"delay":7}}`).pause.delay == 7
}

test "a rule can give a stated section its version" {
  rules =
    delay_rules([rule("retry.stet_version", constant(2)), rule("pause.stet_version", constant(2))])
  expect load<Pauses>(rules, `{"retry":{},"pause":{"delay":7}}`)
    == Pauses { retry: Retry { delay: 500 }, pause: Pause { delay: 7000 } }
}

data OuterV1 is Json { retry: Retry }
data Outer { retry: Retry }

Outer is Json {
  is_saved = true
  version = 2
  fn upgrade(take old: OuterV1) -> Outer { Outer { retry: Retry { delay: old.retry.delay + 1 } } }
}

test "the whole file can be an old section, and all that's in one is converted" {
  expect load<Outer>(delay_rules(), `{"stet_version":2}`).retry.delay == 500
  expect load<Outer>(delay_rules(), `{"retry":{"delay":2}}`).retry.delay == 2001
  expect_refused<Outer>(delay_rules(), `{}`, "retry")
  expect_refused<Outer>(delay_rules(), `{"retry":{"stet_version":2}}`, "retry.delay")
}

data Unsaved<T: Json> is Json { held: T }
data Holder<T: Json> { held: T }

Holder<T: Json> is Json { is_saved = true }

test "a type that isn't saved has no old versions" {
  rules = Rules.new([rule("held.delay", constant(500))])
  expect load<Unsaved<Retry>>(rules, each(`{}`, `{"held":{}}`)).held.delay == 500
}

// The default is written with no versions, as any type is that isn't saved.
fn expect_unconverted<T: Json + Owned + Equal + Copy>(held: T) {
  default = Value.of(Unsaved { held }).get("held") else panic("it was written")
  expect load<Holder<T>>(Rules.new([rule("held", constant(default))]), `{}`).held == held
}

type Named = one(Retry) | two(Int, Retry)
type Tagged = timed(Retry) | never_again
type Untagged = count(Int) | timed(Retry)
type Distinct = distinct Retry
type Hidden { retry: Retry }
data Flattened { client: Flat<Client>, others: Flat<Map<Text, Retry>> }

Tagged is Json { tag = :member("kind") }
Untagged is Json { tag = :untagged }

Hidden is StandIn {
  fn stand_in(self) -> Retry { @retry }
  fn from_stand_in(take retry: Retry) -> Hidden? { Hidden { retry } }
}

test "a default isn't converted, in whatever shape it's held" {
  retry = Retry { delay: 500 }
  named = Map<Text, Retry>.of_pairs([("a", retry)])
  expect_unconverted<List<List<Retry>>>([[retry], [retry, retry]])
  expect_unconverted(Set.of([retry]))
  expect_unconverted((0, retry))
  expect_unconverted(named)
  expect_unconverted(Map.of_pairs([(retry, retry)]))
  expect_unconverted<Box<Retry>?>(Box.of(retry))
  expect_unconverted(Frozen.of(retry))
  expect_unconverted(json.AsText(retry))
  expect_unconverted(Distinct(retry))
  expect_unconverted(Hidden { retry })
  expect_unconverted<List<Named>>([:one(retry), :two(0, retry)])
  expect_unconverted<List<Tagged>>([:timed(retry), :never_again])
  expect_unconverted<List<Untagged>>([:timed(retry), :count(1)])
  expect_unconverted(Flattened { client: Flat(Client { retry }), others: Flat(named) })
}

data Nest { inner: Box<Nest>?, retry: Retry? }

Nest is Json { is_saved = true }

fn load_nested(levels: Int) -> Nest {
  var file = Value.section(Map())
  for _ in 1..levels { file = :section(Map.of_pairs([("inner", file)])) }
  Rules.new([]).load_settings<Nest>(file)
}

test "a record that was built too deep to read is refused" {
  expect load_nested(256) succeeds
  expect load_nested(257) fails TooDeep {}
}
