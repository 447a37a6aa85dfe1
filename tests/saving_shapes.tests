// What a type leaves out of its JSON is found, in whatever shape that's written.

import defaults { Rules, Unsavable, Value, constant, rule }
import format { Flat }
import json { Json }
import time
import ./helpers { loaded, saved }

data Limit is Json { most: Int? }
data Holder<T: Json> is Json { held: T }

const off = Limit { most: none }

// Saves the value as the field `held`, with a default for the target.
fn saved_with<T: Json + Owned + Equal + Copy>(target: Str, held: T) -> Text {
  saved(Rules.new([rule(target, constant(1))]), Holder { held }).json()
}

test "in a collection" {
  expect saved_with("held[][].most", [[off]]) == `{"held":[[{"most":null}]]}`
  expect saved_with("held[].most", Set.of([off])) == `{"held":[{"most":null}]}`
  expect saved_with("held[].most", (0, off)) == `{"held":[0,{"most":null}]}`
  expect saved_with("held.a.most", Map<Text, Limit>.of_pairs([("a", off)]))
    == `{"held":{"a":{"most":null}}}`
  expect saved_with("held[][].most", Map.of_pairs([(0, off)])) == `{"held":[[0,{"most":null}]]}`
}

type Quota = distinct Limit
type Hidden { limit: Limit }

Hidden is StandIn {
  fn stand_in(self) -> Limit { @limit }
  fn from_stand_in(take limit: Limit) -> Hidden? { Hidden { limit } }
}

test "in a type that's written as another" {
  expected = `{"held":{"most":null}}`
  expect saved_with("held.most", Box.of(off)) == expected
  expect saved_with("held.most", Frozen.of(off)) == expected
  expect saved_with("held.most", Quota(off)) == expected
  expect saved_with("held.most", Hidden { limit: off }) == expected
}

type Renamed { keep_days: Int?, most: Int? }

Renamed is Json {
  casing = :camel
  most as "max"
}

test "in a private field that's written under another name" {
  renamed = Renamed { keep_days: none, most: none }
  expect saved_with("held.keepDays", renamed) == `{"held":{"keepDays":null}}`
  expect saved_with("held.max", renamed) == `{"held":{"max":null}}`
}

data Empty {}

type Named = one(Limit) | two(Int, Limit)
type Tagged = limited(Limit) | free(Empty)

Tagged is Json { tag = :member("kind") }

test "in the case that a variant has, and no other" {
  expect saved_with("held.one.most", Named.one(off)) == `{"held":{"one":{"most":null}}}`
  expect saved_with("held.two[].most", Named.two(0, off)) == `{"held":{"two":[0,{"most":null}]}}`
  expect saved_with("held.most", Tagged.limited(off)) == `{"held":{"kind":"limited","most":null}}`
  expect saved_with("held.most", Tagged.free(Empty {})) fails Unsavable { path: "held.most" }
}

data Flattened { limit: Flat<Limit>, own: Empty, others: Flat<Map<Text, Limit>> }

test "in what's flattened into a record" {
  flattened = Flattened {
    limit: Flat(off),
    own: Empty {},
    others: Flat(Map.of_pairs([("a", off)])),
  }

  expect saved_with("held.most", flattened) == `{"held":{"own":{},"a":{},"most":null}}`
  expect saved_with("held.a.most", flattened) == `{"held":{"own":{},"a":{"most":null}}}`
  expect saved_with("held.own.most", flattened) fails Unsavable { path: "held.own.most" }
}

data Chain is Json { next: Box<Chain>? }

test "as deep as JSON is read" {
  var chain = Chain { next: none }
  for _ in 0..99 { chain = Chain { next: Box.of(chain) } }
  rules = Rules.new([rule("next.".repeat(99) + "next", constant(1))])
  expect saved(rules, chain).json() == `{"next":`.repeat(100) + "null" + "}".repeat(100)
}

type Usd = Decimal(2)
type Speed = fast | slow
type Names = List<Text> where it.size <= 9

data Terse {
  flag: Bool = true,
  count: Size = 3,
  id: u64 = 4,
  big: i128 = 5,
  share: F32 = 0.1,
  name: Text = "x",
  speed: Speed = :slow,
  price: Usd = 1.5,
  wait: time.Seconds = 2s,
  pause: time.Milliseconds = 2s,
  start: Moment = Moment.from_ms(0),
  names: Names = [],
  ports: Set<Int> = Set(),
  labels: Map<Text, Int> = Map(),
  pairs: Map<Int, Int> = Map(),
  key: List<u8> = [],
}

Terse is Json { omits_defaults = true }

test "a field that omits_defaults leaves out is saved only if filling would change it" {
  whole = Value.parse(
    `{"flag":true,"count":3,"id":4,"big":"5","share":0.1,"name":"x","speed":"slow","price":1.50,`
      + `"wait":2,"pause":2000,"start":"1970-01-01T00:00:00.000Z",`
      + `"names":[],"ports":[],"labels":{},"pairs":[],"key":""}`
  )
  :section(fields) = whole else panic("it's a section")
  expect Value.of(Terse {}).json() == `{}`
  expect saved(Rules.new([]), Terse {}).json() == `{}`
  expect saved(Rules.new(fields.map((name, field) => rule(name, constant(field)))), Terse {}).json()
    == `{}`
  expect saved(Rules.new(fields.map((name, _) => rule(name, constant(7)))), Terse {}) == whole
  expect saved(Rules.new([rule("labels.a", constant(1))]), Terse {}) fails Unsavable {
    path: "labels.a",
  }
}

data Pooled is Json { pools: Pools }
type Pools = preset(Preset) | custom(Map<Text, Pool>)
type Preset = small | large
data Pool { timeout: Int? }

Pools is Json { tag = :untagged }

fn saved_again<T: Json + Owned + Equal>(target: Str, file: Str) -> Text {
  rules = Rules.new([rule(target, constant(30))])
  saved(rules, loaded<T>(rules, Value.parse(file))).json()
}

test "in an entry that's named as a word of another untagged case is" {
  file = each(`{"pools":{"large":{"timeout":null}}}`, `{"pools":"large"}`)
  expect saved_again<Pooled>("pools.*.timeout", file) == file
  expect saved_again<Pooled>("pools.*.timeout", `{"pools":{"large":{"timeout":30}}}`)
    == `{"pools":{"large":{}}}`
}

data Logged<T: Json> is Json { log: T }
type SectionFirst = detailed(Sinks) | simple(Sink)
type WordFirst = simple(Sink) | detailed(Sinks)
data Sinks { file: Pool }
type Sink = file | console

SectionFirst is Json { tag = :untagged }
WordFirst is Json { tag = :untagged }

test "in a field that's named as a word of another untagged case is, in either order" {
  file = `{"log":{"file":{"timeout":null}}}`
  expect saved_again<Logged<WordFirst>>("log.file.timeout", file) == file
  expect saved_again<Logged<SectionFirst>>("log.file.timeout", file) == file
}

type Either<A: Json, B: Json> = first(A) | second(B)

Either<A: Json, B: Json> is Json { tag = :untagged }

fn outcome<T: Json + Owned + Equal + Copy>(target: Str, held: T) -> Text {
  saved_with(target, held) catch Unsavable(error) { "{error}" }
}

fn expect_alike_beside<Other: Json + Owned + Equal + Copy, T: Json + Owned + Equal + Copy>(
  target: Str,
  held: T,
) {
  alone = outcome(target, held)
  expect outcome(target, Either<T, Other>.first(held)) == alone
  expect outcome(target, Either<Other, T>.second(held)) == alone
}

// These words are all the names that the sections below have.
type Word = file | timeout | most | one | two | kind | limited | own | a

fn expect_section_alike<T: Json + Owned + Equal + Copy>(held: T) {
  target = each("held.most", "held.*.most", "held.*.timeout", "held.*[].most")
  expect_alike_beside<Word, T>(target, held)
  expect_alike_beside<List<Pool>, T>(target, held)
  expect_alike_beside<(Int, Pool), T>(target, held)
  expect_alike_beside<T, List<Limit>>("held[].most", [off])
}

test "an untagged case is saved as its value is alone, whatever the other case and their order" {
  match each(0..6) {
    0 => expect_section_alike(Sinks { file: Pool { timeout: none } })
    1 => expect_section_alike(Map<Text, Limit>.of(Word.all, word => (word.name, off)))
    2 => expect_section_alike(each(Named.one(off), Named.two(0, off)))
    3 => expect_section_alike(Tagged.limited(off))
    4 => expect_section_alike(Hidden { limit: off })
    else => expect_section_alike(Flattened {
      limit: Flat(off),
      own: Empty {},
      others: Flat(Map.of_pairs([("a", off)])),
    })
  }
}
