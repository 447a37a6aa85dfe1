// A none is found in whatever shape its type is written.

import defaults { Rules, Unsavable, Value, constant, rule }
import format { Flat }
import json { Json }
import ./helpers { saved }

data Limit is Json { most: Int? }
data Holder<T: Json> is Json { held: T }

const off = Limit { most: none }

// Saves the value as the field `held`, with a default for the target.
fn saved_with<T: Json + Owned + Equal + Copy>(target: Str, held: T) -> Text {
  saved(Rules.new([rule(target, constant(1))]), Holder { held }).json()
}

test "in a collection" {
  expect saved_with("held[][].most", [[off]]) == `{"held":[[{"most":null}]]}`
  expect saved_with("held[].most", Set.of([off])) == `{"held":[{"most":null}]}`
  expect saved_with("held[].most", (0, off)) == `{"held":[0,{"most":null}]}`
  expect saved_with("held.a.most", Map<Text, Limit>.of_pairs([("a", off)]))
    == `{"held":{"a":{"most":null}}}`
  expect saved_with("held[][].most", Map.of_pairs([(0, off)])) == `{"held":[[0,{"most":null}]]}`
}

type Quota = distinct Limit
type Hidden { limit: Limit }

Hidden is StandIn {
  fn stand_in(self) -> Limit { @limit }
  fn from_stand_in(take limit: Limit) -> Hidden? { Hidden { limit } }
}

test "in a type that's written as another" {
  expected = `{"held":{"most":null}}`
  expect saved_with("held.most", Box.of(off)) == expected
  expect saved_with("held.most", Frozen.of(off)) == expected
  expect saved_with("held.most", Quota(off)) == expected
  expect saved_with("held.most", Hidden { limit: off }) == expected
}

type Renamed { keep_days: Int?, most: Int? }

Renamed is Json {
  casing = :camel
  most as "max"
}

test "in a private field that's written under another name" {
  renamed = Renamed { keep_days: none, most: none }
  expect saved_with("held.keepDays", renamed) == `{"held":{"keepDays":null}}`
  expect saved_with("held.max", renamed) == `{"held":{"max":null}}`
}

data Empty {}

type Named = one(Limit) | two(Int, Limit)
type Tagged = limited(Limit) | free(Empty)

Tagged is Json { tag = :member("kind") }

test "in the case that a variant has, and no other" {
  expect saved_with("held.one.most", Named.one(off)) == `{"held":{"one":{"most":null}}}`
  expect saved_with("held.two[].most", Named.two(0, off)) == `{"held":{"two":[0,{"most":null}]}}`
  expect saved_with("held.most", Tagged.limited(off)) == `{"held":{"kind":"limited","most":null}}`
  expect saved_with("held.most", Tagged.free(Empty {})) fails Unsavable { path: "held.most" }
}

data Flattened { limit: Flat<Limit>, own: Empty, others: Flat<Map<Text, Limit>> }

test "in what's flattened into a record" {
  flattened = Flattened {
    limit: Flat(off),
    own: Empty {},
    others: Flat(Map.of_pairs([("a", off)])),
  }

  expect saved_with("held.most", flattened) == `{"held":{"own":{},"a":{},"most":null}}`
  expect saved_with("held.a.most", flattened) == `{"held":{"own":{},"a":{"most":null}}}`
  expect saved_with("held.own.most", flattened) fails Unsavable { path: "held.own.most" }
}

data Chain is Json { next: Box<Chain>? }

test "as deep as JSON is read" {
  var chain = Chain { next: none }
  for _ in 0..99 { chain = Chain { next: Box.of(chain) } }
  rules = Rules.new([rule("next.".repeat(99) + "next", constant(1))])
  expect saved(rules, chain).json() == `{"next":`.repeat(100) + "null" + "}".repeat(100)
}
