import defaults {
  BadOperand, Condition, Rules, Value, at_least, choose, constant, copy_of, equals, has_items,
  is_set, optional, rule, when,
}
import ./helpers { filled }

// Says which of these values of the field x meet the condition.
fn accepted(condition: Condition, values: [Str]) -> Text {
  rules = Rules.new([rule("yes", when(condition, constant(true)))])
  expect filled(rules, `{}`) == `{}`
  values.filter(value => filled(rules, `{"x":` + value + `}`).contains("yes")).join(" ")
}

const samples: List<Str> = [
  "null",
  "false",
  "0",
  "-0.0",
  "2.5",
  "10",
  `""`,
  `"0"`,
  "[]",
  "[0]",
  `{}`,
]

test "each condition accepts just its own values, and never an absent field" {
  expect accepted(is_set("x"), samples) == `false 0 -0.0 2.5 10 "" "0" [] [0] {}`
  expect accepted(equals("x", 0), samples) == "0 -0.0"
  expect accepted(equals("x", "0"), samples) == `"0"`
  expect accepted(equals("x", false), samples) == "false"
  expect accepted(equals("x", Value.parse("null")), samples) == "null"
  expect accepted(at_least("x", 2.5), samples) == "2.5 10"
  expect accepted(has_items("x"), samples) == "[0]"
}

test "large numbers are compared exactly" {
  values = ["9007199254740992", "9007199254740993", "1e400"]
  expect accepted(equals("x", 9007199254740993), values) == "9007199254740993"
  expect accepted(at_least("x", 9007199254740993), values) == "9007199254740993 1e400"
}

test "a number that's too large to compare meets no bound, and equals only its own spelling" {
  huge = "1e1000000000000000"
  values = [huge, "1E1000000000000000", "10e999999999999999", "1"]
  expect accepted(at_least("x", 1), [huge]) == ""
  expect accepted(at_least("x", Value.parse(huge)), values) == ""
  expect accepted(equals("x", Value.parse(huge)), values) == huge
  expect accepted(equals("x", 1), values) == "1"
}

test "a choice takes its first matching case, and sees defaults as well as stated values" {
  cases = [("dev", constant("debug")), ("test", copy_of("mode")), ("dev", constant("never"))]
  rules = Rules.new([
    rule("level", choose("mode", cases, otherwise: constant("warn"))),
    rule("mode", constant("dev")),
  ])

  expect filled(rules, `{}`) == `{"mode":"dev","level":"debug"}`
  expect filled(rules, `{"mode":"test"}`) == `{"mode":"test","level":"test"}`
  expect filled(rules, `{"mode":""}`) == `{"mode":"","level":"warn"}`
}

test "a case that gives nothing doesn't fall through to the next" {
  rules = Rules.new([rule("a", when(is_set("b"), copy_of("c"), constant(1)))])
  expect filled(rules, `{"b":0}`) == `{"b":0}`
}

test "each item of a list makes its own choice" {
  rules = Rules.new([rule("a[].port", when(is_set("a[].tls"), constant(443), constant(80)))])
  expect filled(rules, `{"a":[{},{"tls":1}]}`) == `{"a":[{"port":80},{"tls":1,"port":443}]}`
}

test "a section's field may depend on a choice that asks about that section" {
  rules = Rules.new([
    rule("tls.port", copy_of("port")),
    rule("port", when(is_set("tls"), constant(443), constant(80))),
    optional("tls"),
  ])

  expect filled(rules, `{}`) == `{"port":80}`
  expect filled(rules, `{"tls":{}}`) == `{"tls":{"port":443},"port":443}`
}

test "a section may exist only by a choice" {
  rules = Rules.new([
    rule("cache.size", constant(9)),
    rule("cache", when(at_least("workers", 2), constant(Value.parse(`{}`)))),
  ])

  expect filled(rules, `{"workers":1}`) == `{"workers":1}`
  expect filled(rules, `{"workers":2}`) == `{"workers":2,"cache":{"size":9}}`
}

test "every part of a choice is checked for cycles and for unrelated lists" {
  source = each("a", "b[]")
  choice = each(
    when(is_set(source), constant(1)),
    when(is_set("c"), copy_of(source)),
    when(is_set("c"), constant(1), copy_of(source)),
  )

  if source == "a" {
    expect Rules.new([rule("a", choice)]) fails :cycle(["a"])
  } else {
    expect Rules.new([rule("a", choice)]) fails :unrelated_list("a", "b[]")
  }
}

test "a condition that could never hold is refused" {
  expect equals("x", [1]) fails BadOperand.not_a_scalar("x")
  expect at_least("x", "1") fails BadOperand.not_a_number("x")
  expect at_least("x", F64.infinity()) fails BadOperand.not_a_number("x")
  expect "{BadOperand.not_a_scalar("x")}" == "x can't be compared with a list or a section"
  expect "{BadOperand.not_a_number("x")}" == "the bound for x isn't a finite number"
}
