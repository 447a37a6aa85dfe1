import defaults { Rules, Value, constant, copy_of, optional, rule }
import ./helpers { filled }

test "a copy sees its source's final value, whatever the order of the rules" {
  list = [rule("c", copy_of("b")), rule("b", copy_of("a")), rule("a", constant(1))]
  rules = Rules.new(each(list.reversed(), copy list[..]))
  expect filled(rules, `{}`) == `{"a":1,"b":1,"c":1}`
  expect filled(rules, `{"b":0}`) == `{"b":0,"a":1,"c":0}`
}

test "a copy of an absent field is absent, and a copy of null is null" {
  rules = Rules.new([rule("b", copy_of("tls.a")), optional("tls"), rule("tls.a", constant(1))])
  expect filled(rules, `{}`) == `{}`
  expect filled(rules, `{"tls":{"a":null}}`) == `{"tls":{"a":null},"b":null}`
}

test "a copy of a section has that section's defaults, and then gets its own" {
  rules = Rules.new([
    rule("backup.is_idle", constant(true)),
    rule("backup", copy_of("main")),
    rule("main.port", constant(1)),
  ])

  expect filled(rules, `{}`) == `{"main":{"port":1},"backup":{"port":1,"is_idle":true}}`
}

test "a copy waits for a default that supplies the section around its source" {
  rules = Rules.new([rule("b", copy_of("a.x")), rule("a", constant(Value.parse(`{"x":1}`)))])
  expect filled(rules, `{}`) == `{"a":{"x":1},"b":1}`
}

test "two sections may depend on each other's fields" {
  rules =
    Rules.new([rule("a.x", copy_of("b.x")), rule("b.y", copy_of("a.x")), rule("b.x", constant(1))])

  expect rules.fill(Value.parse(`{}`)).record == Value.parse(`{"a":{"x":1},"b":{"x":1,"y":1}}`)
}

test "an item copies from itself, from the item around it and from the top" {
  rules = Rules.new([
    rule("routes[].hops[].max", copy_of("routes[].hops[].ttl")),
    rule("routes[].hops[].ttl", copy_of("routes[].ttl")),
    rule("routes[].ttl", copy_of("ttl")),
  ])

  expect filled(rules, `{"ttl":1,"routes":[{"hops":[{}]},{"ttl":2,"hops":[{"ttl":3},{}]}]}`)
    == `{"ttl":1,"routes":[{"hops":[{"ttl":1,"max":1}],"ttl":1},`
      + `{"ttl":2,"hops":[{"ttl":3,"max":3},{"ttl":2,"max":2}]}]}`
}

test "a source may be in one item of a list" {
  rules = Rules.new([rule("main", copy_of("hosts[0].port")), rule("hosts[].port", constant(1))])
  expect filled(rules, `{"hosts":[{},{"port":2}]}`) == `{"hosts":[{"port":1},{"port":2}],"main":1}`
  expect filled(rules, `{"hosts":[]}`) == `{"hosts":[]}`
}

test "a source in a list that the target isn't in is refused" {
  expect Rules.new([rule("a", copy_of("b[].c"))]) fails :unrelated_list("a", "b[].c")
  expect Rules.new([rule("a[].c", copy_of("b[].c"))]) fails :unrelated_list("a[].c", "b[].c")
  expect Rules.new([rule("a[].c", copy_of("a[].b[]"))]) fails :unrelated_list("a[].c", "a[].b[]")
}

test "defaults that depend on themselves are refused" {
  expect Rules.new([rule("a", copy_of("a"))]) fails :cycle(["a"])
  expect Rules.new([rule("a", copy_of("a.b"))]) fails :cycle(["a"])
  expect Rules.new([rule("a.b", copy_of("a"))]) fails :cycle(["a.b"])
  expect Rules.new([rule("a[].b", copy_of("a[0].b"))]) fails :cycle(["a[].b"])
  expect Rules.new([
    rule("x", copy_of("a")),
    rule("a", copy_of("b")),
    rule("b", copy_of("a")),
  ]) fails :cycle(["a", "b"])
}

test "each refusal names the paths at fault" {
  expect "{defaults.BadRules.cycle(["a", "b"])}" == "these defaults depend on themselves: a, b"
  expect "{defaults.BadRules.duplicate("a")}" == "a has more than one rule"
  expect "{defaults.BadRules.bad_target("a[]")}".starts_with("a[] can't have a rule")
  expect "{defaults.BadRules.unrelated_list("a", "b[]")}".starts_with("a reads b[], but")
}

test "in a list of lists, each [] means the item that's being filled at that level" {
  rules = Rules.new([rule("grid[][].x", copy_of("grid[][1].y")), rule("z", copy_of("grid[1][2]"))])
  expect filled(rules, `{"grid":[[{},{"y":1}],[{},{"y":2},3],{}]}`)
    == `{"grid":[[{"x":1},{"y":1,"x":1}],[{"x":2},{"y":2,"x":2},3],{}],"z":3}`
}
