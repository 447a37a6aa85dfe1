// Fields that stripping always keeps.

import defaults { BadPath, BadRules, Rules, constant, keep, optional, rule }

test "a kept path is refused where a rule's would be, and the refusal gives it" {
  target = each("routes[0].timeout", "routes[]", "services.*")
  expect Rules.new([], [keep("version"), keep(target)]) fails BadRules.bad_target(_)
  _ = Rules.new([], [keep("version"), keep(target)]) catch BadRules.bad_target(refused) {
    expect refused == target
    return
  }
}

expect keep("log..level") fails BadPath { path: "log..level", .. }

test "a kept path may repeat, and may have a rule too" {
  _ = Rules.new([rule("a", constant(1)), optional("b")], [keep("a"), keep("b"), keep("a")])
}
