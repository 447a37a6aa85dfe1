// Which rules are refused as a circle, tried on random ones.

import defaults { BadRules }
import random
import ./model { ModelRule }
import ./samples { declare, draw_rules, written }

// Says whether these are declared paths that are a circle when they're written out for some names.
fn is_circle(rules: [ModelRule], targets: [Text]) -> Bool {
  if targets.is_empty() { return false }
  winners = model
    .write_out(rules, _ => model.entry_names)
    .filter(winner => rules.any(rule => rule.target == winner.declared))
  named = targets.map(target => winners.filter(winner => written(winner.declared) == target))
  named[0].any(start => {
    var reached: List<model.Written> = [start]
    for candidates in named[1..] + [[start]] {
      reached =
        candidates.filter(next => reached.any(last => model.waits_for(last.rule, next.rule)))
    }

    not reached.is_empty()
  })
}

test "rules are refused exactly when they have a circle, and one is named" (seed: u64) {
  var rng = random.new(seed)
  has_stars = each(false, true)
  for _ in 0..80 {
    drawn = draw_rules(edit rng, has_stars)
    expect declare(drawn.rules) succeeds
    for rules in drawn.circular {
      expect declare(rules) fails BadRules.cycle(targets) and is_circle(rules, targets)
    }
  }
}
