// Why a walk of the tree finds just the kept values.

part of kept

spec fn is_kept_under(kept: Kept, step: Step, rest: [Step]) -> Bool {
  kept.parts.get(step) is some(part) and is_kept(part, rest)
}

proof fn added_to_part(before: Kept, after: Kept, steps: [Step]) {
  require if steps.size == 0 {
    after.is_whole
  } else {
    after.is_whole == before.is_whole
      and (every step: Step {
        step == steps[0] or identical(after.parts.get(step), before.parts.get(step))
      })
      and every rest: Place {
        is_kept_under(after, steps[0], rest.steps)
          == (is_kept_under(before, steps[0], rest.steps) or leads_to(steps[1..], rest.steps))
      }
  }

  claim every place: Place {
    is_kept(after, place.steps) == (is_kept(before, place.steps) or leads_to(steps, place.steps))
  } by {
    if steps.size > 0 and place.steps.size > 0 {
      rest = Place { steps: place.steps[1..] }
      prove leads_to(steps, place.steps)
        == (covers(steps[0], place.steps[0]) and leads_to(steps[1..], rest.steps))
    }
  }
}

spec fn is_needed_under(kept: Kept, step: Step, rest: [Step], here: Value) -> Bool {
  kept.parts.get(step) is some(part) and is_needed(part, rest, here)
}

// Takes one step down the tree.
proof fn needed_by_parts(kept: Kept, place: [Step], here: Value) {
  claim if kept.is_whole or kept.is_empty() { is_needed(kept, place, here) == kept.is_whole }
  claim if not kept.is_whole and place.size > 0 {
    is_needed(kept, place, here)
      == (is_needed_under(kept, place[0], place[1..], here)
        or is_needed_under(kept, wildcard(place[0]), place[1..], here))
  }

  root = Place { steps: [] }
  prove if kept.is_whole {
    is_kept(kept, place + root.steps) and at(here, root.steps) is not none
  }

  if not kept.is_whole and place.size > 0 {
    prove every rest: Place {
      is_kept(kept, place + rest.steps)
        == (is_kept_under(kept, place[0], place[1..] + rest.steps)
          or is_kept_under(kept, wildcard(place[0]), place[1..] + rest.steps))
    }
  }
}

// Takes one step down the value.
proof fn needed_by_children(kept: Kept, place: [Step], here: Value) {
  claim is_needed(kept, place, here)
    == (is_kept(kept, place)
      or any step: Step { is_needed(kept, place + [step], child(here, step)) })

  root = Place { steps: [] }
  prove if is_kept(kept, place) {
    is_kept(kept, place + root.steps) and at(here, root.steps) is not none
  }

  prove every step: Step {
    if is_needed(kept, place + [step], child(here, step)) { is_needed(kept, place, here) }
  } by {
    prove every rest: Place {
      if is_kept(kept, place + [step] + rest.steps)
          and at(child(here, step), rest.steps) is not none {
        is_needed(kept, place, here)
      }
    } by {
      longer = Place { steps: [step] + rest.steps }
      prove is_kept(kept, place + longer.steps) and at(here, longer.steps) is not none
    }
  }

  prove every rest: Place {
    if rest.steps.size > 0
        and is_kept(kept, place + rest.steps)
        and at(here, rest.steps) is not none {
      is_needed(kept, place + [rest.steps[0]], child(here, rest.steps[0]))
    }
  } by {
    shorter = Place { steps: rest.steps[1..] }
    prove place + [rest.steps[0]] + shorter.steps == place + rest.steps
    prove at(child(here, rest.steps[0]), shorter.steps) is not none
  }
}

pub proof fn has_kept_by_parts(kept: Kept, place: [Step], short: Value, whole: Value) {
  claim has_kept(kept, place, short, whole) == every step: Step {
    has_kept(kept, place + [step], child(short, step), child(whole, step))
  }

  if has_kept(kept, place, short, whole) {
    prove every step: Step {
      has_kept(kept, place + [step], child(short, step), child(whole, step))
    } by {
      prove every rest: Place {
        if is_kept(kept, place + [step] + rest.steps)
            and at(child(whole, step), rest.steps) is not none {
          at(child(short, step), rest.steps) is not none
        }
      } by {
        longer = Place { steps: [step] + rest.steps }
        prove is_kept(kept, place + longer.steps) and at(whole, longer.steps) is not none
        prove at(short, longer.steps) is not none
      }
    }
  } else {
    prove every rest: Place {
      if rest.steps.size > 0
          and is_kept(kept, place + rest.steps)
          and at(whole, rest.steps) is not none
          and at(short, rest.steps) is none {
        not has_kept(
          kept,
          place + [rest.steps[0]],
          child(short, rest.steps[0]),
          child(whole, rest.steps[0]),
        )
      }
    } by {
      shorter = Place { steps: rest.steps[1..] }
      prove place + [rest.steps[0]] + shorter.steps == place + rest.steps
      prove at(child(whole, rest.steps[0]), shorter.steps) is not none
      prove at(child(short, rest.steps[0]), shorter.steps) is none
    }
  }
}
