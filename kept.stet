// The fields that stripping always keeps.

import ./meaning { Place }
import ./path { Path, Step, covers }
import ./value { Value, at, child }

part proofs/kept

pub data Keep { target: Path }

// The kept paths, as a tree. No path beats another, so a * isn't written out for the names beside
// it, as it is in an outline. A lookup goes down both branches instead.
pub type Kept { is_whole: Bool, parts: Map<Step, Kept> }

pub const nothing: Kept = Kept { is_whole: false, parts: Map() }

pub fn Kept.new(keeps: [Keep]) -> Kept {
  claim is_tree_of(result, keeps)
  claim if keeps.is_empty() { result.is_empty() }

  var kept = nothing
  for keep in keeps { kept.add(keep.target) }

  kept
}

fn Kept.add(edit self, steps: [Step]) {
  claim every place: Place {
    is_kept(self, place.steps) == (is_kept(old self, place.steps) or leads_to(steps, place.steps))
  }

  decreases steps.size

  if steps.is_empty() {
    @is_whole = true
  } else {
    // allow(deep-input): the path is declared with the rules, so the program sets its depth.
    @parts.get_or_insert(steps[0], copy nothing).add(steps[1..])
  }

  proof added_to_part(old self, self, steps)
}

pub fn Kept.is_empty(self) -> Bool { not @is_whole and @parts.is_empty() }

// Says whether `here`, the value at `place`, is a kept field, is inside one or holds one.
pub fn Kept.needs(self, place: [Step], here: Value) -> Bool {
  claim result == is_needed(self, place, here)
  decreases place.size

  proof needed_by_parts(self, place, here)
  if place.is_empty() or @parts.is_empty() or @is_whole { return @is_found_in(here) }
  for step in [place[0], wildcard(place[0])] {
    if @parts.get(step) is some(part) and part.needs(place[1..], here) { return true }
  }

  false
}

fn Kept.is_found_in(self, here: Value) -> Bool {
  claim result == is_needed(self, [], here)

  proof needed_by_children(self, [], here)
  proof needed_by_parts(self, [], here)
  if @is_whole or @parts.is_empty() { return @is_whole }
  match here {
    :scalar(_) => {}
    :list(items) => for index, item in items {
      invariant every earlier in 0..index { not is_needed(self, [:item(earlier)], items[earlier]) }

      proof needed_by_parts(self, [:item(index)], item)
      for step in [Step.item(index), Step.each] {
        if @parts.get(step) is some(part) and part.is_found_in(item) { return true }
      }
    }
    :section(fields) => for name, field in fields {
      invariant every earlier, held in fields {
        _rest.has(earlier) or not is_needed(self, [:field(earlier)], held)
      }

      proof needed_by_parts(self, [:field(name)], field)
      for step in [Step.field(name), Step.entry] {
        if @parts.get(step) is some(part) and part.is_found_in(field) { return true }
      }
    }
  }

  false
}

fn wildcard(step: Step) -> Step {
  if step is :item(_) | :each { :each } else { :entry }
}

// What keeping means, for the claims.

// The place is a kept field, or is inside one.
pub spec fn is_kept(kept: Kept, place: [Step]) -> Bool {
  claim if kept.is_empty() { not result }
  decreases place.size

  if kept.is_whole or place.size == 0 { return kept.is_whole }
  kept.parts.get(place[0]) is some(named) and is_kept(named, place[1..])
    or kept.parts.get(wildcard(place[0])) is some(general) and is_kept(general, place[1..])
}

// Each path counts, whatever the others are.
pub spec fn is_tree_of(kept: Kept, keeps: [Keep]) -> Bool {
  every place: Place {
    is_kept(kept, place.steps) == any keep in keeps { leads_to(keep.target, place.steps) }
  }
}

// The target matches the place, or something around it.
pub spec fn leads_to(target: [Step], place: [Step]) -> Bool {
  target.size <= place.size and every i in 0..target.size { covers(target[i], place[i]) }
}

pub spec fn is_needed(kept: Kept, place: [Step], here: Value?) -> Bool {
  any rest: Place {
    is_kept(kept, place + rest.steps) and at(here, rest.steps) is not none
  }
}

// Both values are at `place`, and `short` has each kept value that `whole` has.
pub spec fn has_kept(kept: Kept, place: [Step], short: Value?, whole: Value?) -> Bool {
  every rest: Place {
    if is_kept(kept, place + rest.steps) and at(whole, rest.steps) is not none {
      at(short, rest.steps) is not none
    }
  }
}
