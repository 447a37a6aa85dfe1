// The fields that stripping always keeps.

import ./path { Path, Step }
import ./value { Value }

pub data Keep { target: Path }

// The kept paths, as a tree. No path beats another, so a * isn't written out for the names beside
// it, as it is in an outline. A lookup goes down both branches instead.
pub type Kept { is_whole: Bool, parts: Map<Step, Kept> }

pub const nothing: Kept = Kept { is_whole: false, parts: Map() }

pub fn Kept.new(keeps: [Keep]) -> Kept {
  var kept = nothing
  for keep in keeps { kept.add(keep.target) }
  kept
}

fn Kept.add(edit self, steps: [Step]) {
  decreases steps.size

  if steps.is_empty() {
    @is_whole = true
  } else {
    // allow(deep-input): the path is declared with the rules, so the program sets its depth.
    @parts.get_or_insert(steps[0], copy nothing).add(steps[1..])
  }
}

pub fn Kept.is_empty(self) -> Bool { not @is_whole and @parts.is_empty() }

// Says whether `here`, the value at `place`, is a kept field, is inside one or holds one.
pub fn Kept.needs(self, place: [Step], here: Value) -> Bool {
  decreases place.size

  if place.is_empty() or @parts.is_empty() or @is_whole { return @is_found_in(here) }
  for step in [place[0], wildcard(place[0])] {
    if @parts.get(step) is some(part) and part.needs(place[1..], here) { return true }
  }

  false
}

fn Kept.is_found_in(self, here: Value) -> Bool {
  if @is_whole or @parts.is_empty() { return @is_whole }
  match here {
    :scalar(_) => {}
    :list(items) => for index, item in items {
      for step in [Step.item(index), Step.each] {
        if @parts.get(step) is some(part) and part.is_found_in(item) { return true }
      }
    }
    :section(fields) => for name, field in fields {
      for step in [Step.field(name), Step.entry] {
        if @parts.get(step) is some(part) and part.is_found_in(field) { return true }
      }
    }
  }

  false
}

fn wildcard(step: Step) -> Step {
  if step is :item(_) | :each { :each } else { :entry }
}
