// The names that the rules mention, as a tree. The rules treat all other entries of a section
// alike, so a rule with * only has to be written out for these names, and once more for all the
// rest.
//
// A path that's written out like that is a *pattern*. Its * stands just for the names that the
// outline doesn't have there, so every place in a record has exactly one pattern.

import ./meaning { Place }
import ./path { Path, Step, covers, matches, without_indexes, resolved }

part proofs/outline

pub type Outline { parts: Map<Step, Outline> }

const blank: Outline = Outline { parts: Map() }

// The paths can be in any order.
pub fn Outline.new(paths: [Path]) -> Outline {
  claim every steps in paths { fits(result, without_indexes(steps)) }

  var outline = blank

  // Without a *, a blank outline gives the same patterns, and is faster.
  if not paths.any(steps => steps.has(:entry)) {
    prove every steps in paths { fits(outline, without_indexes(steps)) } by {
      blank_fits(without_indexes(steps))
    }

    return outline
  }

  for steps in paths { outline.add(path.drop_indexes(steps)) }

  prove every steps in paths { fits(outline, without_indexes(steps)) } by {
    held_path_fits(outline, without_indexes(steps))
  }

  outline
}

fn Outline.add(edit self, steps: [Step]) {
  claim holds(self, steps) and extends(self, old self)
  decreases steps.size

  first = steps.first() else return
  if not @parts.has(first) {
    // Until now, a new name was one of those that * stood for.
    @parts[first] = if first is :field(_) { @inside(:entry) } else { blank }
    proof new_part_extends(old self, self, first)
  }

  spec before = self
  if first is :entry {
    for position in 0..@parts.size {
      invariant is_added_to_first(before, self, steps, position)

      if @parts.key_at(position) is :field(_) | :entry {
        // allow(deep-input): the path is a rule's, so the program sets its depth.
        @parts.value_at(position).add(steps[1..])
      }
    }
  } else {
    @parts[first].add(steps[1..])
  }

  proof added_to_parts(before, self, steps)
}

pub fn Outline.inside(self, step: Step) -> read Outline {
  from self

  @parts.get(step) else blank
}

pub fn Outline.has_entries(self) -> Bool { @parts.has(:entry) }

// Returns what a pattern has in place of this step.
pub fn Outline.pattern_step(self, step: Step) -> Step {
  match step {
    :field(_) => if @has_entries() and not @parts.has(step) { :entry } else { step }
    :item(_) | :each => :each
    :entry => :entry
  }
}

pub fn Outline.pattern(self, place: [Step]) -> Path {
  claim result == pattern_in(self, place)

  var here: read Outline = self, pattern = Path()
  for done, step in place {
    invariant pattern + pattern_in(here, place[done..]) == pattern_in(self, place)

    general = here.pattern_step(step)
    here = here.inside(general)
    pattern.push(general)
  }

  pattern
}

// Returns the patterns of all the places that match a target. That has to have been added, unless
// neither it nor the outline has a *.
pub fn Outline.written_out(self, target: [Step]) -> List<Path> {
  claim every pattern: Place {
    result.has(pattern.steps) == is_written_out(self, target, pattern.steps)
  }

  decreases target.size

  first = target.first() else return [Path()]
  var patterns = List<Path>()
  steps = @steps_for(first)
  for done, step in steps {
    invariant every pattern: Place {
      patterns.has(pattern.steps)
        == (is_written_out(self, target, pattern.steps) and steps[..done].has(pattern.steps[0]))
    }

    // allow(deep-input): the target is a rule's, so the program sets its depth.
    patterns.append(@inside(step).written_out(target[1..]).map(rest => [step] + rest))
  }

  patterns
}

fn Outline.steps_for(self, step: Step) -> List<Step> {
  claim every other: Step { result.has(other) == is_step_for(self, step, other) }

  if step is :entry { @parts.keys().filter(other => other is :field(_)) + [step] } else { [step] }
}

pub spec fn pattern_in(outline: Outline, place: [Step]) -> [Step] {
  claim result.size == place.size
  decreases place.size

  if place.size == 0 { return [] }
  step = outline.pattern_step(place[0])
  [step] + pattern_in(outline.inside(step), place[1..])
}

// The outline's patterns tell the places that match this target from those that don't.
pub spec fn fits(outline: Outline, target: [Step]) -> Bool {
  decreases target.size

  if target.size == 0 { return true }
  outline.pattern_step(target[0]) == target[0]
    and (target[0] is not :entry or outline.has_entries())
    and every step: Step {
      if is_step_for(outline, target[0], step) { fits(outline.inside(step), target[1..]) }
    }
}

pub spec fn is_written_out(outline: Outline, target: [Step], pattern: [Step]) -> Bool {
  claim if result { pattern.size == target.size }
  decreases target.size

  if target.size == 0 or pattern.size == 0 { return target.size == pattern.size }
  is_step_for(outline, target[0], pattern[0])
    and is_written_out(outline.inside(pattern[0]), target[1..], pattern[1..])
}

spec fn is_step_for(outline: Outline, general: Step, step: Step) -> Bool {
  step == general or general is :entry and step is :field(_) and outline.parts.has(step)
}
