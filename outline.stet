// The names that the rules mention, as a tree. The rules treat all other entries of a section
// alike, so a rule with * only has to be written out for these names, and once more for all the
// rest.
//
// A path that's written out like that is a *pattern*. Its * stands just for the names that the
// outline doesn't have there, so every place in a record has exactly one pattern.

import ./path { Path, Step }

pub type Outline { parts: Map<Step, Outline> }

const blank: Outline = Outline { parts: Map() }

// The paths can be in any order.
pub fn Outline.new(paths: [Path]) -> Outline {
  var outline = blank

  // Without a *, a blank outline gives the same patterns, and is faster.
  if not paths.any(steps => steps.has(:entry)) { return outline }
  for steps in paths { outline.add(path.pattern(steps)) }
  outline
}

fn Outline.add(edit self, path: [Step]) {
  decreases path.size

  first = path.first() else return
  if not @parts.has(first) {
    // Until now, a new name was one of those that * stood for.
    @parts[first] = if first is :field(_) { @inside(:entry) } else { blank }
  }

  if first is not :entry { return @parts[first].add(path[1..]) }
  for position in 0..@parts.size {
    if @parts.key_at(position) is :field(_) | :entry { @parts.value_at(position).add(path[1..]) }
  }
}

pub fn Outline.inside(self, step: Step) -> read Outline {
  from self

  @parts.get(step) else blank
}

pub fn Outline.has_entries(self) -> Bool { @parts.has(:entry) }

// Returns what a pattern has in place of this step.
pub fn Outline.pattern_step(self, step: Step) -> Step {
  match step {
    :field(_) => if @has_entries() and not @parts.has(step) { :entry } else { step }
    :item(_) | :each => :each
    :entry => :entry
  }
}

pub fn Outline.pattern(self, place: [Step]) -> Path {
  var here: read Outline = self, pattern = Path()
  for step in place {
    general = here.pattern_step(step)
    here = here.inside(general)
    pattern.push(general)
  }

  pattern
}

// Returns the patterns of all the places that match a target. That has to have been added, unless
// neither it nor the outline has a *.
pub fn Outline.written_out(self, target: [Step]) -> List<Path> {
  decreases target.size

  first = target.first() else return [Path()]
  var patterns = List<Path>()
  for step in @steps_for(first) {
    patterns.append(@inside(step).written_out(target[1..]).map(rest => [step] + rest))
  }

  patterns
}

fn Outline.steps_for(self, step: Step) -> List<Step> {
  if step is :entry { @parts.keys().filter(other => other is :field(_) | :entry) } else { [step] }
}
