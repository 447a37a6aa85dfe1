// Why a place's pattern can stand in for the place.

part of outline

// The path has been added, under every name that one of its * stands for.
spec fn holds(outline: Outline, steps: [Step]) -> Bool {
  decreases steps.size

  if steps.size == 0 { return true }
  outline.parts.has(steps[0]) and every step: Step {
    if is_step_for(outline, steps[0], step) { holds(outline.inside(step), steps[1..]) }
  }
}

spec fn extends(after: Outline, before: Outline) -> Bool {
  every other: Place {
    if holds(before, other.steps) { holds(after, other.steps) }
  }
}

proof fn new_part_extends(before: Outline, after: Outline, added: Step) {
  require not before.parts.has(added), after.parts.has(added)
  require every step: Step {
    step == added or identical(after.parts.get(step), before.parts.get(step))
  }

  require added is not :field(_) or identical(after.inside(added), before.inside(:entry))

  claim extends(after, before)
}

// The rest of the path has been added to those of the first `count` parts that it goes through.
spec fn is_added_to_first(before: Outline, after: Outline, steps: [Step], count: Int) -> Bool {
  steps.size > 0 and after.parts.size == before.parts.size and every i in 0..before.parts.size {
    after.parts.key_at(i) == before.parts.key_at(i)
      and if i < count and is_step_for(before, steps[0], before.parts.key_at(i)) {
        holds(after.parts.value_at(i), steps[1..])
          and extends(after.parts.value_at(i), before.parts.value_at(i))
      } else {
        identical(after.parts.value_at(i), before.parts.value_at(i))
      }
  }
}

proof fn added_to_parts(before: Outline, after: Outline, steps: [Step]) {
  require is_added_to_first(before, after, steps, before.parts.size), before.parts.has(steps[0])

  claim holds(after, steps) and extends(after, before)
}

proof fn held_path_fits(outline: Outline, target: [Step]) {
  require holds(outline, target), every step in target { step is not :item(_) }
  decreases target.size

  claim fits(outline, target)

  if target.size == 0 { return }
  prove every step: Step {
    if is_step_for(outline, target[0], step) { fits(outline.inside(step), target[1..]) }
  } by {
    held_path_fits(outline.inside(step), target[1..])
  }
}

proof fn blank_fits(target: [Step]) {
  require every step in target { step is :field(_) | :each }
  decreases target.size

  claim fits(blank, target)

  if target.size > 0 { blank_fits(target[1..]) }
}

pub proof fn prefix_fits(outline: Outline, target: [Step], size: Int) {
  require fits(outline, target), 0 <= size <= target.size
  decreases size

  claim fits(outline, target[..size])

  if size == 0 { return }
  prove every step: Step {
    if is_step_for(outline, target[0], step) { fits(outline.inside(step), target[1..size]) }
  } by {
    prefix_fits(outline.inside(step), target[1..], size - 1)
  }
}

pub proof fn pattern_of_prefix(outline: Outline, place: [Step], size: Int) {
  require 0 <= size <= place.size

  claim pattern_in(outline, place[..size]) == pattern_in(outline, place)[..size]
}

// A target is written out for the patterns of just those places that it matches.
pub proof fn written_out_if_matched(outline: Outline, target: [Step], place: [Step]) {
  require fits(outline, target)
  decreases target.size

  claim is_written_out(outline, target, pattern_in(outline, place)) == matches(target, place)

  if target.size == 0 or place.size == 0 { return }
  step = outline.pattern_step(place[0])
  if covers(target[0], place[0]) {
    written_out_if_matched(outline.inside(step), target[1..], place[1..])
  }
}

pub proof fn written_out_is_pattern(outline: Outline, target: [Step], pattern: [Step]) {
  require fits(outline, target), is_written_out(outline, target, pattern)
  decreases target.size

  claim pattern_in(outline, pattern) == pattern and matches(target, pattern)

  if target.size > 0 {
    written_out_is_pattern(outline.inside(pattern[0]), target[1..], pattern[1..])
  }
}

// If one place is around another, in any items of their lists, so is its pattern.
pub proof fn pattern_keeps_prefix(outline: Outline, outer: [Step], inner: [Step]) {
  require without_indexes(outer).is_prefix_of(without_indexes(inner))
  decreases outer.size

  claim pattern_in(outline, outer).is_prefix_of(pattern_in(outline, inner))

  if outer.size == 0 { return }
  pattern_keeps_prefix(outline.inside(outline.pattern_step(outer[0])), outer[1..], inner[1..])
}

// Up to each of its *, the source matches the place.
pub spec fn is_in_entries_of(source: [Step], place: [Step]) -> Bool {
  every i in 0..source.size {
    if source[i] is :entry {
      i < place.size and every j in 0..=i { covers(source[j], place[j]) }
    }
  }
}

// The places of one pattern all read places of one pattern.
pub proof fn pattern_of_source(outline: Outline, source: [Step], place: [Step]) {
  require fits(outline, without_indexes(source)), is_in_entries_of(source, place)
  decreases source.size

  claim pattern_in(outline, resolved(source, place))
    == without_indexes(resolved(source, pattern_in(outline, place)))

  if source.has(:entry) {
    prove place.size > 0 and covers(source[0], place[0])
    step = outline.pattern_step(place[0])
    inner = outline.inside(step)
    prove is_step_for(outline, without_indexes(source)[0], step)
    prove without_indexes(source)[1..] == without_indexes(source[1..])
    pattern_of_source(inner, source[1..], place[1..])
    prove resolved(source, place) == [place[0]] + resolved(source[1..], place[1..])
    prove without_indexes(resolved(source, pattern_in(outline, place)))
      == [step] + without_indexes(resolved(source[1..], pattern_in(inner, place[1..])))
  } else {
    prove without_indexes(resolved(source, place)) == without_indexes(source)
    prove without_indexes(resolved(source, pattern_in(outline, place))) == without_indexes(source)
    keeps_names(outline, resolved(source, place))
  }
}

proof fn keeps_names(outline: Outline, place: [Step]) {
  require fits(outline, without_indexes(place))
  decreases place.size

  claim pattern_in(outline, place) == without_indexes(place)

  if place.size == 0 { return }
  step = without_indexes(place)[0]
  keeps_names(outline.inside(step), place[1..])
}
