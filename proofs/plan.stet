// Why an order that suits the plan's few patterns suits every place.

part of plan

spec fn has_paths_of(paths: [Path], rule: Rule) -> Bool {
  paths.has(rule.target) and every source: Place {
    if reads(rule.default, source.steps) { paths.has(source.steps) }
  }
}

spec fn sources_fit(outline: Outline, default: Default) -> Bool {
  every source: Place {
    if reads(default, source.steps) { fits(outline, without_indexes(source.steps)) }
  }
}

proof fn winner_depends_as_its_pattern(
  outline: Outline,
  rules: [Rule],
  default: Default,
  place: [Step],
) {
  require is_default_for(default, rules, place)
  require every rule in rules { is_well_formed(rule) and sources_fit(outline, rule.default) }

  claim depends_as_its_pattern(outline, default, place)

  index = rules.find_where(rule => wins(rules, rule.target, place)) else return
  prove every other: Place {
    if depends_on(default, place, without_indexes(other.steps)) {
      depends_on(default, pattern_in(outline, place), pattern_in(outline, other.steps))
    }
  } by {
    pattern_depends_too(outline, rules[index].target, default, place, other.steps)
  }
}

proof fn pattern_depends_too(
  outline: Outline,
  target: [Step],
  default: Default,
  place: [Step],
  other: [Step],
) {
  require matches(target, place), reads_own_items(default, target), sources_fit(outline, default)

  claim if depends_on(default, place, without_indexes(other)) {
    depends_on(default, pattern_in(outline, place), pattern_in(outline, other))
  }

  match default {
    :nothing | :constant(_) | :name_of(_) => {}
    :copy_of(source) => pattern_reads_too(outline, target, source, place, other)
    :choice(cases, otherwise) => {
      pattern_depends_too(outline, target, otherwise, place, other)
      asking = cases.find_where(
        case => without_indexes(other).is_prefix_of(read_for(case.condition.source, place))
      )
      if asking is some(index) {
        pattern_reads_too(outline, target, cases[index].condition.source, place, other)
      }

      if cases.find_where(case => depends_on(case.default, place, without_indexes(other)))
          is some(index) {
        pattern_depends_too(outline, target, cases[index].default, place, other)
      }
    }
  }
}

proof fn pattern_reads_too(
  outline: Outline,
  target: [Step],
  source: [Step],
  place: [Step],
  other: [Step],
) {
  require matches(target, place),
    is_bound_by(source, target),
    fits(outline, without_indexes(source))

  spec by_place = read_for(source, place)
  spec by_pattern = read_for(source, pattern_in(outline, place))

  claim if without_indexes(other).is_prefix_of(by_place) {
    pattern_in(outline, other).is_prefix_of(by_pattern)
  }

  claim if by_place.is_prefix_of(without_indexes(other)) {
    by_pattern.is_prefix_of(pattern_in(outline, other))
  }

  found = resolved(source, place)
  outlines.pattern_of_source(outline, source, place)
  if without_indexes(other).is_prefix_of(by_place) {
    outlines.pattern_keeps_prefix(outline, other, found)
  }

  if by_place.is_prefix_of(without_indexes(other)) {
    outlines.pattern_keeps_prefix(outline, found, other)
  }
}
