// Strips settings of the user's own type, whose JSON leaves out a field that's none.

import json { Json }
import ./bounds { Bounds }
import ./edits { edit_section, keep_only }
import ./fill
import ./kept as keeping { Kept }
import ./meaning
import ./outline { Outline }
import ./path { Path, Step }
import ./plan { Plan }
import ./strip
import ./unwritten
import ./value { Value, find }

// The path is that of a field which wouldn't be read back as it is.
pub data Unsavable { path: Text }

pub Unsavable is Shown {
  fn text(self) -> Text {
    "these settings can't be saved, since {@path} wouldn't load as it is now"
  }
}

// The records that are read as one value of the user's type. Each has all that the type writes,
// and may also have any of the fields that it leaves out.
data Wanted { written: Value, whole: Value }

fn Wanted.bounds(self) -> Bounds { Bounds { required: @written, allowed: @whole } }

pub fn strip_settings<T: Json + Owned>(plan: Plan, kept: Kept, settings: T) -> Value
    fails Unsavable | json.Error | TooDeep {
  claim if succeeds {
    stripped_plainly(plan, settings) returns plain
      and meaning.is_minimal(plan, kept, result, plain.complete)
  }

  // Kept fields have no say in which nones are nulls, so the file fills as it would without them.
  Stripped { written, complete, short } = stripped_plainly(plan, settings)
  saved = if kept.is_empty() { short } else { strip.strip(plan, kept, complete) }

  // A type's own code may read its JSON in any way, so only loading it shows what was saved.
  refuse_mismatch(Bounds.exactly(written), Value.of(fill.fill(plan, saved).decode<T>()))
  saved
}

// What the type writes, the complete record that's read as the same settings, and what stripping
// leaves of that if nothing is kept.
pub data Stripped { written: Value, complete: Value, short: Value }

pub fn stripped_plainly<T: Json + Owned>(plan: Plan, settings: T) -> Stripped
    fails Unsavable | json.Error | TooDeep {
  written = Value.of(settings)
  wanted = Wanted { written, whole: unwritten.spelled_out<T>(written) }
  record = completed(plan, wanted, wanted.written)
  refuse_mismatch(wanted.bounds(), record)
  shortest(plan, wanted, record)
}

fn refuse_mismatch(bounds: Bounds, found: Value) fails Unsavable {
  bounds.for_each_mismatch(found, place => fail Unsavable { path: path.format(place) })
}

// Fills `stated`, which is some of what the type writes. But if one of its sections lacks a field
// that the type left out, that takes its own value in place of the default, and later defaults see
// it. If it has no value, as with a key that a map lacks, it takes a null, which is a mismatch.
fn completed(plan: Plan, wanted: Wanted, stated: Value) -> Value {
  var record = copy stated
  for target, default in plan.defaults {
    for gap in fill.find_gaps(record, plan.outline, target) {
      given = default.evaluate(record, gap) else continue
      is_unwritten =
        find(wanted.written, gap) is none and find(stated, gap[..gap.size - 1]) is not none
      added = if is_unwritten {
        copy (find(wanted.whole, gap) else Value.scalar(:null))
      } else {
        copy given.value()
      }

      edit_section(edit record, gap, (fields, name) => fields[name] = added)
    }
  }

  record
}

// Plain stripping keeps a section whose default has a null where the type has a none. Other
// defaults can tell those two apart, so only filling shows whether such a section can go.
fn shortest(plan: Plan, take wanted: Wanted, take start: Value) -> Stripped {
  claim meaning.fills_to(plan, result.complete, result.complete)
  claim meaning.is_minimal(plan, keeping.nothing, result.short, result.complete)

  var record = start, last_size = Int.max_value()
  loop {
    decreases last_size

    complete = fill.fill(plan, record)
    proof meaning.filled_is_complete(plan, record, complete)
    short = strip.strip(plan, keeping.nothing, complete)
    doubtful = doubtful_places(plan, wanted, complete, [], short)
    if doubtful.is_empty() { return Stripped { written: wanted.written, complete, short } }

    // Which nulls are needed depends on what's removed, so each try works them out again.
    var stated = copy short
    keep_only(edit stated, wanted.written)
    size = stated.json().size
    if size >= last_size { return Stripped { written: wanted.written, complete, short } }
    last_size = size

    steps_read = plan.steps_read()
    groups = doubtful.group_by(place => group_of(plan.outline, place, steps_read)).values()
    remove_needless(plan, wanted, edit stated, groups)
    record = completed(plan, wanted, stated)
  }
}

// Returns the fields inside `here`, the stated value at `place`, that might not be needed.
fn doubtful_places(
  plan: Plan,
  wanted: Wanted,
  record: Value,
  place: [Step],
  here: Value,
) -> List<Path> {
  var places = List<Path>()
  if not plan.reaches_inside(place) { return places }
  match here {
    :scalar(_) => {}
    :list(items) => for index, item in items {
      places.append(doubtful_places(plan, wanted, record, place + [:item(index)], item))
    }
    :section(fields) => for name, field in fields {
      inner = place + [:field(name)]
      if plan.default_at(record, inner) is some(default)
          and wanted.might_do(inner, default.value()) {
        places.push(inner)
      }

      places.append(doubtful_places(plan, wanted, record, inner, field))
    }
  }

  places
}

// Says whether this default might do for a field that plain stripping has kept.
fn Wanted.might_do(self, place: [Step], default: Value) -> Bool {
  // Plain stripping removes such a section, once the fields inside it have gone.
  if default is :section(fields) and fields.is_empty() { return false }
  whole = find(@whole, place)
  Bounds.at_most(whole).allow(default) and find(@written, place) != whole
}

// The fields of a group are in items or entries that can't read each other.
fn group_of(outline: Outline, place: [Step], steps_read: Set<Step>) -> Path {
  var here: read Outline = outline, group = Path()
  for step in place {
    group.push(match step {
      :item(_) if not steps_read.has(step) => :each
      :field(_) if here.has_entries() and not steps_read.has(step) => :entry
      else => step
    })

    here = here.inside(here.pattern_step(step))
  }

  group
}

// Removes each of these fields, unless that changes the settings. Filling once for each would be
// slow, so they're tried together first.
fn remove_needless(plan: Plan, wanted: Wanted, edit stated: Value, groups: [List<Path>]) {
  decreases groups.size

  if groups.is_empty() { return }
  if groups is [places] { return remove_from_group(plan, wanted, edit stated, places) }
  if try_removing(plan, wanted, edit stated, groups.flat_map(places => places)) is :removed {
    return
  }

  half = groups.size / 2
  remove_needless(plan, wanted, edit stated, groups[..half])
  remove_needless(plan, wanted, edit stated, groups[half..])
}

fn remove_from_group(plan: Plan, wanted: Wanted, edit stated: Value, places: [Path]) {
  decreases places.size

  if places.is_empty() { return }
  :would_give(record) = try_removing(plan, wanted, edit stated, places) else return
  if places.size == 1 { return }

  // A field can only change its own item or entry, which is its holder, and the copies of that. So
  // it's needed if a value came out wrong that no other holder could have changed.
  depth = steps_to_tell_apart(places)
  holders = Set<Path>.of(places.map(place => place.first_items(depth)))
  var at_fault = Set<Path>()
  wanted.bounds().for_each_mismatch(record, place => {
    if only_holder(plan, stated, holders, depth, place) is some(holder) { at_fault.add(holder) }
  })

  rest = places.filter(place => not at_fault.has(place.first_items(depth)))

  // allow(deep-input): the rest seldom do any harm, so the next call nearly always returns.
  if rest.size < places.size { return remove_from_group(plan, wanted, edit stated, rest) }
  half = places.size / 2
  remove_from_group(plan, wanted, edit stated, places[..half])
  remove_from_group(plan, wanted, edit stated, places[half..])
}

// Follows the copies that may have brought the value at `place` back to the holders, whose paths
// have `depth` steps. Returns none unless they all lead to the same one.
fn only_holder(plan: Plan, stated: Value, holders: Set<Path>, depth: Size, place: [Step]) -> Path? {
  var found = Set<Path>(), origins = Set<Path>.of([place])

  // A copy only reads what earlier rules have filled.
  for _ in 0..=plan.defaults.size {
    var earlier = Set<Path>()
    for origin in origins {
      if holders.has(origin.first_items(depth)) {
        found.add(origin.first_items(depth))
        continue
      }

      for size in 1..origin.size {
        if find(stated, origin[..size]) is not none { continue }
        for source in plan.copied_to(origin[..size]) { earlier.add(source + origin[size..]) }
      }
    }

    if earlier.is_empty() { break }
    origins = earlier
  }

  if found.keys() is [holder] { holder } else { none }
}

// Returns the number of steps up to the last one in which any of these places differ.
fn steps_to_tell_apart(places: [Path]) -> Size {
  var depth: Size = 0
  for place in places {
    for position, step in place {
      if places[0].get(position) != step { depth = max(depth, position + 1) }
    }
  }

  depth
}

type Removal = removed | would_give(Value)

// Removes all of these fields, or else none of them.
fn try_removing(plan: Plan, wanted: Wanted, edit stated: Value, places: [Path]) -> Removal {
  var shorter = copy stated
  for place in places {
    edit_section(edit shorter, place, (fields, name) => _ = fields.swap_remove(name))
  }

  record = completed(plan, wanted, shorter)
  if not wanted.bounds().allow(record) { return :would_give(record) }
  stated = shorter
  :removed
}
