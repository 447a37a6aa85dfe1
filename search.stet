// Searches for the sections that a saved file can do without.
//
// Plain stripping keeps a section whose default has a null where the type has a none, though both
// load alike. Other defaults can tell those two apart, so only filling shows whether such a section
// can go. Filling once for each would be slow, so many are tried together.

import ./edits { edit_section, keep_only }
import ./fill
import ./holders { Holders }
import ./kept as keeping
import ./meaning
import ./path { Path, Step }
import ./plan { Plan }
import ./strip
import ./value { Value }
import ./wanted { Wanted }

// What the type writes, the complete record that's read as the same settings, and what stripping
// leaves of that if nothing is kept.
pub data Stripped { written: Value, complete: Value, short: Value }

// `start` is one of the wanted records. Removing a section may let others go, so this takes rounds.
pub fn shortest(plan: Plan, take wanted: Wanted, take start: Value) -> Stripped {
  claim meaning.fills_to(plan, result.complete, result.complete)
  claim meaning.is_minimal(plan, keeping.nothing, result.short, result.complete)

  var record = start, last_size = Int.max_value()
  loop {
    decreases last_size

    complete = fill.fill(plan, record)
    proof meaning.filled_is_complete(plan, record, complete)
    short = strip.strip(plan, keeping.nothing, complete)
    doubtful = doubtful_places(plan, wanted, complete, [], short)
    if doubtful.is_empty() { return Stripped { written: wanted.written, complete, short } }

    // A section that has to stay is doubtful in every round, so the search also ends once a round
    // has left the draft no shorter. Removing any field shortens its JSON, so that's the measure.
    var draft = Draft.new(plan, wanted, short)
    size = draft.stated.json().size
    if size >= last_size { return Stripped { written: wanted.written, complete, short } }
    last_size = size

    draft.remove_needless(holders.independent_groups(plan, doubtful))
    record = wanted.completed(plan, draft.stated)
  }
}

// Returns the fields inside `here`, the stated value at `place`, that might not be needed.
fn doubtful_places(
  plan: Plan,
  wanted: Wanted,
  complete: Value,
  place: [Step],
  here: Value,
) -> List<Path> {
  var places = List<Path>()
  if not plan.reaches_inside(place) { return places }
  match here {
    :scalar(_) => {}
    :list(items) => for index, item in items {
      places.append(doubtful_places(plan, wanted, complete, place + [:item(index)], item))
    }
    :section(fields) => for name, field in fields {
      inner = place + [:field(name)]
      if plan.default_at(complete, inner) is some(default)
          and wanted.might_do(inner, default.value()) {
        places.push(inner)
      }

      places.append(doubtful_places(plan, wanted, complete, inner, field))
    }
  }

  places
}

// A file that's being shortened. It states only what the type writes, and none of the nulls that
// stand for nones. Which of those are needed depends on what's removed, so each try works them out.
type Draft { plan: read Plan, wanted: read Wanted, stated: Value }

fn Draft.new(plan: Plan, wanted: Wanted, short: Value) -> Draft {
  from plan, wanted

  var stated = copy short
  keep_only(edit stated, wanted.written)
  Draft { plan, wanted, stated }
}

// Removes each of these fields, unless that changes the settings. If they can't all go, it tries
// each half of the groups, until it's down to one.
fn Draft.remove_needless(edit self, groups: [List<Path>]) {
  decreases groups.size

  if groups.is_empty() { return }
  if groups is [group] { return @sift_group(group) }
  if @try_removing(groups.flat_map(group => group)) is :removed { return }
  half = groups.size / 2
  @remove_needless(groups[..half])
  @remove_needless(groups[half..])
}

// The fields of one group are independent, so a try that fails usually shows which have to stay,
// and the rest are tried again. Only if it shows none is the group halved.
fn Draft.sift_group(edit self, places: [Path]) {
  decreases places.size

  if places.is_empty() { return }
  :would_give(record) = @try_removing(places) else return
  if places.size == 1 { return }
  rest = @blameless(places, record)

  // allow(deep-input): the rest seldom do any harm, so the next call nearly always returns.
  if rest.size < places.size { return @sift_group(rest) }
  half = places.size / 2
  @sift_group(places[..half])
  @sift_group(places[half..])
}

// Removing these fields gave `record`. One is to blame if a value came out wrong that only its
// holder could have changed, and this returns the others.
fn Draft.blameless(self, places: [Path], record: Value) -> List<Path> {
  claim result.size <= places.size

  suspects = Holders.new(places)
  var at_fault = Set<Path>()
  @wanted.bounds().for_each_mismatch(record, wrong => {
    if suspects.only_origin(@plan, @stated, wrong) is some(holder) { at_fault.add(holder) }
  })

  places.filter(place => not at_fault.has(suspects.holder_of(place)))
}

type Removal = removed | would_give(Value)

// Removes all of these fields, or else none of them.
fn Draft.try_removing(edit self, places: [Path]) -> Removal {
  var shorter = copy @stated
  for place in places {
    edit_section(edit shorter, place, (fields, name) => _ = fields.swap_remove(name))
  }

  record = @wanted.completed(@plan, shorter)
  if not @wanted.bounds().allow(record) { return :would_give(record) }
  @stated = shorter
  :removed
}
