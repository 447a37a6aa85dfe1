// A field's *holder* is the item or the entry that it's in. Unless a default reads that one by its
// index or name, the field can only change its own holder and the copies of that. So the search in
// saving can try the same field of many holders at once, and still tell which of them did harm.

import ./outline { Outline }
import ./path { Path, Step }
import ./plan { Plan }
import ./value { Value, find }

// The fields of a group are in holders that can't read each other.
pub fn independent_groups(plan: Plan, places: [Path]) -> List<List<Path>> {
  singled_out = steps_read(plan)
  places.group_by(place => group_of(plan.outline, place, singled_out)).values()
}

// Returns each step that some default reads through, such as the [0] of `routes[0].timeout`.
fn steps_read(plan: Plan) -> Set<Step> {
  sources = plan.defaults.values().flat_map(default => default.sources())
  Set.of(sources.flat_map(source => source.path))
}

// Returns the place with [] or * for each item or entry that no default singles out.
fn group_of(outline: Outline, place: [Step], singled_out: Set<Step>) -> Path {
  var here: read Outline = outline, group = Path()
  for step in place {
    group.push(match step {
      :item(_) if not singled_out.has(step) => :each
      :field(_) if here.has_entries() and not singled_out.has(step) => :entry
      else => step
    })

    here = here.inside(here.pattern_step(step))
  }

  group
}

// The holders of some fields of one group. Each of their paths has `depth` steps.
pub type Holders { depth: Size, paths: Set<Path> }

pub fn Holders.new(places: [Path]) -> Holders {
  depth = steps_to_tell_apart(places)
  Holders { depth, paths: Set<Path>.of(places.map(place => place.first_items(depth))) }
}

// Returns the number of steps up to the last one in which any of these places differ.
fn steps_to_tell_apart(places: [Path]) -> Size {
  var depth: Size = 0
  for place in places {
    for position, step in place {
      if places[0].get(position) != step { depth = max(depth, position + 1) }
    }
  }

  depth
}

pub fn Holders.holder_of(self, place: [Step]) -> [Step] {
  from place

  place.first_items(@depth)
}

// Follows the copies that may have brought the value at `place` back to these holders, when
// `stated` was filled. Returns none unless they all lead to the same one.
pub fn Holders.only_origin(self, plan: Plan, stated: Value, place: [Step]) -> Path? {
  var found = Set<Path>(), origins = Set<Path>.of([place])

  // A copy only reads what earlier rules have filled.
  for _ in 0..=plan.defaults.size {
    var earlier = Set<Path>()
    for origin in origins {
      if @paths.has(@holder_of(origin)) {
        found.add(@holder_of(origin))
        continue
      }

      for size in 1..origin.size {
        if find(stated, origin[..size]) is not none { continue }
        for source in copied_to(plan, origin[..size]) { earlier.add(source + origin[size..]) }
      }
    }

    if earlier.is_empty() { break }
    origins = earlier
  }

  if found.keys() is [holder] { holder } else { none }
}

// Returns each place that the default for the field at `place` may copy.
fn copied_to(plan: Plan, place: [Step]) -> List<Path> {
  default = plan.defaults.get(plan.outline.pattern(place)) else return []
  copies = default.sources().filter(source => source.reading is :whole)
  copies.map(source => path.resolve(source.path, place))
}
