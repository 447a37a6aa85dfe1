// A filled record, and which of its values were supplied.

import ./path { BadPath, Path, Step, spelled }
import ./value { Value, at, child, find_inside }

part proofs/filled

// The marks are worked out from the record as it was stated, so they can't disagree with it.
pub type Filled { pub readonly record: Value, pub readonly stated: Value }

pub type Origin = stated | supplied | absent

internal fn Filled.new(take record: Value, take stated: Value) -> Filled {
  Filled { record, stated }
}

// Says where the value at a path such as "routes[2].timeout" came from. A section that was stated
// counts as stated, even if some of its fields were supplied.
pub fn Filled.origin(self, text: Str) -> Origin fails BadPath {
  claim if path.parse_place(text) returns place { succeeds and result == @origin_at(place) }

  @origin_at(path.parse_place(text))
}

internal fn Filled.origin_at(self, place: [Step]) -> Origin {
  if value.find(@stated, place) is not none { return :stated }
  if value.find(@record, place) is not none { :supplied } else { :absent }
}

// Returns the path of every value that was supplied, in the record's order. A section or a list
// that was supplied is followed by all that's in it.
pub fn Filled.supplied(self) -> List<Text> {
  claim spells(result, unstated_places(@record, @stated, []))

  var paths = List<Text>(), place = Path()
  collect_supplied(@record, @stated, edit place, edit paths)
  paths
}

// `here` is the value at `place`, and `stated` is what was stated there, if anything.
fn collect_supplied(here: Value, stated: read Value?, edit place: Path, edit paths: List<Text>) {
  claim place == old place
  claim adds(old paths, unstated_places(here, stated, old place), paths)

  if stated is none { paths.push(path.format(place)) }
  spec before = paths
  match here {
    :scalar(_) => {}
    :list(items) => for index, item in items {
      invariant adds(before, in_items(items, stated, place, index), paths)

      spec earlier = paths
      place.push(:item(index))
      collect_supplied(item, find_inside(stated, :item(index)), edit place, edit paths)
      spec added = unstated_places(item, child(stated, :item(index)), place)
      _ = place.pop()
      prove adds(earlier, added, paths)
    }
    :section(fields) => for position in 0..fields.size {
      invariant adds(before, in_fields(fields, stated, place, position), paths)

      name = fields.key_at(position)
      field = fields.value_at(position)
      spec earlier = paths
      place.push(:field(name))
      collect_supplied(field, find_inside(stated, :field(name)), edit place, edit paths)
      spec added = unstated_places(field, child(stated, :field(name)), place)
      _ = place.pop()
      prove adds(earlier, added, paths)
    }
  }
}

// The places of `here` and all that's in it, in the record's order, where `stated` has nothing.
pub spec fn unstated_places(here: Value, stated: Value?, place: [Step]) -> List<List<Step>> {
  inside = match here {
    :scalar(_) => []
    :list(items) => in_items(items, stated, place, items.size)
    :section(fields) => in_fields(fields, stated, place, fields.size)
  }

  if stated is none { [place] + inside } else { inside }
}

// Those in the first `count` items.
spec fn in_items(items: [Value], stated: Value?, place: [Step], count: Int) -> List<List<Step>> {
  if not (0 < count <= items.size) { return [] }
  step = Step.item(count - 1)
  in_items(items, stated, place, count - 1)
    + unstated_places(items[count - 1], child(stated, step), place + [step])
}

// Those in the first `count` fields.
spec fn in_fields(
  fields: Map<Text, Value>,
  stated: Value?,
  place: [Step],
  count: Int,
) -> List<List<Step>> {
  if not (0 < count <= fields.size) { return [] }
  step = Step.field(fields.key_at(count - 1))
  in_fields(fields, stated, place, count - 1)
    + unstated_places(fields.value_at(count - 1), child(stated, step), place + [step])
}

pub spec fn spells(paths: [Text], places: [List<Step>]) -> Bool {
  paths.size == places.size and every i in 0..paths.size { paths[i] == spelled(places[i]) }
}

// `after` is `before`, followed by the path of each place.
spec fn adds(before: [Text], places: [List<Step>], after: [Text]) -> Bool {
  opaque

  after.size == before.size + places.size
    and before.is_prefix_of(after)
    and every i in 0..places.size { after[before.size + i] == spelled(places[i]) }
}
