// A filled record, and which of its values were supplied.

import ./path { BadPath, Path, Step }
import ./value { Value }

// The marks are worked out from the record as it was stated, so they can't disagree with it.
pub type Filled { pub readonly record: Value, pub readonly stated: Value }

pub type Origin = stated | supplied | absent

internal fn Filled.new(take record: Value, take stated: Value) -> Filled {
  Filled { record, stated }
}

// Says where the value at a path such as "routes[2].timeout" came from. A section that was stated
// counts as stated, even if some of its fields were supplied.
pub fn Filled.origin(self, text: Str) -> Origin fails BadPath { @origin_at(path.parse_place(text)) }

internal fn Filled.origin_at(self, place: [Step]) -> Origin {
  if value.find(@stated, place) is not none { return :stated }
  if value.find(@record, place) is not none { :supplied } else { :absent }
}

// Returns the path of every value that was supplied, in the record's order. A section or a list
// that was supplied is followed by all that's in it.
pub fn Filled.supplied(self) -> List<Text> {
  var paths = List<Text>(), place = Path()
  collect_supplied(@record, @stated, edit place, edit paths)
  paths
}

// `here` is the value at `place`, and `stated` is what was stated there, if anything.
fn collect_supplied(here: Value, stated: read Value?, edit place: Path, edit paths: List<Text>) {
  if stated is none { paths.push(path.format(place)) }
  match here {
    :scalar(_) => {}
    :list(items) => for index, item in items {
      place.push(:item(index))
      collect_supplied(item, find_inside(stated, :item(index)), edit place, edit paths)
      _ = place.pop()
    }
    :section(fields) => for name, field in fields {
      place.push(:field(name))
      collect_supplied(field, find_inside(stated, :field(name)), edit place, edit paths)
      _ = place.pop()
    }
  }
}

fn find_inside(outer: read Value?, step: Step) -> read Value? {
  from outer

  value.find(try outer, [step])
}
