// Filling, which applies one rule at a time to the whole record.

import ./default { Default }
import ./path { Path, Step }
import ./plan { Plan }
import ./value { Value }

pub fn fill(plan: Plan, stated: Value) -> Value {
  var record = copy stated
  for target, default in plan.defaults { apply(edit record, target, default) }
  record
}

data Addition { place: Path, value: Value }

fn apply(edit record: Value, target: [Step], default: Default) {
  var additions = List<Addition>()
  for place in take find_gaps(record, target) {
    if default.evaluate(record, place) is some(value) { additions.push(Addition { place, value }) }
  }

  for addition in take additions { add_field(edit record, addition.place, addition.value) }
}

// Returns the places that match the target, at which a section lacks its field.
fn find_gaps(record: Value, target: [Step]) -> List<Path> {
  if target.is_empty() { return [] }
  match (record, target[0]) {
    (:section(fields), :field(name)) => {
      field = fields.get(name) else return if target.size == 1 { [copy target] } else { [] }
      find_gaps(field, target[1..]).map(rest => [target[0]] + rest)
    }
    (:list(items), :each) => {
      var gaps = List<Path>()
      for index, item in items {
        for rest in find_gaps(item, target[1..]) { gaps.push([Step.item(index)] + rest) }
      }

      gaps
    }
    else => []
  }
}

fn add_field(edit record: Value, place: [Step], take value: Value) {
  match edit record {
    :section(fields) => {
      :field(name) = place[0] else panic("a gap's path names a field of each section")
      if place.size == 1 {
        fields[name] = value
      } else {
        add_field(edit fields[name], place[1..], value)
      }
    }
    :list(items) => {
      :item(index) = place[0] else panic("a gap's path has an index for each list")
      add_field(edit items[index], place[1..], value)
    }
    :scalar(_) => panic("a gap is never inside a scalar")
  }
}
