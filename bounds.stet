// Compares a value with the least and the most that it may hold.

import ./path { Path, Step }
import ./value { Value, find_inside }

// A value fits if it has every field of `required`, and nothing but what `allowed` has.
// A *mismatch* is a place at which it doesn't. With none, nothing is required, or nothing is
// allowed.
pub data Bounds { required: read Value?, allowed: read Value? }

pub fn Bounds.exactly(only: Value) -> Bounds { Bounds { required: only, allowed: only } }

// Any field may be left out.
pub fn Bounds.at_most(allowed: read Value?) -> Bounds { Bounds { required: none, allowed } }

data Mismatch {}

pub fn Bounds.allow(self, found: Value) -> Bool {
  @for_each_mismatch(found, _ => fail Mismatch {}) catch _ { return false }
  true
}

// Goes through them in the order of `found`, and stops if `visit` fails.
pub fn Bounds.for_each_mismatch<E>(self, found: Value, visit: fn([Step]) fails E) fails E {
  var place = Path()
  @compare(found, edit place, visit)
}

// `found` is the value at `place`, and these are the bounds there.
fn Bounds.compare<E>(self, found: Value, edit place: Path, visit: fn([Step]) fails E) fails E {
  match (found, @allowed) {
    (:scalar(scalar), some(:scalar(allowed))) if scalar == allowed => {}
    (:list(items), some(:list(allowed))) if items.size == allowed.size => for index, item in items {
      inner = Bounds { required: find_inside(@required, :item(index)), allowed: allowed[index] }
      place.push(:item(index))
      inner.compare(item, edit place, visit)
      _ = place.pop()
    }
    (:section(fields), some(:section(allowed))) => {
      for name, field in fields {
        step = Step.field(name)
        inner = Bounds { required: find_inside(@required, step), allowed: allowed.get(name) }
        place.push(step)
        inner.compare(field, edit place, visit)
        _ = place.pop()
      }

      some(:section(required)) = @required else return
      for name, _ in required {
        if fields.has(name) { continue }
        place.push(:field(name))
        visit(place)
        _ = place.pop()
      }
    }
    else => visit(place)
  }
}
