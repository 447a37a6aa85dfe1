// Why the list of supplied paths has each supplied value just once.

part of filled

// `other` is inside `place`, or is that place, and only `here` has a value there.
spec fn is_unstated(here: Value?, stated: Value?, place: [Step], other: [Step]) -> Bool {
  place.is_prefix_of(other)
    and at(here, other[place.size..]) is not none
    and at(stated, other[place.size..]) is none
}

pub proof fn listed_once(here: Value, stated: Value?, place: [Step], other: [Step]) {
  claim unstated_places(here, stated, place).count_of(other)
    == if is_unstated(here, stated, place, other) { 1 } else { 0 }

  match here {
    :scalar(_) => {}
    :list(items) => once_in_items(items, stated, place, other, items.size)
    :section(fields) => once_in_fields(fields, stated, place, other, fields.size)
  }
}

proof fn once_in_items(items: [Value], stated: Value?, place: [Step], other: [Step], count: Int) {
  require 0 <= count <= items.size

  spec is_reached = other.get(place.size) is some(:item(index)) and index < count

  claim in_items(items, stated, place, count).count_of(other)
    == if is_reached and is_unstated(Value.list(items), stated, place, other) { 1 } else { 0 }

  if count == 0 { return }
  step = Step.item(count - 1)
  once_in_items(items, stated, place, other, count - 1)
  listed_once(items[count - 1], child(stated, step), place + [step], other)
}

proof fn once_in_fields(
  fields: Map<Text, Value>,
  stated: Value?,
  place: [Step],
  other: [Step],
  count: Int,
) {
  require 0 <= count <= fields.size

  spec is_reached = other.get(place.size) is some(:field(name))
    and fields.position(name) is some(position)
    and position < count

  claim in_fields(fields, stated, place, count).count_of(other)
    == if is_reached and is_unstated(Value.section(fields), stated, place, other) { 1 } else { 0 }

  if count == 0 { return }
  step = Step.field(fields.key_at(count - 1))
  once_in_fields(fields, stated, place, other, count - 1)
  listed_once(fields.value_at(count - 1), child(stated, step), place + [step], other)
}
