// Reads some JSON beside the layout of the user's type.

import decimal
import format { Declared, Laid, Member, TimeUnit, Written }
import json { Json }
import ./path { Path, Step }
import ./value { Value, find_inside }

// A list or a section that a walk has come to. `stated` is what the file has at its place.
pub data Visit { level: read Level, place: [Step], stated: read Value? }

pub type Next = go_inside | skip_inside

// Calls `visit` for each list and section of `record` that T has a shape for, from the outside in.
// `file` is what the record was filled from, if anything.
pub fn walk<T: Json>(edit record: Value, file: read Value?, visit: fn(edit Value, Visit) -> Next)
    fails json.Error | TooDeep {
  layout = format.layout<T, json.Format>
  var place = Path()
  walk_at(layout.types, layout.root, edit place, edit record, file, visit)
}

fn walk_at(
  types: [Declared],
  shape: Written,
  edit place: Path,
  edit here: Value,
  stated: read Value?,
  visit: fn(edit Value, Visit) -> Next,
) fails json.Error | TooDeep {
  claim if succeeds { place.size == old place.size }
  decreases format.all_levels - place.size

  // Nothing deeper is read or written. This isn't a `max_depth`, because with that and a closure,
  // the claims about saving couldn't call what leads here.
  if place.size >= format.all_levels { fail TooDeep {} }
  if here is :scalar(_) { return }
  level = Level.new(types, shape, here)
  if visit(edit here, Visit { level, place, stated }) is :skip_inside { return }
  match edit here {
    :scalar(_) => {}
    :list(items) => for index in 0..items.size {
      inner = level.item(index) else continue
      stated_item = find_inside(stated, :item(index))
      place.push(:item(index))
      walk_at(types, inner, edit place, edit items[index], stated_item, visit)
      _ = place.pop()
    }
    :section(fields) => for position in 0..fields.size {
      inner = level.field(fields.key_at(position)) else continue
      step = Step.field(fields.key_at(position))
      stated_field = find_inside(stated, step)
      place.push(step)
      walk_at(types, inner, edit place, edit fields.value_at(position), stated_field, visit)
      _ = place.pop()
    }
  }
}

// The shapes of one value's items or fields, and what it means if a field is left out. `version` is
// today's, for a section whose type has had others.
pub data Level {
  positions: List<Written> = [],
  each_item: Written? = none,
  fields: Map<Text, Written> = Map(),
  other_fields: Written? = none,
  if_left_out: Map<Text, Value> = Map(),
  version: Value? = none,
}

fn Level.new(types: [Declared], shape: Written, here: Value) -> Level fails json.Error | TooDeep {
  var level = Level {}
  level.add(types, shape, here)
  level
}

fn Level.item(self, index: Size) -> read Written? { @positions.get(index) else @each_item }

fn Level.field(self, name: Str) -> read Written? {
  from self

  @fields.get(name) else @other_fields
}

// Several types can share one value, as a record and those that are flattened into it do.
fn Level.add(edit self, types: [Declared], shape: Written, here: Value) fails json.Error | TooDeep {
  max_depth 256

  match shape {
    :optional(inner) | :boxed(inner) | :frozen(inner) | :flat(inner) => @add(types, inner, here)
    :list(item, _) | :slice(item, _) | :array(item, _, _) | :set(item) => @each_item = item
    :tuple(items) => @positions = items
    :map(key, entry, _, :pairs) => @each_item = Written.tuple([key, entry])
    :map(_, entry, _, _) => @other_fields = entry
    :named(index) => match laid_out(types, index) {
      :wrapper(inner, _, _) | :stand_in(inner, _) => @add(types, inner, here)
      :record(record) => {
        if record.version > 1 and here is :section(_) { @version = Value.of(record.version) }
        for member in record.members {
          if member.role is :flat {
            @add(types, member.value, here)
          } else {
            @add_member(types, member)
          }
        }
      }
      :variant(variant) => for case in variant.cases {
        held = if case.values is [only] { only } else { Written.tuple(case.values) }
        if variant.tag is some(tag) {
          if value.find(here, [:field(tag)]) == :scalar(:text(case.name)) {
            @add(types, held, here)
          }
        } else if variant.is_untagged {
          // At most one case is a list and one a section, so neither undoes what the other adds.
          @add(types, held, here)
        } else if not case.values.is_empty() {  // A case that holds nothing is text, not a field.
          @fields[case.name] = held
        }
      }
      else => {}
    }
    else => {}
  }
}

fn Level.add_member(edit self, types: [Declared], member: Member) fails json.Error | TooDeep {
  if member.role is not :value { return }
  @fields[member.name] = member.value

  // The other kinds of optional that are left out don't read a null as none.
  if member.presence is :omits_none {
    @if_left_out[member.name] = :scalar(:null)
  } else if member.omits_default and omitted(types, member.value, member.default) is some(default) {
    @if_left_out[member.name] = default
  }
}

// Returns the JSON of a default that isn't written, which is a single value or else empty.
fn omitted(types: [Declared], shape: Written, default: format.Scalar?) -> Value?
    fails json.Error | TooDeep {
  max_depth 256

  if shape is :named(index) and laid_out(types, index) is :wrapper(inner, _, _) {
    return omitted(types, inner, default)
  }

  match (default, shape) {
    (some(:bool(flag)), _) => Value.of(flag)
    (some(:int(number)), _) => Value.of(number)
    (some(:uint(number)), _) => Value.of(number)
    (some(:float(number)), _) => Value.of(number)
    (some(:text(text)), _) => Value.of(text)
    (some(:moment(moment)), _) => Value.of(moment)
    (some(:decimal(micros, _)), :seconds) => Value.parse(TimeUnit.seconds.count_text(micros))
    (some(:decimal(units, places)), _) => Value.parse(decimal.text(units, places))
    (some(:duration(micros)), _) => Value.parse(TimeUnit.milliseconds.count_text(micros))
    (none, :list(_, _) | :set(_) | :map(_, _, _, :pairs)) => Value.list([])
    (none, :map(_, _, _, _)) => Value.section(Map())
    (none, :bytes | :ascii) => Value.of("")
    else => none
  }
}

fn laid_out(types: [Declared], index: Int) -> read Laid {
  (types.get(index) else panic("a layout has each type that it names")).laid
}
