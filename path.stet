// Paths to the values in a record, such as `server.port`, `routes[2].timeout`, `routes[].timeout`,
// `services.*.port` and `labels."app.kind"`.

import json
import scan

// `each` is written [], and stands for every item of a list. `entry` is written *, and stands for
// every field of a section.
pub type Step = field(Text) | item(Size) | each | entry
pub type Path = List<Step>

pub data BadPath { path: Text, offset: Size, expected: Text }

pub BadPath is Shown {
  fn text(self) -> Text {
    "in the path {json.quote(@path)}, expected {@expected} at byte {@offset}"
  }
}

// A name with any other character has to be quoted. That includes every kind of space and *, or
// else a stray space or a wildcard such as web* would silently name some other field.
fn is_plain(character: Char) -> Bool {
  is_control = character < ' ' or '\u{7f}' <= character <= '\u{9f}'
  not is_control and not character.is_space() and character is not '.' | '[' | ']' | '"' | '*'
}

pub fn parse(text: Str) -> Path fails BadPath { parse_steps(text, allows_many: true) }

// A place is a path to just one value, so it has no [] or *.
pub fn parse_place(text: Str) -> Path fails BadPath { parse_steps(text, allows_many: false) }

fn parse_steps(text: Str, allows_many: Bool) -> Path fails BadPath {
  var input = scan.new(text), path = Path()
  if input.peek() != '[' { path.push(parse_field(edit input, text, allows_many)) }
  while not input.is_at_end() {
    if input.eat(".") {
      path.push(parse_field(edit input, text, allows_many))
    } else if allows_many and input.eat("[]") {
      path.push(:each)
    } else if input.eat("[") {
      path.push(parse_index(edit input, text))
    } else {
      fail BadPath { path: text, offset: input.offset(), expected: "a dot or [" }
    }
  }

  path
}

fn parse_field(edit input: scan.Scanner, text: Str, allows_many: Bool) -> Step fails BadPath {
  if allows_many and input.eat("*") { :entry } else { :field(parse_name(edit input, text)) }
}

fn parse_name(edit input: scan.Scanner, text: Str) -> Text fails BadPath {
  offset = input.offset()
  if not input.eat(`"`) {
    name = input.eat_chars_while(is_plain)
    if name.is_empty() { fail BadPath { path: text, offset, expected: "a name" } }
    return name
  }

  while input.next() is some(character) and character != '"' {
    if character == '\\' { _ = input.next() }
  }

  // Half of a surrogate pair would be read as U+FFFD, and so name some other field.
  quoted = input.text_since(offset)
  if json.has_lone_surrogate(quoted) {
    fail BadPath { path: text, offset, expected: "a name without half of a surrogate pair" }
  }

  json.unquote(quoted) else fail BadPath { path: text, offset, expected: "a JSON string" }
}

// Reads what follows a [.
fn parse_index(edit input: scan.Scanner, text: Str) -> Step fails BadPath {
  offset = input.offset()
  digits = input.eat_chars_while(character => character.is_digit())
  if digits.to_int() is some(number) and Size.of(number) is some(index) and input.eat("]") {
    return :item(index)
  }

  fail BadPath { path: text, offset, expected: "an index and ]" }
}

// Returns the text that `parse` reads as this path.
pub fn format(path: [Step]) -> Text {
  claim result == spelled(path)

  var text = ""
  for position, step in path {
    // The text so far spells the steps so far.
    invariant text == spelled(path[..position])

    match step {
      :field(name) => {
        if position > 0 { text.push('.') }
        is_bare = not name.is_empty() and name.chars.all(is_plain)
        if is_bare { text.add(name) } else { json.quote_into(edit text, name) }
      }
      :item(index) => text.add("[{index}]")
      :each => text.add("[]")
      :entry => text.add(if position > 0 { ".*" } else { "*" })
    }
  }

  text
}

// Replaces each index with [].
pub fn drop_indexes(path: [Step]) -> Path {
  claim result == without_indexes(path)

  path.map(step => if step is :item(_) { :each } else { step })
}

// Replaces each [] and * in a source with the item or the entry that `place` is in.
pub fn resolve(source: [Step], place: [Step]) -> Path {
  claim result == resolved(source, place)

  List.filled_by(source.size, position => {
    match (source[position], place.get(position)) {
      (:each, some(:item(_))) | (:entry, some(:field(_))) => place[position]
      else => source[position]
    }
  })
}

// Of two targets that match one place, the winner has a name where they first differ.
pub fn beats(target: [Step], other: [Step]) -> Bool {
  claim result == is_more_specific(target, other)

  for position, step in target {
    rival = other.get(position) else return false
    if rival != step { return step is :field(_) and rival is :entry }
  }

  false
}

// The text of a path. That `parse` reads it back is only tested.
pub spec fn spelled(path: [Step]) -> [u8] {
  last = path.last() else return []
  spelled(path[..path.size - 1]) + match last {
    :field(name) => (if path.size > 1 { "." } else { "" }).bytes + spelled_name(name)
    :item(index) => "[".bytes + signed_decimal(index) + "]".bytes
    :each => "[]".bytes
    :entry => (if path.size > 1 { ".*" } else { "*" }).bytes
  }
}

spec fn spelled_name(name: Str) -> [u8] {
  if name.size > 0 and name.chars.all(is_plain) { name.bytes } else { json.quoted(name) }
}

pub spec fn without_indexes(path: [Step]) -> [Step] {
  claim result.size == path.size

  path.map(step => if step is :item(_) { Step.each } else { step })
}

pub spec fn resolved(source: [Step], place: [Step]) -> [Step] {
  claim result.size == source.size

  range_list(0, source.size).map(at => {
    if at < place.size and covers(source[at], place[at]) { place[at] } else { source[at] }
  })
}

// A [] stands for any item, and a * for any name.
pub spec fn covers(general: Step, step: Step) -> Bool {
  general == step
    or general is :each and step is :item(_)
    or general is :entry and step is :field(_)
}

pub spec fn matches(target: [Step], place: [Step]) -> Bool {
  target.size == place.size and every i in 0..target.size { covers(target[i], place[i]) }
}

pub spec fn is_more_specific(target: [Step], other: [Step]) -> Bool {
  if target.size == 0 or other.size == 0 { return false }
  if target[0] == other[0] { return is_more_specific(target[1..], other[1..]) }
  target[0] is :field(_) and other[0] is :entry
}
