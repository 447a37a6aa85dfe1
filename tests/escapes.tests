// Text that another program wrote may have any escape, and not just those that Stet would write.

import defaults { BadPath, Value, constant, rule }
import json

// UTF-16 code units: each end of each half of a surrogate pair, their neighbors, and U+FFFD.
const units = [0x0, 0x5c, 0xd7ff, 0xd800, 0xdbff, 0xdc00, 0xdfff, 0xe000, 0xfffd]

type Pick = Int where 0 <= it < units.size

fn escaped(written: [Int]) -> Text { `"` + written.map(unit => `\u` + unit.hex(4)).join("") + `"` }

// Returns none if no text has these units.
fn meant_by(written: [Int]) -> Text? {
  if written.is_empty() { return "" }
  if written is [0xd800..=0xdbff, 0xdc00..=0xdfff, ..] {
    code = 0x10000 + (written[0] - 0xd800) * 0x400 + written[1] - 0xdc00
    return "{try Char.of(u32(code))}{try meant_by(written[2..])}"
  }

  "{try Char.of(u32(written[0]))}{try meant_by(written[1..])}"
}

fn section(name: Str, value: Value) -> Value { :section(Map.of_pairs([("{name}", value)])) }

test "a record's texts and names are read as they were meant, or else refused" (picks: [Pick]) {
  written = picks.first_items(each(1..=4)).map(pick => units[pick])
  as_text = `{"a":[` + escaped(written) + "]}"
  as_name = `{"a":{` + escaped(written) + ":1}}"
  if meant_by(written) is some(text) {
    expect Value.parse(as_text) == section("a", :list([:scalar(:text(text))]))
    expect Value.parse(as_name) == section("a", section(text, Value.of(1)))
  } else {
    expect Value.parse(as_text) fails json.Error { .. }
    expect Value.parse(as_name) fails json.Error { .. }
    expect Value.of(json.decode<json.RawJson>(as_text)) fails json.Error { .. }
  }
}

test "and so is a name in a path" (picks: [Pick]) {
  written = picks.first_items(each(1..=4)).map(pick => units[pick])
  if meant_by(written) is some(name) {
    expect rule(escaped(written), constant(1)).target == [:field(name)]
  } else {
    expect rule(escaped(written), constant(1)) fails BadPath { offset: 0, .. }
  }
}
