// What a file's author is told about a setting that the type doesn't have, or can't read.

import defaults { Rules, Value, constant, rule }
import json { Json }

data Server is Json { host: Text, port: Int, log: Logging? }
data Logging { timeout: Int? }

fn refusal<T: Json + Owned>(rules: Rules, file: Value) -> json.Error {
  _ = rules.fill(file).record.decode<T>() catch error { return error }
  panic("the file was loaded")
}

fn told_about(third_line: Str) -> Text {
  rules = Rules.new([rule("host", constant("h")), rule("port", constant(80))])
  error = refusal<Server>(rules, Value.parse("\{\n\n  {third_line}\n}"))
  expect error.offset is none
  "{error}"
}

test "a misspelled setting is named, and no line is given" {
  expect told_about(`"hots":"a"`) == `"hots": isn't allowed here. Did you mean host?`
  expect told_about(`"zebra":"a"`) == `"zebra": isn't allowed here`
  expect told_about(`"log":{"zebra":1}`) == `"log.zebra": isn't allowed here`
  expect told_about(`"log":{"a.b":1}`) == `"log.'a.b'": isn't allowed here`
}

test "a value of the wrong type is reported as that" {
  expect told_about(`"port":"x"`) == `"port": must be a whole number`
}
