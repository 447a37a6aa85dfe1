// Saving settings of the user's own type.

import defaults { Rules, Unsavable, Value, constant, copy_of, is_set, keep, optional, rule, when }
import json { Json }
import ./helpers { expect_saved_as_it_was, loaded, saved }

data Server is Json { timeout: Int?, tls: Tls?, backup: Backup?, routes: List<Route> }
data Tls { version: Text? }
data Backup { keep_days: Int? }
data Route { path: Text, timeout: Int? }

fn server_rules() -> Rules {
  Rules.new([
    rule("timeout", constant(30)),
    optional("tls"),
    rule("tls.version", constant("1.3")),
    rule("backup.keep_days", constant(7)),
    rule("routes[].timeout", copy_of("timeout")),
  ])
}

test "a file that turns settings off is saved as it was" {
  file = `{"backup":{"keep_days":null},"routes":[{"path":"/feed","timeout":null}]}`
  expect_saved_as_it_was<Server>(server_rules(), file)
}

fn usual() -> Server {
  Server { timeout: 30, tls: none, backup: Backup { keep_days: 7 }, routes: [] }
}

test "a none that filling leaves alone isn't saved" {
  expect saved(server_rules(), usual()) == Value.parse(`{"routes":[]}`)
}

test "a default sees the null that's saved for a none" {
  routes = [Route { path: "/a", timeout: none }, Route { path: "/b", timeout: 30 }]
  expect saved(server_rules(), Server { ..usual(), timeout: none, routes })
    == Value.parse(`{"timeout":null,"routes":[{"path":"/a"},{"path":"/b","timeout":30}]}`)
}

test "a whole section can be none" {
  expect saved(server_rules(), Server { ..usual(), backup: none })
    == Value.parse(`{"backup":null,"routes":[]}`)
}

test "zero isn't none, and a none in an optional section is saved" {
  expect saved(server_rules(), Server { ..usual(), timeout: 0, tls: Tls { version: none } })
    == Value.parse(`{"timeout":0,"tls":{"version":null},"routes":[]}`)
}

data Hosts is Json { hosts: List<Text>?, port: Int? }

test "a list can be none, and a choice decides whether a null is needed" {
  rules = Rules.new([
    rule("port", when(is_set("hosts"), constant(80))),
    rule("hosts", constant(["localhost"])),
  ])

  expect saved(rules, Hosts { hosts: none, port: none }) == Value.parse(`{"hosts":null}`)
  expect saved(rules, Hosts { hosts: ["localhost"], port: none }) == Value.parse(`{"port":null}`)
}

type Usd = Decimal(2)
data Priced is Json { price: Usd }

test "a default that the type spells another way is saved" {
  rules = Rules.new([rule("price", constant(1.5))])
  settings = rules.load_settings<Priced>(Value.parse(`{}`))
  expect settings.price == 1.50
  expect saved(rules, settings).json() == `{"price":1.50}`
}

data Explicit { timeout: Int?, tls: Tls? }

Explicit is Json { writes_null = true }

data Retrying is Json { limit: Int? = 3 }

test "a null that the type writes is stated, so it's kept unless filling would put it back" {
  settings = Explicit { timeout: none, tls: none }
  expect saved(Rules.new([optional("tls")]), settings) == Value.parse(`{"timeout":null,"tls":null}`)
  expect saved(Rules.new([rule("timeout", copy_of("tls"))]), settings)
    == Value.parse(`{"tls":null}`)
  expect saved(Rules.new([]), Retrying { limit: none }) == Value.parse(`{"limit":null}`)
}

data Picky is Json { twice: Int??, any: Value?, strict: Strict, limits: Map<Text, Int?> }
data Strict { port: Int? }

Strict is Json { null_is_none = false }

test "saving fails where a null would load as something else, or not at all" {
  settings = Picky { twice: none, any: none, strict: Strict { port: none }, limits: Map() }
  target = each("twice", "any", "strict.port", `limits."a.b"`, "unknown")
  rules = Rules.new([rule(target, constant(1))])
  expect rules.strip_settings(settings) fails Unsavable { path } and path == target
}

type Percent { number: Int }

Percent is StandIn {
  fn stand_in(self) -> Int { @number }
  fn from_stand_in(take number: Int) -> Percent? {
    if number < 0 { none } else { Percent { number: min(number, 100) } }
  }
}

data Volume is Json { level: Percent }

test "saving fails if the type doesn't read back what it wrote" {
  rules = Rules.new([])
  expect rules.strip_settings(Volume { level: Percent { number: 101 } }) fails Unsavable {
    path: "level",
  }

  expect rules.strip_settings(Volume { level: Percent { number: -1 } }) fails json.Error {
    path: "level",
    ..,
  }
}

data App is Json { version: Int, timeout: Int?, retries: Int, owner: Text? }

test "kept fields are saved, but a none that has no default is still left out" {
  rules = Rules.new(
    [rule("version", constant(3)), rule("timeout", constant(30)), rule("retries", constant(2))],
    [keep("version"), keep("timeout"), keep("owner")],
  )

  expect saved(rules, App { version: 3, timeout: 30, retries: 5, owner: none }).json()
    == `{"version":3,"timeout":30,"retries":5}`
  expect saved(rules, App { version: 3, timeout: none, retries: 2, owner: none }).json()
    == `{"version":3,"timeout":null}`
}

data Terse { version: Int = 3 }

Terse is Json { omits_defaults = true }

test "a kept field that omits_defaults leaves out is saved only if a rule gives it a value" {
  keeps = [keep("version")]
  expect saved(Rules.new([rule("version", constant(each(3, 4)))], keeps), Terse {}).json()
    == `{"version":3}`
  expect saved(Rules.new([], keeps), Terse {}).json() == `{}`
}

// Without `strip_settings`, a none is only kept if the type writes it as null.

data Sparse is Json { timeout: Int? }

test "a none that Value.of leaves out still gets its default" {
  filled = Rules.new([rule("timeout", constant(30))]).fill(Value.of(Sparse { timeout: none }))
  expect filled.record.json() == `{"timeout":30}`
  expect filled.origin("timeout") == :supplied
}

data Limits { timeout: Int? }

Limits is Json { writes_null = true }

test "a none that's written as null survives stripping" {
  rules = Rules.new([rule("timeout", constant(30))])
  limits = Limits { timeout: each(none, some(0), some(30)) }
  expect loaded<Limits>(rules, rules.strip(Value.of(limits))) == limits
}

data PlainLimits { timeout: Int? }
data Service { marked: Limits, plain: PlainLimits }

Service is Json { writes_null = true }

test "a record inside another needs its own writes_null, or its none gets the default" {
  rules = Rules.new([rule("marked.timeout", constant(30)), rule("plain.timeout", constant(30))])
  service = Service { marked: Limits { timeout: none }, plain: PlainLimits { timeout: none } }
  expect rules.fill(rules.strip(Value.of(service))).record
    == Value.parse(`{"marked":{"timeout":null},"plain":{"timeout":30}}`)
}
