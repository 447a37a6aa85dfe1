// Saving settings of the user's own type.

import defaults { Rules, Unsavable, Value, constant, copy_of, is_set, optional, rule, when }
import json { Json }
import ./helpers { expect_saved_as_it_was, saved }

data Server is Json { timeout: Int?, tls: Tls?, backup: Backup?, routes: List<Route> }
data Tls { version: Text? }
data Backup { keep_days: Int? }
data Route { path: Text, timeout: Int? }

fn server_rules() -> Rules {
  Rules.new([
    rule("timeout", constant(30)),
    optional("tls"),
    rule("tls.version", constant("1.3")),
    rule("backup.keep_days", constant(7)),
    rule("routes[].timeout", copy_of("timeout")),
  ])
}

test "a file that turns settings off is saved as it was" {
  file = `{"backup":{"keep_days":null},"routes":[{"path":"/feed","timeout":null}]}`
  expect_saved_as_it_was<Server>(server_rules(), file)
}

fn usual() -> Server {
  Server { timeout: 30, tls: none, backup: Backup { keep_days: 7 }, routes: [] }
}

test "a none that filling leaves alone isn't saved" {
  expect saved(server_rules(), usual()) == Value.parse(`{"routes":[]}`)
}

test "a default sees the null that's saved for a none" {
  routes = [Route { path: "/a", timeout: none }, Route { path: "/b", timeout: 30 }]
  expect saved(server_rules(), Server { ..usual(), timeout: none, routes })
    == Value.parse(`{"timeout":null,"routes":[{"path":"/a"},{"path":"/b","timeout":30}]}`)
}

test "a whole section can be none" {
  expect saved(server_rules(), Server { ..usual(), backup: none })
    == Value.parse(`{"backup":null,"routes":[]}`)
}

test "zero isn't none, and a none in an optional section is saved" {
  expect saved(server_rules(), Server { ..usual(), timeout: 0, tls: Tls { version: none } })
    == Value.parse(`{"timeout":0,"tls":{"version":null},"routes":[]}`)
}

data Hosts is Json { hosts: List<Text>?, port: Int? }

test "a list can be none, and a choice decides whether a null is needed" {
  rules = Rules.new([
    rule("port", when(is_set("hosts"), constant(80))),
    rule("hosts", constant(["localhost"])),
  ])

  expect saved(rules, Hosts { hosts: none, port: none }) == Value.parse(`{"hosts":null}`)
  expect saved(rules, Hosts { hosts: ["localhost"], port: none }) == Value.parse(`{"port":null}`)
}

data Labeled is Json { labels: Map<Text, Text> }

test "saving fails if a rule supplies a key that was removed from a map" {
  rules = Rules.new([rule("labels.team", constant("ops"))])
  expect rules.strip_settings(Labeled { labels: Map() }) fails Unsavable { path: "labels.team" }
  expect saved(rules, Labeled { labels: Map.of_pairs([("team", "ops")]) }) == Value.parse(`{}`)
  expect "{Unsavable { path: "labels.team" }}"
    == "these settings can't be saved, since labels.team wouldn't load as it is now"
}

type Usd = Decimal(2)
data Priced is Json { price: Usd }

test "a default that the type spells another way is saved" {
  rules = Rules.new([rule("price", constant(1.5))])
  settings = rules.load_settings<Priced>(Value.parse(`{}`))
  expect settings.price == 1.50
  expect saved(rules, settings).json() == `{"price":1.50}`
}

data Sparse is Json { timeout: Int? }

test "a none that Value.of leaves out still gets its default" {
  filled = Rules.new([rule("timeout", constant(30))]).fill(Value.of(Sparse { timeout: none }))
  expect filled.record.json() == `{"timeout":30}`
  expect filled.origin("timeout") == :supplied
}

data Explicit { timeout: Int?, tls: Tls? }

Explicit is Json { writes_null = true }

data Retrying is Json { limit: Int? = 3 }

test "a null that the type writes is stated, so it's kept unless filling would put it back" {
  settings = Explicit { timeout: none, tls: none }
  expect saved(Rules.new([optional("tls")]), settings) == Value.parse(`{"timeout":null,"tls":null}`)
  expect saved(Rules.new([rule("timeout", copy_of("tls"))]), settings)
    == Value.parse(`{"tls":null}`)
  expect saved(Rules.new([]), Retrying { limit: none }) == Value.parse(`{"limit":null}`)
}

data Picky is Json { twice: Int??, any: Value?, strict: Strict, limits: Map<Text, Int?> }
data Strict { port: Int? }

Strict is Json { null_is_none = false }

test "saving fails where a null would load as something else, or not at all" {
  settings = Picky { twice: none, any: none, strict: Strict { port: none }, limits: Map() }
  target = each("twice", "any", "strict.port", `limits."a.b"`, "unknown")
  rules = Rules.new([rule(target, constant(1))])
  expect rules.strip_settings(settings) fails Unsavable { path } and path == target
}

type Percent { number: Int }

Percent is StandIn {
  fn stand_in(self) -> Int { @number }
  fn from_stand_in(take number: Int) -> Percent? {
    if number < 0 { none } else { Percent { number: min(number, 100) } }
  }
}

data Volume is Json { level: Percent }

test "saving fails if the type doesn't read back what it wrote" {
  rules = Rules.new([])
  expect rules.strip_settings(Volume { level: Percent { number: 101 } }) fails Unsavable {
    path: "level",
  }

  expect rules.strip_settings(Volume { level: Percent { number: -1 } }) fails json.Error {
    path: "level",
    ..,
  }
}
