// Saving the user's own type, when it has maps, whose keys can't be none.

import defaults { Rules, Unsavable, Value, constant, keep, rule }
import format { Flat }
import json { Json }
import ./helpers { expect_saved_as_it_was, saved, service_rules }

data Deployment is Json { services: Map<Text, Service> }
data Service { host: Text, port: Int?, tls: Tls? = none }
data Tls { name: Text }

fn with_job() -> Deployment {
  Deployment {
    services: Map.of_pairs([
      ("web", Service { host: "web", port: 80 }),
      ("job", Service { host: "job", port: none }),
    ]),
  }
}

test "an entry of defaults is saved as empty, and keeps its nones" {
  expect saved(service_rules(), with_job())
    == Value.parse(`{"services":{"web":{},"job":{"port":null}}}`)
  expect saved(service_rules(), Deployment { services: Map() }) == Value.parse(`{}`)
}

test "saving fails if a rule would add an entry, or a field that an entry can't hold" {
  expect service_rules([rule("services.db.port", constant(1))])
    .strip_settings(with_job()) fails Unsavable { path: "services.db" }
  expect service_rules([rule("services.*.extra", constant(1))])
    .strip_settings(with_job()) fails Unsavable { path: "services.web.extra" }
}

data Labeled is Json { labels: Map<Text, Text> }

test "saving fails if a rule supplies a key that was removed from a map" {
  rules = Rules.new([rule("labels.team", constant("ops"))])
  expect rules.strip_settings(Labeled { labels: Map() }) fails Unsavable { path: "labels.team" }
  expect saved(rules, Labeled { labels: Map.of_pairs([("team", "ops")]) }) == Value.parse(`{}`)
  expect "{Unsavable { path: "labels.team" }}"
    == "these settings can't be saved, since labels.team wouldn't load as it is now"
}

test "keeping a key that a map lacks fails only if a rule supplies it" {
  settings = Labeled { labels: Map() }
  keeps = [keep("labels.team")]
  expect saved(Rules.new([], keeps), settings).json() == `{"labels":{}}`
  rules = Rules.new([rule("labels.team", constant("ops"))], keeps)
  expect rules.strip_settings(settings) fails Unsavable { path: "labels.team" }
}

data Fleet is Json { version: Int, services: Flat<Map<Text, Port>> }
data Port { port: Int }

fn fleet_rules() -> Rules {
  Rules.new([rule("version", constant(3)), rule("*.port", constant(80))])
}

fn with_service(name: Str) -> Fleet {
  var fleet = fleet_rules().load_settings<Fleet>(Value.parse(`{"web":{}}`))
  fleet.services.value[name] = Port { port: 8080 }
  fleet
}

test "the entries of a flattened map are saved beside the record's fields" {
  expect saved(fleet_rules(), with_service("api")) == Value.parse(`{"web":{},"api":{"port":8080}}`)
}

// This is a limit that README.md gives. If JSON comes to show such an entry, saving should fail.
test "JSON shows nothing of an entry that has a field's name, so only == finds that it's lost" {
  fleet = with_service("version")
  var without = copy fleet
  _ = without.services.value.swap_remove("version")
  expect json.encode(fleet) == json.encode(without)
  expect fleet_rules().load_settings<Fleet>(fleet_rules().strip_settings(fleet)) != fleet
}

type ServiceName = Text where it != "version"
data SafeFleet is Json { version: Int, services: Flat<Map<ServiceName, Port>> }

test "a map's key type can rule that name out" {
  expect ServiceName.of("version") is none
  expect_saved_as_it_was<SafeFleet>(fleet_rules(), `{"web":{},"version":4}`)
}
