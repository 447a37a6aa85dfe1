// Saving the user's own type, when its maps hold named entries.

import defaults { Rules, Unsavable, Value, constant, rule }
import format { Flat }
import json { Json }
import ./helpers { expect_saved_as_it_was, saved }
import ./names { service_rules }

data Deployment is Json { services: Map<Text, Service> }
data Service { host: Text, port: Int?, tls: Tls? = none }
data Tls { name: Text }

fn with_job() -> Deployment {
  Deployment {
    services: Map.of_pairs([
      ("web", Service { host: "web", port: 80 }),
      ("job", Service { host: "job", port: none }),
    ]),
  }
}

test "an entry of defaults is saved as empty, and keeps its nones" {
  expect saved(service_rules(), with_job())
    == Value.parse(`{"services":{"web":{},"job":{"port":null}}}`)
  expect saved(service_rules(), Deployment { services: Map() }) == Value.parse(`{}`)
}

test "saving fails if a rule would add an entry, or a field that an entry can't hold" {
  expect service_rules([rule("services.db.port", constant(1))])
    .strip_settings(with_job()) fails Unsavable { path: "services.db" }
  expect service_rules([rule("services.*.extra", constant(1))])
    .strip_settings(with_job()) fails Unsavable { path: "services.web.extra" }
}

test "a value that doesn't decode is named by its entry" {
  record = service_rules().fill(Value.parse(`{"services":{"web":{"port":"x"}}}`)).record
  expect record.decode<Deployment>() fails json.Error { path: "services.web.port", .. }
}

data Fleet is Json { version: Int, services: Flat<Map<Text, Port>> }
data Port { port: Int }

fn fleet_rules() -> Rules {
  Rules.new([rule("version", constant(3)), rule("*.port", constant(80))])
}

fn with_service(name: Str) -> Fleet {
  var fleet = fleet_rules().load_settings<Fleet>(Value.parse(`{"web":{}}`))
  fleet.services.value[name] = Port { port: 8080 }
  fleet
}

test "the entries of a flattened map are saved beside the record's fields" {
  expect saved(fleet_rules(), with_service("api")) == Value.parse(`{"web":{},"api":{"port":8080}}`)
}

// This is a limit that README.md gives. If JSON comes to show such an entry, saving should fail.
test "JSON shows nothing of an entry that has a field's name, so only == finds that it's lost" {
  fleet = with_service("version")
  var without = copy fleet
  _ = without.services.value.swap_remove("version")
  expect json.encode(fleet) == json.encode(without)
  expect fleet_rules().load_settings<Fleet>(fleet_rules().strip_settings(fleet)) != fleet
}

type ServiceName = Text where it != "version"
data SafeFleet is Json { version: Int, services: Flat<Map<ServiceName, Port>> }

test "a map's key type can rule that name out" {
  expect ServiceName.of("version") is none
  expect_saved_as_it_was<SafeFleet>(fleet_rules(), `{"web":{},"version":4}`)
}
