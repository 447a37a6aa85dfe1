// Fills in a web server's short settings, changes them, and strips them for saving again.

import defaults {
  Rules, Value, choose, constant, copy_of, is_set, keep, name_of, optional, rule, when,
}
import json { Json }

data Settings is Json {
  mode: Text,
  host: Text,
  port: Int,
  timeout: Int?,  // With none, there is no timeout.
  log: Logging,
  tls: Tls?,
  routes: List<Route>,
  services: Map<Text, Service>,  // The file's author picks the names.
}

data Logging { level: Text }
data Tls { name: Text }
data Route is Json { path: Text, timeout: Int? }
data Service { host: Text, port: Int }

fn server_rules() -> Rules {
  declared = [
    rule("mode", constant("live")),
    rule("host", constant("localhost")),
    rule("port", when(is_set("tls"), constant(443), otherwise: constant(80))),
    rule("timeout", constant(30)),
    rule("log.level", choose("mode", [("dev", constant("debug"))], otherwise: constant("warn"))),
    optional("tls"),
    rule("tls.name", copy_of("host")),
    rule("routes", constant(List<Route>())),
    rule("routes[].timeout", copy_of("timeout")),
    rule("services.*.host", name_of("services.*")),
    rule("services.*.port", constant(80)),
    optional("services.db"),
    rule("services.db.port", constant(5432)),
  ]

  // Each service's port is saved even if it's the default.
  Rules.new(declared, [keep("services.*.port")])
}

fn main() {
  rules = server_rules()
  file = `{"mode":"dev","routes":[{"path":"/"},{"path":"/feed","timeout":null}],`
    + `"services":{"search":{},"db":{}}}`
  filled = rules.fill(Value.parse(file))
  Console.print("stated:   {file}")
  Console.print("filled:   {filled.record.json()}")
  Console.print("supplied: {filled.supplied().join(", ")}")

  // With TLS on, 443 is the default port, so neither it nor the name has to be saved.
  var settings = rules.load_settings<Settings>(Value.parse(file))
  settings.tls = Tls { name: settings.host }
  settings.port = 443
  Console.print("to save:  {rules.strip_settings(settings).json()}")
}
