// Saving settings of the user's own type.

import defaults { Rules, Value, constant, copy_of, optional, rule }
import json { Json }
import ./helpers { saved }

data Server is Json { timeout: Int?, tls: Tls?, backup: Backup?, routes: List<Route> }
data Tls { version: Text? }
data Backup { keep_days: Int? }
data Route { path: Text, timeout: Int? }

fn server_rules() -> Rules {
  Rules.new([
    rule("timeout", constant(30)),
    optional("tls"),
    rule("tls.version", constant("1.3")),
    rule("backup.keep_days", constant(7)),
    rule("routes[].timeout", copy_of("timeout")),
  ])
}

test "a file that turns settings off is saved as it was" {
  rules = server_rules()
  file = Value.parse(`{"backup":{"keep_days":null},"routes":[{"path":"/feed","timeout":null}]}`)
  expect saved(rules, rules.fill(file).record.decode<Server>()) == file
}
