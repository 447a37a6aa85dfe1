import system { FakeLog, FakeStdout }

test "the demo marks what it supplied, and saves only what it has to or was told to keep" {
  var stdout = FakeStdout.new()
  code = with Console = edit stdout, Log = FakeLog.new() { main() }
  expect code == 0
  lines = stdout.out.utf8_lossy().lines().map(line => "{line}")
  expect lines[1].contains(`{"search":{"host":"search","port":80},"db":{"host":"db","port":5432}}`)
  expect lines[2]
    == "supplied: routes[0].timeout, services.search.host, services.search.port, "
      + "services.db.host, services.db.port, host, port, timeout, log, log.level"
  expect lines[3]
    == `to save:  {"mode":"dev","tls":{},"routes":[{"path":"/"},{"path":"/feed","timeout":null}],`
      + `"services":{"search":{"port":80},"db":{"port":5432}}}`
}
