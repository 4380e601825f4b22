import system { FakeLog, FakeStdout }

test "the demo mends what's clear, and leaves the tie and the misfit" {
  var stdout = FakeStdout.new()
  code = with Console = edit stdout, Log = FakeLog.new() { main() }
  expect code == 0
  expect stdout.out.utf8_lossy().lines().last()
    == `{"server":{"port":8080},"timeout":30,"logging":{"levle":"loud"},"debug":true,`
      + `"database":{"host":"db.internal","user":"app"}}`
}
