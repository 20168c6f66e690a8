import system { FakeLog, FakeStdout }

test "every courier gets 6 shops and 20 homes" {
  var stdout = FakeStdout.new()
  code = with Console = edit stdout, Log = FakeLog.new() { main() }
  expect code == 0
  expect stdout.out.utf8_lossy().count(": 6 shops, 20 homes<") == couriers
}
