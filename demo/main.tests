import system { FakeLog, FakeStdout }

test "the demo finds its title, and reads it with a saved table" {
  set_time_limit(120s)
  var stdout = FakeStdout.new()
  code = with Console = edit stdout, Log = FakeLog.new() { main() }
  expect code == 0
  expect stdout.out.contains("a search finds [5000]\n")
  expect stdout.out.ends_with(" bytes: A pair of Regency mahogany globes, circa 1820\n")
}
