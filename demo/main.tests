import system { FakeStdout }

test "the demo makes three releases, and is refused a fourth" {
  var stdout = FakeStdout.new()
  code = with Console = edit stdout { main() }
  expect code == 0

  lines = stdout.out.utf8_lossy().lines().map(line => Text(line))
  expect lines[3] == "sum of age: refused, as the query costs 0.300000, but only 0.100000 remains"
  expect lines[6..9] == lines[..3].map(line => "  0.300000  {line}")
  expect lines[9] == "  0.900000  spent of 1.000000"
}
