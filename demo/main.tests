import system { FakeStdout }

test "the demo drops an overtaken search, restores on Escape, and accepts an address" {
  var stdout = FakeStdout.new()
  with Console = edit stdout { main() }
  printed = stdout.out.utf8_lossy()
  expect printed.contains("drops search m   ma[ple Avenue]   Search: >Maple Avenue;")
  expect printed.contains("presses escape   ma|\n")
  expect printed.ends_with("Accepted Market Street, 1050\n")
}
