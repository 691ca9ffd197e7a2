import system { FakeLog, FakeStdout }

test "the demo prints what a person would work out by hand" {
  var stdout = FakeStdout.new()
  code = with Console = edit stdout, Log = FakeLog.new() { main() }
  expect code == 0
  expect stdout.out.utf8_lossy().lines() == [
    "A cube has 24 rotations.",
    "Cubes at 9° and 100° look 1.0° apart.",
    "The standard for 281° is 11.0° about (0.00, 0.00, 1.00).",
    "Group [0, 2, 4] averages 10.0° about (0.00, 0.00, 1.00), with a spread of 0.8°.",
    "Group [1, 3, 5] averages 44.0° about (0.00, 0.00, 1.00), with a spread of 1.4°.",
    "To stand the pin up, turn it 20.0° about (1.00, 0.00, 0.00).",
  ]
}
