import system { FakeLog, FakeStdout }

test "the demo answers each kind of query" {
  var stdout = FakeStdout.new()
  code = with Console = edit stdout, Log = FakeLog.new() { main() }
  expect code == 0
  expect stdout.out.utf8_lossy().lines() == [
    `Overlapping " wrote to Cha":`,
    `  sentence "Ada Lovelace wrote to Charles Babbage."`,
    `  highlight "wrote to Charles"`,
    `  person "Charles Babbage"`,
    `  link "Charles Babbage"`,
    `Tightest at 24: person "Charles Babbage"`,
    `Nearest to 40..41: sentence "He replied.", across a gap of 1`,
    `Layer sentence has 2`,
    `Layer person has 2`,
    `Layer link has 1`,
    `Layer highlight has 1`,
    `Sentence at 24: sentence "Ada Lovelace wrote to Charles Babbage."`,
  ]
}
