import system { FakeLog, FakeStdout }

test "the demo prints a paragraph, a headline and sentences with their evidence" {
  var stdout = FakeStdout.new()
  code = with Console = edit stdout, Log = FakeLog.new() { main() }
  printed = stdout.out.utf8_lossy()
  expect code == 0
  expect printed.contains("They doubled from $1,200 in January to $2,400 in May, though not")
  expect printed.contains("\nOverall, the air warmed sharply, by 10 degrees, from -2°C at midnight")
  expect printed.ends_with("\nData is missing for Thursday. [3]\n")
}
