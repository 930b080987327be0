import system { FakeLog, FakeStdout }

test "the demo prints a paragraph, a headline and sentences with their evidence" {
  var stdout = FakeStdout.new()
  code = with Console = edit stdout, Log = FakeLog.new() { main() }
  printed = stdout.out.utf8_lossy()
  expect code == 0
  expect printed.contains("They doubled from $1,200 in January to $2,400 in May, though not")
  expect printed.contains("\nOverall, the air warmed sharply, by 10 degrees, from -2°C at midnight")
  expect printed.contains(
    "\nVisits rose sharply, by 50%, from an average of 34 in the week of 4 Jan "
      + "to an average of 51 in the week of 11 Jan. "
      + "They were highest on 14 Jan, at 70, and lowest on 10 Jan, at 10.\n"
  )
  expect printed.ends_with("\nData is missing for Thursday. [3]\n")
}
