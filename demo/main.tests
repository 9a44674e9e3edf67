import system { FakeLog, FakeStdout }

test "the demo narrows a birth down, and notices a source that disagrees" {
  var stdout = FakeStdout.new()
  code = with Console = edit stdout, Log = FakeLog.new() { main() }
  expect code == 0
  expect stdout.out.utf8_lossy().lines() == [
    "The letter:      a day in March in the 1920s",
    "The register:    a Tuesday in a year of the form 19?3 from 1903 to 1943",
    "Her birth:       a Tuesday in March 1923",
    "Forty days on:   a Sunday from 15 April to 6 May in 1923",
    "The voyage:      a day in June, July or August in 1924",
    "Her birth was:   certainly earlier",
    "The voyage came: from 432 days later to 544 days later",
    "With the cousin: no day fits all that is said about this date",
  ]
}
