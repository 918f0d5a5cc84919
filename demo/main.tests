import system { FakeLog, FakeStdout }

test "the demo shows each kind of answer" {
  var stdout = FakeStdout.new()
  code = with Console = edit stdout, Log = FakeLog.new() { main() }
  expect code == 0
  expect stdout.out.utf8_lossy().lines() == [
    "A note on the top",
    "Unchanged: the note is on face 11",
    "With a slot: the note is on each of faces [14, 15]",
    "With a wing: the note is on face 11",
    "With both: ask which of faces [14, 15] the note is for",
    "Hollowed: the note's face was removed by the step \"hollow\"",
    "A note on the top's paint",
    "Unchanged: the note is on face 31",
    "With a slot: the note is on each of faces [34, 35]",
    "With a wing: the note is on face 31",
    "With both: ask which of faces [34, 35] the note is for",
    "Hollowed: the note's face is no longer created",
  ]
}
