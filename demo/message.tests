import system { FakeStdout }

test "the message is said as README.md shows" {
  var stdout = FakeStdout.new()
  with Console = edit stdout { expect main() == 0 }
  expect stdout.out.utf8_lossy()
    == "Your visit is March fifteenth, and costs forty dollars. In an emergency, call nine one one.\n"
}
